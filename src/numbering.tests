import ./channels { Station }
import ./samples { list_of, station, strong, weak }

// Returns the new number of each station that was found, in the scan's channel order.
fn numbers(known: [Station], found: [Station]) -> List<Int> {
  (previous, scan) = (list_of(known), list_of(found))
  assigned = assign(previous, scan, matching.match_lists(previous, scan))
  scan.in_channel_order().map(signal => assigned[signal])
}

test "an arrival doesn't take the number that the scan gave it from a matched station" {
  found = [station(1, 99, "New"), station(2, 20, "Two"), station(3, 10, "One")]
  expect numbers([station(1, 10, "One"), station(7, 20, "Two")], found) == [8, 7, 1]
}

test "a vanished station's number stays empty" {
  known = [station(1, 10, "One"), station(2, 20, "Gone")]
  expect numbers(known, [station(1, 10, "One"), station(2, 99, "New")]) == [1, 3]
}

test "arrivals keep the scan's order, and come before spare duplicates" {
  found = [
    station(1, 10, "One", on: weak),
    station(2, 10, "One"),
    station(3, 98, "New", on: strong),
    station(4, 99, "Newer", on: weak),
  ]

  expect numbers([station(1, 10, "One")], found) == [4, 1, 2, 3]
}

test "after an empty list, numbers start from 1" {
  expect numbers([], [station(40, 10, "One"), station(50, 20, "Two")]) == [1, 2]
}

test "past the last number, arrivals fill the gaps" {
  known = [station(1, 10, "Gone"), station(65_534, 20, "Gone too")]
  found = [station(1, 97, "A"), station(2, 98, "B"), station(3, 99, "C")]
  expect numbers(known, found) == [65_535, 2, 3]
}

test "a vanished station's number is the last resort" {
  previous = list_of([station(1, 10, "One"), station(2, 20, "Gone")])
  free = free_numbers(previous, [1], max_number - 1)
  expect free.size == max_number - 1
  expect free.last_items(2) == [65_535, 2]
}
