import ./channels { Station }
import ./samples { list_of, station, strong, weak }

// Returns the new number of each station that was found, in the scan's channel order.
fn numbers(known: [Station], found: [Station], arrivals_from: Number? = none) -> List<Int> {
  (previous, scan) = (list_of(known), list_of(found))
  assigned = assign(previous, scan, matching.match_lists(previous, scan), arrivals_from)
  scan.in_channel_order().map(signal => assigned[signal])
}

test "an arrival doesn't take the number that the scan gave it from a matched station" {
  found = [station(1, 99, "New"), station(2, 20, "Two"), station(3, 10, "One")]
  expect numbers([station(1, 10, "One"), station(7, 20, "Two")], found) == [8, 7, 1]
}

test "a vanished station's number stays empty" {
  known = [station(1, 10, "One"), station(2, 20, "Gone")]
  expect numbers(known, [station(1, 10, "One"), station(2, 99, "New")]) == [1, 3]
}

test "arrivals keep the scan's order, and come before spare duplicates" {
  found = [
    station(1, 10, "One", on: weak),
    station(2, 10, "One"),
    station(3, 98, "New", on: strong),
    station(4, 99, "Newer", on: weak),
  ]

  expect numbers([station(1, 10, "One")], found) == [4, 1, 2, 3]
}

test "after an empty list, numbers start from 1" {
  expect numbers([], [station(40, 10, "One"), station(50, 20, "Two")]) == [1, 2]
}

test "past the last number, arrivals fill the gaps" {
  known = [station(1, 10, "Gone"), station(65_534, 20, "Gone too")]
  found = [station(1, 97, "A"), station(2, 98, "B"), station(3, 99, "C")]
  expect numbers(known, found) == [65_535, 2, 3]
}

test "a vanished station's number is the last resort" {
  previous = list_of([station(1, 10, "One"), station(2, 20, "Gone")])
  free = free_numbers(previous, [1], 3, max_number - 1)
  expect free.size == max_number - 1
  expect free.last_items(2) == [65_535, 2]
}

test "arrivals start where the owner says, and spares stay at the end" {
  known = [station(1, 10, "One"), station(2, 20, "Two"), station(999, 30, "Radio")]
  found = [
    station(1, 40, "Quiz", on: weak),
    station(2, 50, "Shop"),
    station(3, 10, "One"),
    station(4, 20, "Two"),
    station(5, 30, "Radio"),
    station(6, 40, "Quiz", on: strong),
  ]

  expect numbers(known, found, arrivals_from: 41) == [1000, 41, 1, 2, 999, 42]
  expect numbers(known, found) == [1002, 1000, 1, 2, 999, 1001]
}

fn one_and_two_arrivals() -> List<Station> {
  [station(1, 10, "One"), station(2, 50, "Shop"), station(3, 40, "Quiz")]
}

test "after 65535 comes 1" {
  expect numbers([station(5, 10, "One")], one_and_two_arrivals(), arrivals_from: 65_535)
    == [5, 65_535, 1]
}

test "spares follow the highest arrival, which may not be the last" {
  known = [station(5, 10, "One")]
  found = one_and_two_arrivals() + [station(4, 10, "One", on: weak)]
  expect numbers(known, found, arrivals_from: 100) == [5, 100, 101, 102]
  expect numbers(known, found, arrivals_from: 65_535) == [5, 65_535, 1, 2]

  // The old list has the last number, so the spare starts again from 1, and not after the arrivals.
  expect numbers([station(65_535, 10, "One")], found, arrivals_from: 2) == [65_535, 2, 3, 1]
}

test "with no arrivals, spares follow the old list wherever arrivals would start" {
  found = [station(1, 10, "One"), station(2, 10, "One", on: weak)]
  expect numbers([station(5, 10, "One")], found, arrivals_from: each(1, 100, 65_535)) == [5, 6]
}

test "arrivals step over a matched station" {
  known = [station(5, 10, "One")]
  expect numbers(known, one_and_two_arrivals(), arrivals_from: 4) == [5, 4, 6]
  expect numbers(known, one_and_two_arrivals(), arrivals_from: 5) == [5, 6, 7]
}

test "arrivals step over a number that has vanished, is in doubt or lost its duplicate" {
  known = [
    station(1, 10, "One"),
    station(2, 20, "Gone"),
    station(4, 41, "Quiz", region: 3),
    station(5, 10, "One"),
  ]

  expect numbers(known, one_and_two_arrivals(), arrivals_from: 2) == [1, 3, 6]
}
