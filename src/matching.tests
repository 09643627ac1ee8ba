import ./channels { Station }
import ./samples { list_of, station, strong, weak }

// Returns each entry's fate, in channel order, with signals named by their numbers in the scan.
fn fates(known: [Station], found: [Station]) -> Text {
  (previous, scan) = (list_of(known), list_of(found))
  matching = match_lists(previous, scan)
  words = previous.in_channel_order().map(entry => match matching.fates[entry] {
    :kept(signal) => "kept {scan.stations[signal].number}"
    :merged(signal) => "merged {scan.stations[signal].number}"
    :uncertain => "uncertain"
    :vanished => "vanished"
  })

  words.join(", ")
}

test "the strongest duplicate is chosen, and the scan's order breaks a tie" {
  found = [station(1, 10, "One", on: weak), station(3, 10, "One"), station(2, 10, "One")]
  expect fates([station(5, 10, "One", on: weak)], found) == "kept 2"
}

test "the owner's region beats a stronger signal" {
  found = [station(1, 10, "One", region: 2, on: strong), station(2, 10, "Uno", region: 1, on: weak)]
  expect fates([station(5, 10, "One", region: 1)], found) == "kept 2"
  expect fates([station(5, 10, "One", region: 3)], found) == "kept 1"
}

test "within a region, the same name beats a stronger signal" {
  found = [station(1, 10, "One Coast", on: strong), station(2, 10, "One Hills", on: weak)]
  expect fates([station(5, 10, "One Hills")], found) == "kept 2"
}

test "in another region, the very same name beats one that only the cut makes the same" {
  previous = list_of([station(5, 10, "Sky Sports 1 HD", region: 1)], [], :one)
  found = [
    station(1, 10, "Sky Sports 1 HD", on: weak),
    station(2, 10, "Sky Sports 1 HDR"),
    station(3, 10, "Sky News", on: strong),
  ]

  expect match_lists(previous, list_of(found, [], :one)).fates == [:kept(0)]
  expect match_lists(previous, list_of(found[1..], [], :one)).fates == [:kept(0)]
}

test "a blank name only counts within the owner's region" {
  found = [station(1, 10, "", region: 1, on: weak), station(2, 10, "One", region: 1)]
  expect fates([station(5, 10, "", region: 1)], found) == "kept 1"
  expect fates([station(5, 10, "", region: 2)], found) == "kept 2"
}

test "the lowest number gets the best signal" {
  known = [station(801, 10, "One", on: weak), station(5, 10, "One")]
  found = [station(1, 10, "One", on: weak), station(2, 10, "One", on: strong)]
  expect fates(known, found) == "kept 2, kept 1"
}

test "an edition stays on its own number" {
  known = [station(5, 10, "One", region: 1), station(6, 10, "One", region: 2)]
  found = [station(1, 10, "One", region: 2, on: strong), station(2, 10, "One", region: 3)]
  expect fates(known, found) == "kept 2, kept 1"
}

test "an edition stays on its own number, though revision 1's cut could hide its name" {
  stations = [station(5, 10, "Sky Sports 1 HD"), station(6, 10, "Sky Sports 1 HDR", on: strong)]
  list = list_of(stations, [], :one)
  expect match_lists(list, list).fates == [:kept(0), :kept(1)]
}

test "a station that has fewer signals keeps its lowest number" {
  known = [station(5, 10, "One", region: 1), station(801, 10, "One", region: 2)]
  expect fates(known, [station(1, 10, "One", region: 2)]) == "kept 1, merged 1"
}

test "a name in another region is in doubt, unless that signal was recognized" {
  north = station(1, 10, "News", region: 1)
  south = station(2, 20, "News", region: 2)
  expect fates([north], [south]) == "uncertain"
  expect fates([north, south], [south]) == "vanished, kept 2"
  expect match_lists(list_of([north]), list_of([south])).doubts
    == [Doubt { entries: [0], signals: [0] }]
}

test "either list may be empty" {
  expect fates([station(1, 10, "One")], []) == "vanished"
  expect match_lists(list_of([]), list_of([station(1, 10, "One")])).roles == [:arrival]
}

test "a station arrives once, and its other signals are spare" {
  scan = list_of([
    station(1, 10, "One", on: weak),
    station(2, 20, "New", on: weak),
    station(3, 10, "One"),
    station(4, 20, "New"),
  ])

  expect match_lists(list_of([station(1, 10, "One")]), scan).roles
    == [:spare, :spare, :heir, :arrival]
}
