import ./channels { Station }
import ./choices
import ./samples { list_of, station, strong, weak }

// Returns each entry's fate, in channel order, with signals named by their numbers in the scan.
fn fates(known: [Station], found: [Station], chosen: Str = "") -> Text {
  (previous, scan) = (list_of(known), list_of(found))
  settled = verdicts.resolve(choices.parse(chosen), previous, scan) catch _ {
    panic("the choices fit")
  }

  matching = match_lists(previous, scan, settled)
  words = previous.in_channel_order().map(entry => match matching.fates[entry] {
    :kept(signal) => "kept {scan.stations[signal].number}"
    :merged(signal) => "merged {scan.stations[signal].number}"
    :uncertain => "uncertain"
    :vanished => "vanished"
  })

  words.join(", ")
}

test "the strongest duplicate is chosen, and the scan's order breaks a tie" {
  found = [station(1, 10, "One", on: weak), station(3, 10, "One"), station(2, 10, "One")]
  expect fates([station(5, 10, "One", on: weak)], found) == "kept 2"
}

test "the owner's region beats a stronger signal" {
  found = [station(1, 10, "One", region: 2, on: strong), station(2, 10, "Uno", region: 1, on: weak)]
  expect fates([station(5, 10, "One", region: 1)], found) == "kept 2"
  expect fates([station(5, 10, "One", region: 3)], found) == "kept 1"
}

test "within a region, the same name beats a stronger signal" {
  found = [station(1, 10, "One Coast", on: strong), station(2, 10, "One Hills", on: weak)]
  expect fates([station(5, 10, "One Hills")], found) == "kept 2"
}

test "in another region, the very same name beats one that only the cut makes the same" {
  previous = list_of([station(5, 10, "Sky Sports 1 HD", region: 1)], [], :one)
  found = [
    station(1, 10, "Sky Sports 1 HD", on: weak),
    station(2, 10, "Sky Sports 1 HDR"),
    station(3, 10, "Sky News", on: strong),
  ]

  expect match_lists(previous, list_of(found, [], :one)).fates == [:kept(0)]
  expect match_lists(previous, list_of(found[1..], [], :one)).fates == [:kept(0)]
}

test "a difference that no cut bears on leaves the choice to the stronger signal" {
  (was, stronger) = each(
    ("News", " NEWS"),
    ("News", "News "),
    ("Café", "Cafe\u{301}"),
    ("Cartoon Network", "CARTOON NETWORK"),
    ("Regional Sport North", "REGIONAL SPORT NORD"),
  )

  previous = list_of([station(5, 10, was)], [], :one)
  scan = list_of([station(1, 10, was, on: weak), station(2, 10, stronger, on: strong)])
  expect match_lists(previous, scan).fates == [:kept(1)]
}

test "a respelled edition keeps its number, though its first 16 bytes now read like another's" {
  previous = list_of([station(5, 10, "Sky Sports 1"), station(6, 10, "Sky Sports 1 HD")], [], :one)
  scan = list_of([station(1, 10, "\u{86}Sky\u{87} Sports 1 HD"), station(2, 10, "Sky Sports One")])
  expect match_lists(previous, scan).fates == [:kept(1), :kept(0)]
}

test "between two lists of revision 2, a space at the 16th byte makes no difference" {
  found = [station(1, 10, "Cartoon Network", on: weak), station(2, 10, "Cartoon Network ")]
  expect fates([station(5, 10, "Cartoon Network")], found) == "kept 2"
}

test "a blank name only counts within the owner's region" {
  found = [station(1, 10, "", region: 1, on: weak), station(2, 10, "One", region: 1)]
  expect fates([station(5, 10, "", region: 1)], found) == "kept 1"
  expect fates([station(5, 10, "", region: 2)], found) == "kept 2"
}

test "the lowest number gets the best signal" {
  known = [station(801, 10, "One", on: weak), station(5, 10, "One")]
  found = [station(1, 10, "One", on: weak), station(2, 10, "One", on: strong)]
  expect fates(known, found) == "kept 2, kept 1"
}

test "an edition stays on its own number" {
  known = [station(5, 10, "One", region: 1), station(6, 10, "One", region: 2)]
  found = [station(1, 10, "One", region: 2, on: strong), station(2, 10, "One", region: 3)]
  expect fates(known, found) == "kept 2, kept 1"
}

test "an edition stays on its own number, though revision 1's cut could hide its name" {
  stations = [station(5, 10, "Sky Sports 1 HD"), station(6, 10, "Sky Sports 1 HDR", on: strong)]
  list = list_of(stations, [], :one)
  expect match_lists(list, list).fates == [:kept(0), :kept(1)]
}

test "a station that has fewer signals keeps its lowest number" {
  known = [station(5, 10, "One", region: 1), station(801, 10, "One", region: 2)]
  expect fates(known, [station(1, 10, "One", region: 2)]) == "kept 1, merged 1"
}

test "a name in another region is in doubt, unless that signal was recognized" {
  north = station(1, 10, "News", region: 1)
  south = station(2, 20, "News", region: 2)
  expect fates([north], [south]) == "uncertain"
  expect fates([north, south], [south]) == "vanished, kept 2"
  expect match_lists(list_of([north]), list_of([south])).doubts
    == [Doubt { entries: [0], signals: [0] }]
}

test "either list may be empty" {
  expect fates([station(1, 10, "One")], []) == "vanished"
  expect match_lists(list_of([]), list_of([station(1, 10, "One")])).roles == [:arrival]
}

test "a station arrives once, and its other signals are spare" {
  scan = list_of([
    station(1, 10, "One", on: weak),
    station(2, 20, "New", on: weak),
    station(3, 10, "One"),
    station(4, 20, "New"),
  ])

  expect match_lists(list_of([station(1, 10, "One")]), scan).roles
    == [:spare, :spare, :heir, :arrival]
}

test "a choice outranks identifiers, names, regions and quality" {
  found = [station(1, 10, "One", on: strong), station(2, 20, "Two", region: 1, on: weak)]
  expect fates([station(5, 10, "One")], found, "5 = 2") == "kept 2"
  expect fates([station(5, 10, "One")], found, "5 = none") == "vanished"
}

test "a number that's gone is in no doubt, and leaves none" {
  known = [station(5, 10, "Shop"), station(6, 20, "Shop")]
  expect fates(known, [station(1, 30, "Shop")]) == "uncertain, uncertain"
  expect fates(known, [station(1, 30, "Shop")], "5 = none") == "vanished, kept 1"
  expect fates(known, [station(1, 30, "Shop", region: 1)], "5 = none") == "vanished, uncertain"
}

test "no signal of a chosen station is matched or doubted for another" {
  known = [station(5, 10, "One"), station(6, 20, "Two"), station(7, 30, "Two")]
  expect fates(known, [station(1, 20, "One"), station(2, 20, "Two")], "5 = 1")
    == "kept 1, vanished, vanished"
}

test "a lowest number takes an unchosen signal, and never a chosen one" {
  known = [
    station(5, 10, "One", region: 1),
    station(6, 10, "One", region: 2),
    station(7, 10, "One"),
  ]
  found = [station(1, 10, "One", region: 1, on: strong), station(2, 10, "One", region: 2)]
  expect fates(known, found, "7 = 1") == "kept 2, merged 2, kept 1"
}

test "of two stations that are joined, only the lower number takes a signal from another" {
  known = [
    station(1, 20, "Two"),
    station(5, 10, "One", region: 1),
    station(6, 10, "One", region: 2),
    station(7, 10, "One"),
  ]
  found = [station(1, 10, "One"), station(2, 10, "One", region: 2), station(3, 10, "One")]
  expect fates(known, found, "1 = 1\n7 = 3") == "kept 1, merged 1, kept 2, kept 3"
}

test "a name that was settled no longer links two others in a doubt" {
  third = station(3, 30, "Te\u{301}le\u{301} Cine\u{301} ")  // Revision 1 has cut off its 3.
  previous = list_of([station(1, 10, "Télé Ciné 1"), third], [], :one)
  scan = list_of([station(1, 20, "Télé Ciné 2", region: 1)])
  expect match_lists(previous, scan).fates == [:uncertain, :uncertain]
  expect match_lists(previous, scan, Map.of_pairs([(1, :gone)])).fates == [:vanished, :vanished]
}
