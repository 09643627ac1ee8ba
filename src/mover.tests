import ./channels { Revision }
import ./matching { Fate }
import ./model
import ./moves { Moved, run_move }
import ./samples {
  ChoiceSketch, Dial, ListSketch, MoveSketch, Picks, StationSketch, choices_of, crowded, list_of,
  station, strong, weak,
}

test "an upgrade keeps the numbers, locks and favorites" {
  known = [station(1, 10, "One"), station(2, 20, "Gone"), station(9, 90, "Late", is_locked: true)]
  found = [
    station(1, 91, "Late", on: weak),
    station(2, 50, "New"),
    station(3, 10, "One"),
    station(4, 91, "Late", on: strong),
  ]

  expected = [
    station(11, 91, "Late", on: weak, is_locked: true),
    station(10, 50, "New"),
    station(1, 10, "One"),
    station(9, 91, "Late", on: strong, is_locked: true),
  ]

  expect run_move(list_of(known, [[9, 2, 1], [1]], :one), list_of(found, [[], [], [2]])).list
    == list_of(expected, [[9, 1], [1]])
}

test "favorites that revision 1 has no list for are refused, and not dropped" {
  stations = [station(1, 10, "One")]
  scan = list_of(stations, [], :one)
  expect run_move(list_of(stations, [[], [], [], [1]]), scan).list.favorites == [[], [], [], [0]]
  expect run_move(list_of(stations, [[], [], [], [], [1]]), scan) fails NoRoomForFavorites {
    list: 4,
  }
}

fn editions_of_one() -> List<Station> {
  [
    station(5, 10, "One", region: 1),
    station(6, 10, "One", region: 2),
    station(7, 10, "One", region: 3),
  ]
}

test "an edition keeps its number and its favorite when a lower one closes" {
  previous = list_of(editions_of_one(), [[7]])
  found = [station(1, 10, "One", region: 1), station(2, 10, "One", region: 3)]
  expected = [station(5, 10, "One", region: 1), station(7, 10, "One", region: 3)]
  scan = list_of(found)
  moved = run_move(previous, scan)
  expect moved.list == list_of(expected, [[7]])
  expect moved.report == """
    Kept 2 of 3 channels on the same number.

    Duplicates that are gone:
      6  One  region 2  still on 5

    """
}

test "a lowest number whose edition closes takes one signal, and no other moves" {
  previous = list_of(editions_of_one(), [[7, 6]])
  found = [station(1, 10, "One", region: 2, on: strong), station(2, 10, "One", region: 3)]
  expected = [station(5, 10, "One", region: 2, on: strong), station(7, 10, "One", region: 3)]
  scan = list_of(found)
  moved = run_move(previous, scan)
  expect moved.list == list_of(expected, [[7, 5]])
  expect moved.report == """
    Kept 2 of 3 channels on the same number.

    Kept, with changes:
      5  One  region 2  was region 1, scan 1

    Duplicates that are gone:
      6  One  region 2  still on 5

    """
}

test "editions keep their numbers when their region codes change" {
  previous =
    list_of([station(5, 10, "One North", region: 1), station(6, 10, "One South", region: 2)])
  south = station(1, 10, "One South", region: 12, on: strong)
  north = station(2, 10, "One North", region: 11)
  scan = list_of([south, north])
  moved = run_move(previous, scan)
  expect moved.list == list_of([Station { ..north, number: 5 }, Station { ..south, number: 6 }])
  expect moved.report == """
    Kept 2 of 2 channels on the same number.

    Kept, with changes:
      5  One North  region 11  was region 1, scan 2
      6  One South  region 12  was region 2, scan 1

    """
}

test "the owner's region comes before the same name in another" {
  previous = list_of([station(5, 10, "One North", region: 1)])
  north = station(1, 10, "One North", region: 11, on: strong)
  local = station(2, 10, "One", region: 1)
  scan = list_of([north, local])
  moved = run_move(previous, scan)
  expect moved.list == list_of([Station { ..local, number: 5 }, Station { ..north, number: 6 }])
  expect moved.report.ends_with("Spare duplicates:\n  6  One North  region 11  scan 1\n")
}

// Moves to a scan that found the same signals, and numbered them the other way round.
fn expect_no_change(stations: [Station], from: Revision, to: Revision) {
  rescan = stations.map(each => Station { ..each, number: channels.max_number + 1 - each.number })
  first = stations[0].number
  previous = list_of(stations, [[first]], from)
  scan = list_of(rescan, [[rescan[0].number]], to)
  moved = run_move(previous, scan)
  expect moved.list == list_of(stations, [[first]], to)
  expect moved.report == "Kept {stations.size} of {stations.size} channels on the same number.\n"
}

test "editions that revision 1 stores differently keep their numbers" {
  (first, second) = each(
    ("Cartoon Network +1", "Cartoon Network"),
    ("Regional Sport North", "Regional Sport Österreich"),
  )

  (on_5, on_6) = each((weak, strong), (strong, weak))
  stations = [station(5, 10, first, on: on_5), station(6, 10, second, on: on_6)]
  expect_no_change(stations, each(Revision.all), each(Revision.all))
}

test "an unrelated station doesn't make two editions trade numbers" {
  stations = [
    station(5, 10, "Regional Sport North", on: weak),
    station(6, 10, "Regional Sport South", on: strong),
    station(9, 90, "Regional Sport Österreich", region: 3),
  ]

  expect_no_change(stations, each(Revision.all), each(Revision.all))
}

test "a newcomer whose name only goes on after a space at the cut takes a closed station's place" {
  previous = list_of([station(5, 10, "Cartoon Network")], [[5]], :one)
  scan = list_of([station(1, 11, "Cartoon Network +1")])
  moved = run_move(previous, scan)
  expect moved.list == list_of([station(5, 11, "Cartoon Network +1")], [[5]])
  expect moved.report == """
    Kept 1 of 1 channel on the same number.

    Kept, with changes:
      5  Cartoon Network +1  region 0  matched by name and region, scan 1

    """
}

test "editions that revision 1 stores alike but for case trade numbers, and nothing is reported" {
  north = station(5, 10, "Regional Sport North", on: weak)
  nord = station(6, 10, "Regional Sport nord", on: strong)
  (previous, scan) = (list_of([north, nord], [[5]], :one), list_of([north, nord]))
  moved = run_move(previous, scan)
  expect moved.list
    == list_of([Station { ..north, number: 6 }, Station { ..nord, number: 5 }], [[5]])
  expect moved.report == "Kept 2 of 2 channels on the same number.\n"
}

test "a favorite on a duplicate that's gone doesn't move one that's kept" {
  stations = [station(1, 10, "One"), station(2, 20, "Two")]
  previous = list_of(stations + [station(801, 10, "One")], [[801, 2, 1], [801, 2]])
  expect run_move(previous, list_of(stations)).list == list_of(stations, [[2, 1], [1, 2]])
}

// Puts a move in the model's terms.
fn as_outcome(moved: Moved, previous: ChannelList, scan: ChannelList) -> model.Outcome {
  Moved { list, matches, .. } = moved
  model.Outcome {
    stations: scan.in_channel_order().map(signal => list.stations[signal]),
    favorites: list.favorites.map(members => members.map(member => list.stations[member].number)),
    vanished: numbers_with(:vanished, previous, matches),
    uncertain: numbers_with(:uncertain, previous, matches),
  }
}

fn numbers_with(fate: Fate, previous: ChannelList, matches: Matching) -> List<Int> {
  previous.in_channel_order()
    .filter(entry => matches.fates[entry] == fate)
    .map(entry => previous.stations[entry].number)
}

test "a move agrees with the model" (sketch: MoveSketch) {
  (previous, scan) = sketch.build()
  expect_as_in_model(previous, scan)
}

test "a move with choices agrees with the model" (sketch: ChoiceSketch) {
  (previous, scan, picks) = sketch.build()
  expect_as_in_model(previous, scan, picks)
}

test "a move in which choices bear on each other agrees with the model" {
  for seed in 0..3000 {
    (previous, scan, picks) = crowded(seed)
    expect_as_in_model(previous, scan, picks)
  }
}

// A Dial is among the old numbers, or near enough to the last one for arrivals to pass it.
test "a move that says where arrivals go agrees with the model" (
  sketch: ChoiceSketch,
  first: Dial,
) {
  (previous, scan, picks) = sketch.build()
  expect_as_in_model(previous, scan, Map(), first)
  expect_as_in_model(previous, scan, picks, first)
}

fn expect_as_in_model(
  previous: ChannelList,
  scan: ChannelList,
  picks: Picks = Map(),
  arrivals_from: Number? = none,
) {
  chosen = choices_of(picks)
  expected = model.outcome(previous, scan, picks, arrivals_from) catch e {
    match e {
      model.EmptyLowest(_) => expect run_move(
        previous, scan, chosen, arrivals_from,
      ) fails choices.Refusal { problem: :no_signal_left(_), .. }
      model.Refusal(refusal) => expect run_move(
        previous, scan, chosen, arrivals_from,
      ) fails NoRoomForFavorites { list } and list == refusal.list
    }

    return
  }

  expect as_outcome(run_move(previous, scan, chosen, arrivals_from), previous, scan) == expected
}

test "where arrivals go changes nothing but the newcomers' numbers" (
  sketch: ChoiceSketch,
  first: Dial,
) {
  (previous, scan, picks) = sketch.build()
  usual = run_move(previous, scan, choices_of(picks)).list catch _ { return }
  placed = run_move(previous, scan, choices_of(picks), first).list
  expect placed.favorites == usual.favorites
  for signal, each in usual.stations {
    now = placed.stations[signal]
    is_old_number =
      previous.stations.any(was => was.number == each.number or was.number == now.number)
    expect now == if is_old_number { each } else { Station { ..each, number: now.number } }
  }
}

test "a choice never unlocks anything" (sketch: ChoiceSketch) {
  (previous, scan, picks) = sketch.build()
  without = run_move(previous, scan) catch _ { return }
  settled = run_move(previous, scan, choices_of(picks)) catch _ { return }
  for signal, each in without.list.stations {
    expect settled.list.stations[signal].is_locked or not each.is_locked
  }
}

test "choosing what a move did anyway gives the same list" (sketch: ChoiceSketch) {
  (previous, scan, _) = sketch.build()
  moved = run_move(previous, scan) catch _ { return }
  var picks = Picks()
  for entry, fate in moved.matches.fates {
    number = previous.stations[entry].number
    match fate {
      :kept(signal) => picks[number] = scan.stations[signal].number
      :uncertain | :vanished => picks[number] = none
      :merged(_) => {}
    }
  }

  expect run_move(previous, scan, choices_of(picks)).list == moved.list
}

test "a station's editions are shared out as in the model" (
  was: StationSketch,
  now: StationSketch,
) {
  (previous, scan) = (was.build(), now.build())
  expect as_outcome(run_move(previous, scan), previous, scan) == model.outcome(previous, scan)
}

test "a rescan that finds the same stations changes no number or favorite" (sketch: ListSketch) {
  list = sketch.build()
  rescan = list_of(
    list.stations.map(each => Station { ..each, number: channels.max_number + 1 - each.number }),
    [],
    list.revision,
  )

  // Duplicates may trade places, so this compares what a viewer sees on each number.
  moved = run_move(list, rescan).list
  expect on_screen(moved, moved.in_channel_order()) == on_screen(list, list.in_channel_order())
  expect moved.favorites.map(members => on_screen(moved, members))
    == list.favorites.map(members => on_screen(list, members))
}

fn on_screen(list: ChannelList, positions: [Size]) -> List<Text> {
  positions.map(at => {
    shown = list.stations[at]
    "{shown.number} {shown.ids} {model.whole_name(shown.name)} {shown.region}"
  })
}

test "new region codes leave each name on its number" (sketch: StationSketch) {
  list = sketch.build()
  rescan = list.stations.map(each => {
    Station { ..each, number: channels.max_number + 1 - each.number, region: each.region + 10 }
  })

  moved = run_move(list, list_of(rescan, [], list.revision)).list
  expect names_by_number(moved) == names_by_number(list)
}

fn names_by_number(list: ChannelList) -> Map<Int, Text> {
  Map.of(list.stations, each => (Int(each.number), model.whole_name(each.name)))
}

// Editions' names begin alike, and part ways somewhere around revision 1's cut.
table Piece | text: Str {
  space     | " "
  letter    | "N"
  other     | "S"
  digit     | "1"
  accented  | "Ö"
  apart     | "O\u{308}"
  emphasis  | "\u{86}"
  emoji     | "📺"
}

type Pieces = List<Piece> where it.size <= 4
type StemSize = Int where 11 <= it <= 15

data LongEdition {
  is_indented: Bool,
  ending: Pieces,
  region: samples.Region,
  on: samples.Band,
  is_new: Bool,  // The old list didn't have it.
}

type LongEditions = List<LongEdition> where it.size <= 8

test "an unchanged edition keeps its number, wherever the lists can tell which it is" (
  stem_size: StemSize,
  editions: LongEditions,
) {
  (from, to) = each((Revision.one, Revision.two), (:one, :one), (:two, :one))
  region_shift = each(u16(0), 10)
  var known: List<Station> = [station(99, 90, "Other")], found = copy known
  for at, each in editions {
    indent = if each.is_indented { " " } else { "" }
    name = "{indent}{"x".repeat(stem_size)}{each.ending.map(piece => piece.text).join("")}"
    if not each.is_new { known.push(station(1 + at, 10, name, each.region, each.on)) }
    found.push(station(20 - at, 10, name, each.region + region_shift, each.on))
  }

  scan = list_of(found, [[99]], to)
  moved = run_move(list_of(known, [[99]], from), scan).list
  for was in known {
    heir = moved.stations.find_where(each => each.number == was.number) else panic("it's kept")
    now = found.first_where(each => each.number == scan.stations[heir].number)
      else panic("it was found")

    // These are the names on the air, before any cut.
    expect model.whole_name(now.name) == model.whole_name(was.name)
      or now.name.first_bytes(16) == was.name.first_bytes(16)
  }
}
