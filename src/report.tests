import ./channels { Number }
import ./model
import ./moves { run_move }
import ./samples {
  ChoiceSketch, Dial, MoveSketch, Picks, choices_of, list_of, station, strong, weak,
}

test "a move that changes nothing has one line" {
  previous = list_of([station(5, 10, "Northern Sports ")], [], :one)
  expect run_move(previous, list_of([station(1, 10, "Northern Sports 1", on: strong)])).report
    == "Kept 1 of 1 channel on the same number.\n"
}

test "each kind of change has its section" {
  known = [
    station(1, 10, "One", region: 1),
    station(2, 20, "Two"),
    station(3, 30, "Gone", is_locked: true),
    station(4, 40, "Shop"),
    station(10, 10, "One", region: 1, is_locked: true),
  ]

  found = [
    station(1, 41, "Shop"),
    station(2, 42, "Shop", region: 2),
    station(3, 50, ""),
    station(4, 21, "Two", on: weak),
    station(5, 21, "Two"),
    station(6, 10, "Uno", region: 2),
    station(7, 43, "Shop"),
  ]

  expected = """
    Kept 2 of 5 channels on the same number.

    Vanished:
      3  Gone  region 0  was locked, was a favorite

    Not matched confidently:
      was      4  Shop  region 0  was a favorite
      may be  11  Shop  region 0  scan 1
      may be  12  Shop  region 2  scan 2
      may be  14  Shop  region 0  scan 7

    Arrived:
      13  (no name)  region 0  scan 3

    Kept, with changes:
      1  Uno  region 2  was named One, was region 1, now locked, scan 6
      2  Two  region 0  matched by name and region, scan 5

    Duplicates that are gone:
      10  One  region 1  still on 1

    Spare duplicates:
      15  Two  region 0  scan 4

    """

  expect run_move(list_of(known, [[3], [4]]), list_of(found)).report == expected
}

test "a third station doesn't hide a change of name" {
  third = station(3, 30, "Te\u{301}le\u{301} Cine\u{301} ")  // Revision 1 has cut off its 3.
  previous = list_of([station(1, 10, "Télé Ciné 1"), third], [], :one)
  expect run_move(previous, list_of([station(1, 10, "Télé Ciné 2"), third])).report
    .ends_with("Kept, with changes:\n  1  Télé Ciné 2  region 0  was named Télé Ciné 1, scan 1\n")
}

test "a broadcast name can't control the terminal or forge a line" {
  expect run_move(list_of([station(1, 10, "A\u{1b}\nB")]), list_of([])).report
    .ends_with("Vanished:\n  1  A\u{fffd}\u{fffd}B  region 0\n")
}

test "a name has no emphasis marks, and any blank one is called that" {
  blank = each("", " \u{a0}", "\u{86} \u{87}", "\u{ad}", "\u{200b}\u{200e}\u{200f}", "\u{feff}")
  previous = list_of([station(1, 10, blank), station(2, 20, "\u{86}After\u{87} Dark")])
  expect run_move(previous, list_of([])).report
    .ends_with("Vanished:\n  1  (no name)   region 0\n  2  After Dark  region 0\n")
  expect run_move(previous, list_of([station(1, 10, "One")])).report
    .ends_with("  was named (no name), scan 1\n")
}

test "whatever a locked station may be is shown as locked" (sketch: MoveSketch) {
  (previous, scan) = sketch.build()
  moved = run_move(previous, scan) catch _ { return }
  var was_locked = false, is_new_doubt = true
  for line in moved.report.lines() {
    if line.starts_with("  was ") {
      was_locked = line.contains("was locked") or (was_locked and not is_new_doubt)
      is_new_doubt = false
    } else if line.starts_with("  may be ") {
      expect line.contains("  locked, scan ") or not was_locked
      is_new_doubt = true
    }
  }
}

// Returns the rest of each of a section's lines that begins with `words`.
fn rows_under(title: Str, text: Str, words: Str = "") -> List<Text> {
  (_, some(rest)) = text.cut_text("\n{title}:\n") else return []
  rest.cut_text("\n\n").0
    .lines()
    .filter_map(line => copy (try line.trim().strip_prefix(words)).trim())
}

fn numbers_under(title: Str, text: Str, words: Str = "") -> List<Int> {
  rows_under(title, text, words)
    .map(cells => cells.cut(' ').0.to_int() else panic("a line has no number"))
}

test "each old number that's lost and each new one is reported once" (sketch: MoveSketch) {
  (previous, scan) = sketch.build()
  expect_each_number_once(previous, scan, Map())
}

test "each number that's lost or new is reported once, with choices" (sketch: ChoiceSketch) {
  (previous, scan, picks) = sketch.build()
  expect_each_number_once(previous, scan, picks)
}

test "each number that's lost or new is reported once, wherever arrivals go" (
  sketch: ChoiceSketch,
  first: Dial,
) {
  (previous, scan, picks) = sketch.build()
  expect_each_number_once(previous, scan, picks, first)
}

fn expect_each_number_once(
  previous: ChannelList,
  scan: ChannelList,
  picks: Picks,
  arrivals_from: Number? = none,
) {
  expected = model.outcome(previous, scan, picks, arrivals_from) catch _ { return }
  text = run_move(previous, scan, choices_of(picks), arrivals_from).report
  expect numbers_under("Vanished", text) == expected.vanished
  expect numbers_under("Not matched confidently", text, "was").sorted() == expected.uncertain

  before = previous.stations.map(each => Int(each.number)).sorted()
  after = expected.stations.map(each => Int(each.number)).sorted()
  lost = expected.vanished + expected.uncertain + numbers_under("Duplicates that are gone", text)
  expect lost.sorted() == before.filter(number => not after.has(number))
  expect text.starts_with("Kept {before.size - lost.size} of {before.size} ")

  gained = numbers_under("Arrived", text)
    + numbers_under("Not matched confidently", text, "may be")
    + numbers_under("Spare duplicates", text)
  expect gained.sorted() == after.filter(number => not before.has(number))
}

test "each row of a signal ends with its number in the scan" (sketch: MoveSketch) {
  (previous, scan) = sketch.build()
  moved = run_move(previous, scan) catch _ { return }
  rows = rows_under("Not matched confidently", moved.report, "may be")
    + ["Arrived", "Kept, with changes", "Spare duplicates"].flat_map(
      title => rows_under(title, moved.report)
    )

  for cells in rows {
    signal = moved.list.stations.find_where(each => cells.starts_with("{each.number} "))
    expect signal is some(at) and cells.ends_with(" scan {scan.stations[at].number}")
  }
}

test "just the numbers that were chosen, or followed one, say so first" (sketch: ChoiceSketch) {
  (previous, scan, picks) = sketch.build()
  expected = model.outcome(previous, scan, picks) catch _ { return }
  text = run_move(previous, scan, choices_of(picks)).report
  rows = rows_under("Vanished", text) + rows_under("Kept, with changes", text)
  for was in previous.stations {
    follows = expected.stations.any(now => now.number == was.number)
      and previous.stations.any(
        each => each.ids == was.ids and picks.get(each.number) is some(some(_))
      )
    says_so =
      rows.any(cells => cells.starts_with("{was.number} ") and cells.contains("  by choice"))
    expect says_so == (picks.has(was.number) or follows)
  }

  expect not rows.any(cells => cells.contains("by choice") and cells.contains("matched by"))
}
