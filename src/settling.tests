// Whole moves with choices: the new list, and what the report says of it.
import ./channels { ChannelList, Number, Station }
import ./choices { Refusal }
import ./moves { run_move }
import ./samples { list_of, station }

// Returns the scan's stations on these numbers.
fn renumbered(
  found: [Station],
  numbers: [Number],
  favorites: List<Int> = [],
  locked: [Number] = [],
) -> ChannelList {
  stations = List.filled_by(found.size, at => {
    Station { ..found[at], number: numbers[at], is_locked: locked.has(numbers[at]) }
  })

  list_of(stations, [favorites])
}

test "one choice settles two stations that traded identifiers" {
  previous = list_of([station(5, 50, "Film"), station(6, 60, "Shop")], [[6, 5]])
  found = [station(1, 50, "Shop"), station(2, 60, "Film")]
  settled = run_move(previous, list_of(found), "5 = 2")
  expect settled.list == renumbered(found, [6, 5], favorites: [6, 5])
  expect settled.report == """
    Kept 2 of 2 channels on the same number.

    Kept, with changes:
      5  Film  region 0  by choice, scan 2
      6  Shop  region 0  matched by name and region, scan 1

    """
}

fn after_dark() -> ChannelList {
  list_of([station(20, 40, "After Dark", is_locked: true)], [[20]])
}

fn after_midnight() -> List<Station> {
  [station(1, 40, "Cartoons"), station(2, 41, "Midnight"), station(3, 41, "Midnight")]
}

test "a locked station that changed its name and identifiers is locked under both" {
  settled = run_move(after_dark(), list_of(after_midnight()), "20 = 3")
  expect settled.list == renumbered(after_midnight(), [21, 22, 20], [20], locked: [20, 21, 22])
  expect settled.report == """
    Kept 1 of 1 channel on the same number.

    Arrived:
      21  Cartoons  region 0  locked, scan 1

    Kept, with changes:
      20  Midnight  region 0  by choice, was named After Dark, scan 3

    Spare duplicates:
      22  Midnight  region 0  locked, scan 2

    """
}

test "a locked station that's gone still locks its identifiers" {
  settled = run_move(after_dark(), list_of(after_midnight()), "20 = none")
  expect settled.list == renumbered(after_midnight(), [21, 22, 23], locked: [21])
  expect settled.report == """
    Kept 0 of 1 channel on the same number.

    Vanished:
      20  After Dark  region 0  by choice, was locked, was a favorite

    Arrived:
      21  Cartoons  region 0  locked, scan 1
      22  Midnight  region 0  scan 2

    Spare duplicates:
      23  Midnight  region 0  scan 3

    """
}

fn one_on_two_numbers() -> ChannelList {
  list_of([station(1, 10, "One"), station(801, 10, "One"), station(2, 20, "Two")], [[801, 2]])
}

test "a station's other number follows a choice, and so does its favorite" {
  found = [station(1, 20, "Two"), station(2, 11, "First")]
  settled = run_move(one_on_two_numbers(), list_of(found), "1 = 2")
  expect settled.list == renumbered(found, [2, 1], favorites: [1, 2])
  expect settled.report.ends_with("Duplicates that are gone:\n  801  One  region 0  still on 1\n")
}

test "a number that follows a choice is kept by choice too" {
  found = [station(1, 20, "Two"), station(2, 11, "First"), station(3, 11, "First")]
  settled = run_move(one_on_two_numbers(), list_of(found), "801 = 2")
  expect settled.list == renumbered(found, [2, 801, 1], favorites: [801, 2])
  expect settled.report.ends_with("""
    Kept, with changes:
        1  First  region 0  by choice, was named One, scan 3
      801  First  region 0  by choice, was named One, scan 2

    """)
}

test "a lowest number is only left empty if I say that it's gone" {
  found = [station(1, 20, "Two"), station(2, 11, "First")]
  expect run_move(one_on_two_numbers(), list_of(found), "801 = 2") fails Refusal {
    line: 1,
    problem: :no_signal_left(1),
  }

  settled = run_move(one_on_two_numbers(), list_of(found), "801 = 2\n1 = none")
  expect settled.list == renumbered(found, [2, 801], favorites: [801, 2])
  expect settled.report.contains("Vanished:\n  1  One  region 0  by choice\n")
}

test "a number that's gone leaves the favorites, though its station stays on another" {
  found = [station(1, 20, "Two"), station(2, 10, "One")]
  expect run_move(one_on_two_numbers(), list_of(found), "801 = none").list
    == renumbered(found, [2, 1], favorites: [2])
  expect run_move(one_on_two_numbers(), list_of(found), "1 = none").list
    == renumbered(found, [2, 801], favorites: [801, 2])
}

test "choices can split a station" {
  known = [station(5, 10, "One North", region: 1), station(6, 10, "One South", region: 2)]
  found = [station(1, 11, "One North", region: 1), station(2, 12, "One South", region: 2)]
  previous = list_of(known, [[6, 5]])
  expect run_move(previous, list_of(found), "5 = 1\n6 = 2").list
    == renumbered(found, [5, 6], favorites: [6, 5])

  settled = run_move(previous, list_of(found), "5 = 1")
  expect settled.list == renumbered(found, [5, 7], favorites: [5])
  expect settled.report.contains("Arrived:\n  7  One South  region 2  scan 2\n")
  expect settled.report.ends_with(
    "Duplicates that are gone:\n  6  One South  region 2  still on 5\n"
  )
}

test "choices can join two stations" {
  known = [station(5, 10, "One North", region: 1), station(6, 20, "One South", region: 2)]
  found = [station(1, 10, "One North", region: 1), station(2, 10, "One South", region: 2)]
  previous = list_of(known, [[6, 5]])
  expect run_move(previous, list_of(found), "5 = 1\n6 = 2").list
    == renumbered(found, [5, 6], favorites: [6, 5])

  settled = run_move(previous, list_of(found), "6 = 2")
  expect settled.list == renumbered(found, [7, 6], favorites: [6])
  expect settled.report.contains("Vanished:\n  5  One North  region 1  was a favorite\n")
  expect settled.report.ends_with("Spare duplicates:\n  7  One North  region 1  scan 1\n")
}

test "one choice settles a doubt between two stations, and both stay locked" {
  known = [station(7, 10, "News", region: 3, is_locked: true), station(8, 20, "News", region: 3)]
  found = [station(1, 11, "News", region: 3), station(2, 21, "News", region: 3)]
  settled = run_move(list_of(known), list_of(found), "7 = 2")
  expect settled.list == renumbered(found, [8, 7], locked: [7, 8])
  expect settled.report == """
    Kept 2 of 2 channels on the same number.

    Kept, with changes:
      7  News  region 3  by choice, scan 2
      8  News  region 3  matched by name and region, now locked, scan 1

    """
}
