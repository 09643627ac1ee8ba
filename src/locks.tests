import ./channels { Station }
import ./moves { run_move }
import ./samples { list_of, station }

fn late() -> Station { station(9, 90, "Late", region: 1, is_locked: true) }

test "a lock goes to every duplicate, and to no other station" {
  found = [
    station(1, 90, "Late", region: 1),
    station(2, 90, "Renamed", region: 2),
    station(3, 91, "LATE", region: 1),
    station(4, 10, "One", region: 1),
  ]

  expect run_move(list_of([late()]), list_of(found)).locked == [1, 2, 3]
}

test "a lock on a spare duplicate counts for the whole station" {
  previous = list_of([station(1, 90, "Late"), late()])
  scan = list_of([station(1, 90, "Late")])
  expect run_move(previous, scan).locked == [1]
}

test "every station that a locked one may have become is locked" {
  found = [station(1, 91, "Late", region: 1), station(2, 92, "Late", region: 1)]
  expect run_move(list_of([late()]), list_of(found)).locked == [1, 2]
  expect run_move(list_of([late()]), list_of([station(1, 91, "Late", region: 2)])).locked == [1]
}

test "an edition that the owner left unlocked stays unlocked" {
  found = [station(1, 91, "Late", region: 1), station(2, 92, "Late", region: 2)]
  previous = list_of([late(), station(2, 80, "Late", region: 2)])
  expect run_move(previous, list_of(found)).locked == [1]
}

test "a locked station that takes a children's station's identifiers is still locked" {
  previous = list_of([late(), station(2, 20, "Kids")])
  scan = list_of([station(1, 20, "Late", region: 1)])
  expect run_move(previous, scan).locked == [1]
}

test "a lock follows a chain of duplicates" {
  found = [
    station(1, 92, "Dawn"),
    station(2, 91, "Dawn"),
    station(3, 91, "Night"),
    station(4, 90, "Night"),
  ]

  expect run_move(list_of([late()]), list_of(found)).locked == [1, 2, 3, 4]
}

test "a lock in the scan stays, and goes to its duplicates" {
  found = [station(1, 10, "One", is_locked: true), station(2, 10, "One")]
  expect run_move(list_of([station(1, 10, "One")]), list_of(found)).locked == [1, 2]
}

test "stations with no name only share a lock by their identifiers" {
  found = [station(1, 90, ""), station(2, 91, "")]
  expect run_move(list_of([station(9, 90, "", is_locked: true)]), list_of(found)).locked == [1]
}

test "a doubtful station's lock reaches an edition that the owner left unlocked" {
  known = [late(), station(2, 80, "Late", region: 2)]
  found = [station(1, 91, "Late", region: 2), station(2, 92, "Late", region: 2)]
  expect run_move(list_of(known), list_of(found)).locked == [1, 2]
}

test "a lock on a spare duplicate counts for a station that's in doubt under another name" {
  known = [station(1, 90, "Night"), late()]
  previous = list_of(known)
  scan = list_of([station(1, 91, "Night", region: 2), station(2, 10, "One")])
  expect run_move(previous, scan).locked == [1]
}

test "a lock goes to the name that its station had on another number" {
  known = [late(), station(801, 90, "Late HD", region: 1)]
  found = [station(1, 90, "Late", region: 1), station(2, 91, "Late HD", region: 1)]
  expect run_move(list_of(known), list_of(found)).locked == [1, 2]
}

test "an edition with a locked station's identifiers stays locked when it gets its own" {
  known = [late(), station(801, 90, "Late", region: 2)]
  found = [station(1, 90, "Late", region: 1), station(2, 91, "Late", region: 2)]
  expect run_move(list_of(known), list_of(found)).locked == [1, 2]
}

test "a lock follows a choice to every duplicate, and stays where it would have been" {
  found = [
    station(1, 90, "Cartoons"),
    station(2, 91, "Night"),
    station(3, 91, "Dawn"),
    station(4, 92, "Dawn"),
    station(5, 93, "Night", region: 2),
  ]
  expect run_move(list_of([late()]), list_of(found), "9 = 2").locked == [1, 2, 3, 4]
  expect run_move(list_of([late()]), list_of(found), "9 = none").locked == [1]
}

test "a lock goes with each number of a station that's split" {
  known = [station(1, 90, "Late"), station(2, 90, "Late"), late()]
  found = [station(1, 10, "One"), station(2, 20, "Two"), station(3, 30, "Three")]
  expect run_move(list_of(known), list_of(found), "1 = 1\n2 = 2\n9 = none").locked == [1, 2]
}

test "a choice that settles a doubt doesn't unlock the other candidate" {
  found = [station(1, 91, "Late", region: 2), station(2, 92, "Late", region: 3)]
  previous = list_of([late(), station(2, 80, "Late", region: 3)])
  scan = list_of(found)
  expect run_move(previous, scan, "9 = 2").locked == [1, 2]
}

test "a lock goes to a station that only a choice puts in doubt" {
  known = [late(), station(2, 80, "Late", region: 2), station(3, 30, "Kids")]
  found = [station(1, 90, "Late", region: 1), station(2, 80, "Late", region: 2)]
  expect run_move(list_of(known), list_of(found)).locked == [1]
  expect run_move(list_of(known), list_of(found), "3 = 1\n2 = none").locked == [1, 2]
}

test "a number doesn't hand on a lock that it would only have gained" {
  known = [station(1, 10, "One")]
  previous = list_of(known)
  scan = list_of([station(1, 10, "One", is_locked: true), station(2, 20, "Two")])
  expect run_move(previous, scan, "1 = 2").locked == [1]
}

// Returns a list of revision 1 with `locked_name` on 5 in region 1, and `other_name` on 6 in
// region 2.
fn locked_and_other(locked_name: Str, other_name: Str) -> ChannelList {
  locked = station(5, 10, locked_name, region: 1, is_locked: true)
  list_of([locked, station(6, 20, other_name, region: 2)], [], :one)
}

// Returns a scan that finds the same stations, on 1 and 2, and the `new` ones.
fn rescan_with(previous: ChannelList, new: [Station]) -> ChannelList {
  same =
    previous.stations.map(each => Station { ..each, number: each.number - 4, is_locked: false })
  list_of(same + new, [], previous.revision)
}

fn locked_numbers(list: ChannelList) -> List<Int> {
  list.stations.filter(each => each.is_locked).map(each => Int(each.number)).sorted()
}

test "an unlocked edition doesn't excuse a name that it may only have been cut from" {
  previous = locked_and_other("Sky Sports 1 HDR", "Sky Sports 1 HD")
  scan = rescan_with(previous, [station(3, 30, "Sky Sports 1 HDR", region: 2)])
  expect locked_numbers(run_move(previous, scan).list) == [5, 6, 7]
  expect locked_numbers(run_move(previous, rescan_with(previous, [])).list) == [5]
}

test "a new edition's lock doesn't reach a shorter name that had room to go on" {
  previous = locked_and_other("Охотники", "Охотник")
  scan = rescan_with(previous, [station(3, 30, "Охотники", region: 2)])
  expect locked_numbers(run_move(previous, scan).list) == [5, 7]
}

test "an unlocked edition still excuses a name whose first 16 bytes are alike" {
  known = [
    station(5, 10, "Northern Sports ", region: 1, is_locked: true),
    station(6, 20, "Northern Sports ", region: 2),
  ]

  scan = list_of([station(1, each(u16(20), 21), "NORTHERN SPORTS 1", region: 2)])
  expect not run_move(list_of(known, [], :one), scan).list.stations[0].is_locked
}

test "an unlocked edition doesn't excuse a name that only a third links it to" {
  (hdr, hdx) = ("Sky Sports 1 HDR", "Sky Sports 1 HDX")
  previous = locked_and_other(hdr, hdx)
  new = [station(3, 30, hdr, region: 2), station(4, 40, "Sky Sports 1 HD", region: 3)]
  expect locked_numbers(run_move(previous, rescan_with(previous, new)).list).has(7)
}
