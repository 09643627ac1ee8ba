import ./channels { Station }
import ./choices
import ./mover
import ./samples { list_of, station }

// Returns the scan's numbers for the signals that end up locked.
fn locked(known: [Station], found: [Station], chosen: Str = "") -> List<Int> {
  (previous, scan) = (list_of(known), list_of(found))
  moved = mover.carry_over(previous, scan, choices.parse(chosen)) catch _ {
    panic("the choices fit")
  }

  scan.in_channel_order()
    .filter(signal => moved.list.stations[signal].is_locked)
    .map(signal => scan.stations[signal].number)
}

fn late() -> Station { station(9, 90, "Late", region: 1, is_locked: true) }

test "a lock goes to every duplicate, and to no other station" {
  found = [
    station(1, 90, "Late", region: 1),
    station(2, 90, "Renamed", region: 2),
    station(3, 91, "LATE", region: 1),
    station(4, 10, "One", region: 1),
  ]

  expect locked([late()], found) == [1, 2, 3]
}

test "a lock on a spare duplicate counts for the whole station" {
  expect locked([station(1, 90, "Late"), late()], [station(1, 90, "Late")]) == [1]
}

test "every station that a locked one may have become is locked" {
  found = [station(1, 91, "Late", region: 1), station(2, 92, "Late", region: 1)]
  expect locked([late()], found) == [1, 2]
  expect locked([late()], [station(1, 91, "Late", region: 2)]) == [1]
}

test "an edition that the owner left unlocked stays unlocked" {
  found = [station(1, 91, "Late", region: 1), station(2, 92, "Late", region: 2)]
  expect locked([late(), station(2, 80, "Late", region: 2)], found) == [1]
}

test "a locked station that takes a children's station's identifiers is still locked" {
  expect locked([late(), station(2, 20, "Kids")], [station(1, 20, "Late", region: 1)]) == [1]
}

test "a lock follows a chain of duplicates" {
  found = [
    station(1, 92, "Dawn"),
    station(2, 91, "Dawn"),
    station(3, 91, "Night"),
    station(4, 90, "Night"),
  ]

  expect locked([late()], found) == [1, 2, 3, 4]
}

test "a lock in the scan stays, and goes to its duplicates" {
  found = [station(1, 10, "One", is_locked: true), station(2, 10, "One")]
  expect locked([station(1, 10, "One")], found) == [1, 2]
}

test "stations with no name only share a lock by their identifiers" {
  found = [station(1, 90, ""), station(2, 91, "")]
  expect locked([station(9, 90, "", is_locked: true)], found) == [1]
}

test "a doubtful station's lock reaches an edition that the owner left unlocked" {
  known = [late(), station(2, 80, "Late", region: 2)]
  found = [station(1, 91, "Late", region: 2), station(2, 92, "Late", region: 2)]
  expect locked(known, found) == [1, 2]
}

test "a lock on a spare duplicate counts for a station that's in doubt under another name" {
  known = [station(1, 90, "Night"), late()]
  expect locked(known, [station(1, 91, "Night", region: 2), station(2, 10, "One")]) == [1]
}

test "a lock goes to the name that its station had on another number" {
  known = [late(), station(801, 90, "Late HD", region: 1)]
  found = [station(1, 90, "Late", region: 1), station(2, 91, "Late HD", region: 1)]
  expect locked(known, found) == [1, 2]
}

test "an edition with a locked station's identifiers stays locked when it gets its own" {
  known = [late(), station(801, 90, "Late", region: 2)]
  found = [station(1, 90, "Late", region: 1), station(2, 91, "Late", region: 2)]
  expect locked(known, found) == [1, 2]
}

test "a lock follows a choice to every duplicate, and stays where it would have been" {
  found = [
    station(1, 90, "Cartoons"),
    station(2, 91, "Night"),
    station(3, 91, "Dawn"),
    station(4, 92, "Dawn"),
    station(5, 93, "Night", region: 2),
  ]
  expect locked([late()], found, "9 = 2") == [1, 2, 3, 4]
  expect locked([late()], found, "9 = none") == [1]
}

test "a lock goes with each number of a station that's split" {
  known = [station(1, 90, "Late"), station(2, 90, "Late"), late()]
  found = [station(1, 10, "One"), station(2, 20, "Two"), station(3, 30, "Three")]
  expect locked(known, found, "1 = 1\n2 = 2\n9 = none") == [1, 2]
}

test "a choice that settles a doubt doesn't unlock the other candidate" {
  found = [station(1, 91, "Late", region: 2), station(2, 92, "Late", region: 3)]
  expect locked([late(), station(2, 80, "Late", region: 3)], found, "9 = 2") == [1, 2]
}

test "a lock goes to a station that only a choice puts in doubt" {
  known = [late(), station(2, 80, "Late", region: 2), station(3, 30, "Kids")]
  found = [station(1, 90, "Late", region: 1), station(2, 80, "Late", region: 2)]
  expect locked(known, found) == [1]
  expect locked(known, found, "3 = 1\n2 = none") == [1, 2]
}

test "a number doesn't hand on a lock that it would only have gained" {
  known = [station(1, 10, "One")]
  expect locked(known, [station(1, 10, "One", is_locked: true), station(2, 20, "Two")], "1 = 2")
    == [1]
}

// Moves `locked_name` on 5 in region 1, and `other_name` on 6 in region 2, to a scan that also has
// the `new` stations. Both lists are revision 1. Returns the new list's numbers that are locked.
fn locked_beside(locked_name: Str, other_name: Str, new: [Station]) -> List<Int> {
  known = [
    station(5, 10, locked_name, region: 1, is_locked: true),
    station(6, 20, other_name, region: 2),
  ]

  found = [station(1, 10, locked_name, region: 1), station(2, 20, other_name, region: 2)] + new
  moved = mover.carry_over(list_of(known, [], :one), list_of(found, [], :one)) catch _ {
    panic("there are no favorites")
  }

  moved.list.stations.filter(each => each.is_locked).map(each => Int(each.number)).sorted()
}

test "an unlocked edition doesn't excuse a name that it may only have been cut from" {
  (hdr, hd) = ("Sky Sports 1 HDR", "Sky Sports 1 HD")
  expect locked_beside(hdr, hd, [station(3, 30, hdr, region: 2)]) == [5, 6, 7]
  expect locked_beside(hdr, hd, []) == [5]
}

test "a new edition's lock doesn't reach a shorter name that had room to go on" {
  expect locked_beside("Охотники", "Охотник", [station(3, 30, "Охотники", region: 2)]) == [5, 7]
}

test "an unlocked edition still excuses a name whose first 16 bytes are alike" {
  known = [
    station(5, 10, "Northern Sports ", region: 1, is_locked: true),
    station(6, 20, "Northern Sports ", region: 2),
  ]

  scan = list_of([station(1, each(u16(20), 21), "NORTHERN SPORTS 1", region: 2)])
  expect not mover.carry_over(list_of(known, [], :one), scan).list.stations[0].is_locked
}

test "an unlocked edition doesn't excuse a name that only a third links it to" {
  (hdr, hdx) = ("Sky Sports 1 HDR", "Sky Sports 1 HDX")
  new = [station(3, 30, hdr, region: 2), station(4, 40, "Sky Sports 1 HD", region: 3)]
  expect locked_beside(hdr, hdx, new).has(7)
}
