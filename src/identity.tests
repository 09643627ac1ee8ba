import ./channels { Revision, Station }
import ./samples { list_of, station }

// Returns each recognized station's old and new service, in order.
fn recognized(known: [Station], found: [Station], revision: Revision = :two) -> List<(u16, u16)> {
  (previous, scan) = (list_of(known, [], revision), list_of(found))
  identified = identify(previous, scan)
  successors(identified.known, identified.found)
    .map((from, to) => (from.service, to.service))
    .sorted()
}

test "identifiers come before names" {
  known = [station(1, 10, "One"), station(2, 20, "Two")]
  expect recognized(known, [station(1, 20, "One"), station(2, 10, "Two")]) == [(10, 10), (20, 20)]
  expect recognized(known, [station(1, 10, "Two")]) == [(10, 10)]
}

test "the same service on another network is another station" {
  other = Station { ..station(1, 10, "Other"), ids: Ids { network: 8, service: 10 } }
  expect recognized([station(1, 10, "One")], [other]) == []
}

test "a station with new identifiers is recognized by its name and region" {
  found = [station(1, 11, "CAFE\u{301} ", region: 3), station(2, 12, "Café", region: 4)]
  expect recognized([station(1, 10, "Café", region: 3)], found) == [(10, 11)]
  expect recognized([station(1, 10, "Café", region: 5)], found) == []
}

test "duplicate signals leave no doubt" {
  known = [station(1, 10, "One"), station(801, 10, "One")]
  expect recognized(known, [station(1, 11, "One"), station(2, 11, "One")]) == [(10, 11)]
}

test "nothing is guessed when a name fits two stations" {
  one = [station(1, 10, "Shop")]
  two = [station(1, 11, "Shop"), station(2, 12, "Shop")]
  expect recognized(one, two) == []
  expect recognized(two, one) == []
}

test "nothing is guessed when a station's editions fit different stations" {
  one = [station(1, 10, "One", region: 1), station(2, 10, "One", region: 2)]
  two = [station(1, 11, "One", region: 1), station(2, 12, "One", region: 2)]
  expect recognized(one, two) == []
  expect recognized(two, one) == []
}

test "blank names match nothing" {
  expect recognized([station(1, 10, each("", " "))], [station(1, 11, each("", " "))]) == []
}

test "a name that revision 1 cut short matches the whole name" {
  known = [station(1, 10, "Northern Sports ")]
  found = [station(1, 11, "Northern Sports 1")]
  expect recognized(known, found, :one) == [(10, 11)]
  expect recognized(known, found, :two) == []
  expect recognized(known, found + [station(2, 12, "Northern Sports 2")], :one) == []
}

test "a third station doesn't make two different names match" {
  third = station(3, 30, "Te\u{301}le\u{301} Cine\u{301} ")  // Revision 1 has cut off its 3.
  known = [station(1, 10, "Télé Ciné 1"), third]
  expect recognized(known, [station(1, 20, "Télé Ciné 2"), third], :one) == [(30, 30)]
}
