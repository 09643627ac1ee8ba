import ./samples { list_of, station, strong, weak }

test "an upgrade keeps the numbers, locks and favorites" {
  known = [station(1, 10, "One"), station(2, 20, "Gone"), station(9, 90, "Late", is_locked: true)]
  found = [
    station(1, 91, "Late", on: weak),
    station(2, 50, "New"),
    station(3, 10, "One"),
    station(4, 91, "Late", on: strong),
  ]

  expected = [
    station(11, 91, "Late", on: weak, is_locked: true),
    station(10, 50, "New"),
    station(1, 10, "One"),
    station(9, 91, "Late", on: strong, is_locked: true),
  ]

  expect carry_over(list_of(known, [[9, 2, 1], [1]], :one), list_of(found, [[], [], [2]])).list
    == list_of(expected, [[9, 1], [1]])
}

test "favorites that revision 1 has no list for are refused, and not dropped" {
  stations = [station(1, 10, "One")]
  scan = list_of(stations, [], :one)
  expect carry_over(list_of(stations, [[], [], [], [1]]), scan).list.favorites == [[], [], [], [0]]
  expect carry_over(list_of(stations, [[], [], [], [], [1]]), scan) fails NoRoomForFavorites {
    list: 4,
  }
}
