test "favorites keep their order, and lose only what wasn't matched" {
  fates: List<Fate> = [:kept(7), :vanished, :kept(2), :uncertain, :kept(5)]
  expect carry([4, 1, 0, 3, 2], fates) == [5, 7, 2]
  expect carry([], fates) == []
}

test "a favorite whose duplicate is gone follows its station" {
  fates: List<Fate> = [:kept(7), :kept(2), :merged(7)]
  expect carry([2, 1], fates) == [7, 2]
  expect carry([2, 1, 0], fates) == [2, 7]
  expect carry([1, 0, 2], fates) == [2, 7]
}

test "of several favorites that move to one number, the earliest has the place" {
  fates: List<Fate> = [:kept(7), :kept(2), :merged(7), :merged(7)]
  expect carry([3, 1, 2], fates) == [7, 2]
}
