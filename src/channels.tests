import ./samples { frequencies, list_of, station, strong, weak }

test "two stations can't share a number" {
  stations = [station(4, 1, "One"), station(9, 2, "Two"), station(4, 3, "Three")]
  expect ChannelList(:one, frequencies(), stations, [[], [], [], []]) fails :shared_number(4)
}

test "favorites name stations that exist, once in each list" {
  stations = [station(1, 1, "One"), station(2, 2, "Two")]
  expect ChannelList(:one, frequencies(), stations, [[1, 0], [1], [], []]) succeeds
  expect ChannelList(:one, frequencies(), stations, [[], [2], [], []]) fails :broken_favorites(1)
  expect ChannelList(:one, frequencies(), stations, [
    [0, 1, 0],
    [],
    [],
    [],
  ]) fails :broken_favorites(0)
}

test "the channel order doesn't depend on the frequencies" {
  list = list_of([station(9, 1, "Nine", on: weak), station(2, 2, "Two", on: strong)])
  expect list.in_channel_order() == [1, 0]
}
