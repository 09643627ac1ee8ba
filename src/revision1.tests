import ./samples { ListSketch }

// Written by hand from FORMAT.md, without its checksum. Favorites A are channel 300, then 5.
fn unsealed() -> List<u8> {
  concat([
    "CHAN",
    [1, 1, 0],
    [1, 0, 255, 255, 255, 255, 255, 255],
    [0x90, 0x3b, 0x07, 0, 80, 2, 0],  // This frequency is at byte 15.
    [7, 0, 1, 1, 3, 0, 5, 0, 1],      // The first station is at byte 22.
    "Late",
    List.filled(12, u8(0)),
    List.filled(8, u8(255)),
    [7, 0, 2, 0, 0, 0, 44, 1, 0],  // The second is at byte 55.
    "Sixteen letters!",
    [0, 0, 255, 255, 255, 255, 255, 255],
  ])
}

fn sealed(take file: List<u8>) -> List<u8> {
  file.put_le16(u16(file.sum(byte => Int(byte)) % 65_536))
  file
}

// Returns the sample with some bytes overwritten, and a checksum that agrees.
fn patched(at: Size, bytes: [u8]) -> List<u8> {
  var file = unsealed()
  for offset, byte in bytes { file[at + offset] = byte }
  sealed(file)
}

test "a file written by hand is read, and written back the same" {
  list = decode(sealed(unsealed()))
  expect list.frequencies == [Frequency { kilohertz: 474_000, quality: 80 }]
  expect list.stations == [
    samples.station(5, 257, "Late", region: 3, on: 0, is_locked: true),
    samples.station(300, 2, "Sixteen letters!", on: 0),
  ]
  expect list.favorites == [[1, 0], [], [], []]
  expect encode(list) == sealed(unsealed())
}

test "every list reads back" (sketch: ListSketch) {
  list = ListSketch { ..sketch, revision: :one }.build()
  expect decode(encode(list)) == list
}

test "a damaged field is refused" {
  expect decode(patched(19, [101])) fails :bad_quality(101)
  expect decode(patched(28, [0])) fails :channel_zero
  expect decode(patched(28, [44, 1])) fails :shared_number(300)
  expect decode(patched(30, [2])) fails :bad_flags(2)
  expect decode(patched(31, [0xff])) fails :bad_name
  expect decode(patched(40, ['x'])) fails :bad_name
}

test "a file of the wrong length or checksum is refused" {
  expect decode("CHAN".bytes + [1]) fails :truncated
  expect decode(patched(20, [3])) fails :truncated
  expect decode(patched(20, [1])) fails :trailing_bytes
  expect decode(unsealed() + [0, 0]) fails :bad_checksum
}

test "favorites that loop or dangle are refused" {
  expect decode(patched(47, [1, 0])) fails :broken_favorites(0)
  expect decode(patched(47, [0, 0])) fails :broken_favorites(0)
  expect decode(patched(9, [2, 0])) fails :broken_favorites(1)
}

test "a link is ignored in a list that its station isn't in" {
  expect decode(patched(49, [9, 9])) == decode(sealed(unsealed()))
}

test "damage behind a good checksum never causes a panic" (at: u8, byte: u8) {
  list = decode(patched(5 + Int(at) % (unsealed().size - 5), [byte])) catch _ { return }
  expect decode(encode(list)) == list
}
