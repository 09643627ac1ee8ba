import ./samples { ListSketch }

// Written by hand from FORMAT.md, without its checksum. Favorites A are channel 300, then 5. Their
// nodes are out of order, with a free one between them.
fn unsealed() -> List<u8> {
  concat([
    "CHAN",
    [2, 0, 2],
    [0, 0x07, 0x3b, 0x90, 80, 0, 2],  // This frequency is at byte 7.
    [0, 7, 1, 1, 0, 3, 0, 5, 1, 4],   // The first station is at byte 14.
    "Late",
    [0, 7, 0, 2, 0, 0, 1, 44, 0, 0],  // The second is at byte 28.
    [0, 0x07, 0xf7, 0x10, 0, 0, 0],
    [0, 0, 0, 2, 0, 0, 0, 0],  // The ends of favorites A are at byte 45.
    List.filled(56, u8(255)),
    [0, 0, 0, 3],  // The pool is at byte 109.
    [0, 0, 0, 0, 0, 2, 255, 255, 255, 255],
    [9, 9, 9, 9, 9, 9, 9, 9, 9, 9],
    [0, 1, 255, 255, 255, 255, 0, 0, 0, 0],
  ])
}

// Returns the sample with some bytes overwritten, and a checksum that agrees.
fn patched(at: Size, bytes: [u8]) -> List<u8> {
  var file = unsealed()
  for offset, byte in bytes { file[at + offset] = byte }
  file.put_be32(crc.crc32(0, file))
  file
}

test "a file written by hand is read" {
  list = decode(patched(0, []))
  expect list.frequencies
    == [Frequency { kilohertz: 474_000, quality: 80 }, Frequency { kilohertz: 522_000, quality: 0 }]
  expect list.stations == [
    samples.station(5, 257, "Late", region: 3, on: 0, is_locked: true),
    samples.station(300, 2, "", on: 0),
  ]
  expect list.favorites == [[1, 0], [], [], [], [], [], [], []]
}

test "every list reads back" (sketch: ListSketch) {
  list = ListSketch { ..sketch, revision: :two }.build()
  expect decode(encode(list)) == list
}

test "a damaged field is refused" {
  expect decode(patched(11, [101])) fails :bad_quality(101)
  expect decode(patched(21, [0])) fails :channel_zero
  expect decode(patched(20, [1, 44])) fails :shared_number(300)
  expect decode(patched(22, [0x81])) fails :bad_flags(0x81)
  expect decode(patched(25, [each(0, 0xff)])) fails :bad_name
}

test "a file of the wrong length or checksum is refused" {
  expect decode("CHAN".bytes + [2, 0]) fails :truncated
  expect decode(patched(109, [255, 255, 255, 255])) fails :truncated
  expect decode(unsealed() + [0, 0, 0, 0]) fails :bad_checksum

  var longer = unsealed() + [0]
  longer.put_be32(crc.crc32(0, longer))
  expect decode(longer) fails :trailing_bytes
}

test "favorites whose links are wrong are refused" {
  expect decode(patched(119, [0, 0, 0, 2])) fails :broken_favorites(0)  // They loop.
  expect decode(patched(48, [3])) fails :broken_favorites(0)            // There's no such node.
  expect decode(patched(114, [2])) fails :broken_favorites(0)           // There's no such station.
  expect decode(patched(114, [1])) fails :broken_favorites(0)           // A station is there twice.
  expect decode(patched(52, [2])) fails :broken_favorites(0)            // The directions disagree.

  // B has A's nodes.
  expect decode(patched(53, [0, 0, 0, 2, 0, 0, 0, 0])) fails :broken_favorites(1)
}

test "damage behind a good checksum never causes a panic" (at: u8, byte: u8) {
  list = decode(patched(5 + Int(at) % (unsealed().size - 5), [byte])) catch _ { return }
  expect decode(encode(list)) == list
}
