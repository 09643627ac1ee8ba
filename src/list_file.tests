import ./samples { ListSketch }

test "a list of either revision reads back" (sketch: ListSketch) {
  expect decode(encode(sketch.build())) == sketch.build()
}

test "other files are refused" {
  expect decode(each("", "CHA", "hello, world")) fails :not_a_list
  expect decode("CHAN") fails :truncated
  expect decode("CHAN".bytes + [3, 0, 0, 0, 0]) fails :unknown_revision(3)
}

test "a changed byte is always noticed" (sketch: ListSketch, at: u16, flipped: u8) {
  if flipped == 0 { return }
  var file = encode(sketch.build())
  file[Int(at) % file.size] ^= flipped
  expect decode(file) fails _
}

test "a file that's cut short is always noticed" (sketch: ListSketch, size: u16) {
  file = encode(sketch.build())
  expect decode(file[..Int(size) % file.size]) fails _
}
