import random

test "bytes are copied exactly, at sizes around a vector's and the lead's" {
  var rng = random.new(1)
  source = rng.bytes(each(0, 64, 128, lead, 2 * lead) + each(0, 1, 63))
  expect copy_from_cold(source, each("", "next")) == source

  var to = List.filled(source.size + 70, u8(7))
  copy_to_cold(edit to, source)
  expect to == source + List.filled(70, u8(7))
}
