import random
import ./model { SmallCode }

test "a stripe is laid out group by group, and never changes" {
  code = Code { groups: 2, group_size: 2, global_parities: 2 }

  // G0 is 1/2 + 2/3 + 4/4 + 8/5 in the field, and G1 is 1/3 + 2/2 + 4/5 + 8/4.
  expect code.encode([1, 2, 4, 8], 1).flatten() == [1, 2, 3, 4, 8, 12, 43, 81, 122]
  expect code.members(1) == [3, 4, 5] and code.members(2) == [6, 7, 8]
}

test "a shape has to fit the field" {
  expect Code.of(3, 4, 2) == Code {}
  expect Code.of(1, 253, 1)?.width() == 256
  expect Code.of(1, 254, 1) is none
  expect Code.of(0, 4, 2) is none and Code.of(3, -1, 2) is none and Code.of(3, 4, 0) is none
  expect Code.of(Int.max_value(), Int.max_value(), 1) is none
}

test "data is stored as it is, and each group adds up to zero" (small: SmallCode, seed: Int) {
  code = small.code()
  var rng = random.new(seed)
  data = rng.bytes(rng.below(code.data_blocks() * 5 + 1))
  stripe = code.encode(data, 5)

  stored = List.filled_by(code.data_blocks(), i => stripe[code.data_position(i)]).flatten()
  expect stored == data + List.filled(stored.size - data.size, u8(0))

  var sums = List.filled(code.groups + 1, [u8(0); 5])
  for position, block in stripe {
    expect code.members(code.group_of(position)).has(position)
    for i, byte in block { sums[code.group_of(position)][i] ^= byte }
  }

  expect sums.all(sum => sum == [0; 5])
}
