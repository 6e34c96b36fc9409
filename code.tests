import random
import ./model { Model, SmallCode, positions }

test "a stripe is laid out group by group, and never changes" {
  code = Code { groups: 2, group_size: 2, global_parities: 2 }

  // G0 is 1/2 + 2/3 + 4/4 + 8/5 in the field, and G1 is 1/3 + 2/2 + 4/5 + 8/4.
  expect code.encode([1, 2, 4, 8], 1).flatten() == [1, 2, 3, 4, 8, 12, 43, 81, 122]
  expect code.members(1) == [3, 4, 5] and code.members(2) == [6, 7, 8]
}

test "a shape has to fit the field" {
  expect Code.of(3, 4, 2) == Code {}
  expect Code.of(1, 253, 1)?.width() == 256
  expect Code.of(1, 254, 1) is none
  expect Code.of(0, 4, 2) is none and Code.of(3, -1, 2) is none and Code.of(3, 4, 0) is none
  expect Code.of(Int.max_value(), Int.max_value(), 1) is none
}

test "data is stored as it is, and each group adds up to zero" (small: SmallCode, seed: Int) {
  code = small.code()
  var rng = random.new(seed)
  data = rng.bytes(rng.below(code.data_blocks() * 5 + 1))
  stripe = code.encode(data, 5)

  stored = List.filled_by(code.data_blocks(), i => stripe[code.data_position(i)]).flatten()
  expect stored == data + List.filled(stored.size - data.size, u8(0))

  var sums = List.filled(code.groups + 1, [u8(0); 5])
  for position, block in stripe {
    expect code.members(code.group_of(position)).has(position)
    for i, byte in block { sums[code.group_of(position)][i] ^= byte }
  }

  expect sums.all(sum => sum == [0; 5])
}

fn random_stripe(code: Code, seed: Int) -> List<List<u8>> {
  var rng = random.new(seed)
  code.encode(rng.bytes(code.data_blocks() * 4), 4)
}

fn without(stripe: [List<u8>], lost: [Size]) -> List<List<u8>?> {
  List.filled_by(stripe.size, i => if lost.has(i) { none } else { some(stripe[i]) })
}

test "every set of losses is rebuilt exactly, or refused because it can't be" {
  code = Code { groups: 2, group_size: 3, global_parities: 2 }
  (model, stripe) = (Model.new(code), random_stripe(code, 1))
  all = (1 << code.width()) - 1
  for set in 0..=all {
    lost = positions(set)
    expected = if model.determines(all ^ set, set) { some(lost.map(i => stripe[i])) } else { none }
    expect code.rebuild(without(stripe, lost), lost) == expected
  }
}

test "some lost blocks can be rebuilt without the rest" (small: SmallCode, seed: Int) {
  code = small.code()
  (model, stripe) = (Model.new(code), random_stripe(code, seed))
  all = (1 << code.width()) - 1
  var rng = random.new(seed)
  for _ in 0..20 {
    lost = rng.below(all + 1)
    wanted = lost & rng.below(all + 1)
    rebuilt = code.rebuild(without(stripe, positions(lost)), positions(wanted))
    expect (rebuilt is not none) == model.determines(all ^ lost, wanted)
    if rebuilt is some(blocks) { expect blocks == positions(wanted).map(i => stripe[i]) }
  }
}

test "the default code survives any three losses" {
  code = Code {}
  stripe = random_stripe(code, 2)
  for set in 0..1 << code.width() {
    if set.count_ones() != 3 { continue }
    lost = positions(set)
    expect code.rebuild(without(stripe, lost), lost) == lost.map(i => stripe[i])
  }
}

test "the widest codes survive one more loss than they have global parities" {
  code = each(Code.of(1, 253, 1), Code.of(20, 11, 15), Code.of(1, 200, 54)) else panic("it fits")
  stripe = random_stripe(code, 3)
  var rng = random.new(4)
  lost = rng.sample(List<Size>.filled_by(code.width(), i => i), code.global_parities + 1)
  expect code.rebuild(without(stripe, lost), lost) == lost.map(i => stripe[i])
}
