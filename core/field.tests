import random

// Multiplies as polynomials, and then takes the remainder by long division.
fn schoolbook(a: Int, b: Int) -> Int {
  var wide = 0
  for bit in 0..8 {
    if ((b >> bit) & 1) == 1 { wide ^= a << bit }
  }

  for bit in reverse 0..7 {
    if ((wide >> (bit + 8)) & 1) == 1 { wide ^= 0x11d << bit }
  }

  wide
}

test "every product is the schoolbook one" {
  for a in 0..256 {
    for b in 0..256 { expect Int(times(u8(a), u8(b))) == schoolbook(a, b) }
  }
}

test "every byte but zero has an inverse" {
  for a in 1..256 { expect times(u8(a), inverse(u8(a))) == 1 }
}

test "a block is multiplied like its bytes, at every size around a vector's" {
  var rng = random.new(1)
  for factor in 0..256 {
    source = rng.bytes(factor + 1)
    before = rng.bytes(source.size)
    var sum = copy before
    add_multiple(edit sum, u8(factor), source)
    expect sum == List.filled_by(sum.size, i => before[i] ^ u8(schoolbook(factor, source[i])))
  }
}
