// Arithmetic in GF(256), on single bytes and on whole blocks. Adding and subtracting are both XOR.

import ./vectors { Vector, load, store, vector_size }

// The field's polynomial is x^8 + x^4 + x^3 + x^2 + 1. Stored parities depend on it.
const reduction: u8 = 0x1d

// Multiplies by shifting and adding. It's only used to build the tables, and in their claims.
fn product(a: u8, b: u8) -> u8 {
  var sum: u8 = 0, shifted = a
  for bit in 0..8 {
    if ((b >> bit) & 1) == 1 { sum ^= shifted }
    shifted = (shifted <<% 1) ^ (if shifted >= 0x80 { reduction } else { 0 })
  }

  sum
}

// A factor's products with each low half of a byte, and with each high half. Sixteen entries fit
// in a vector register, where one shuffle looks up a whole row of bytes.
type Multiples { low: [u8; 16], high: [u8; 16] }

const multiples: [Multiples; 256] = all_multiples()
const inverses: [u8; 256] = all_inverses()

fn all_multiples() -> [Multiples; 256] {
  var all = [Multiples { low: [0; 16], high: [0; 16] }; 256]
  for factor in 0..256 {
    for half in 0..16 {
      all[factor].low[half] = product(u8(factor), u8(half))
      all[factor].high[half] = product(u8(factor), u8(half * 16))
    }
  }

  all
}

// 2 generates the field, so walking its powers up and down together pairs each with its inverse.
fn all_inverses() -> [u8; 256] {
  half = (reduction >> 1) | 0x80
  var all = [u8(0); 256], up: u8 = 1, down: u8 = 1
  for _ in 0..255 {
    all[up] = down
    (up, down) = (product(up, 2), product(down, half))
  }

  all
}

pub fn times(a: u8, b: u8) -> u8 {
  claim result == product(a, b) by { tables_match(a) }

  multiples[a].low[b & 15] ^ multiples[a].high[b >> 4]
}

pub fn inverse(a: u8) -> u8 {
  require a != 0
  claim product(a, result) == 1 by bits

  inverses[a]
}

pub inline fn multiple(factor: u8, source: Vector) -> Vector {
  plus_multiple([0; vector_size], factor, source)
}

pub inline fn plus_multiple(sum: Vector, factor: u8, source: Vector) -> Vector {
  claim every k in 0..vector_size { result[k] == (sum[k] ^ product(factor, source[k])) }

  proof tables_match(factor)
  var low = [u8(0); 16], high = [u8(0); 16], result = [u8(0); vector_size]
  for k in 0..16 {
    (low[k], high[k]) = (multiples[factor].low[k], multiples[factor].high[k])
  }

  for k in 0..vector_size {
    result[k] = sum[k] ^ low[source[k] & 15] ^ high[source[k] >> 4]
  }

  result
}

// Adds `factor` times `source` to `sum`, byte by byte. Nearly all of the coding time is spent here.
pub simd fn add_multiple(edit sum: [u8], factor: u8, source: [u8]) {
  require source.size == sum.size
  claim is_added(sum, old sum, factor, source, sum.size)
  claim never panics

  proof tables_match(factor)
  prove every b: u8 { product(0, b) == 0 and product(1, b) == b }
  if factor == 0 { return }
  whole = sum.size / vector_size * vector_size
  if factor == 1 {
    for at in 0..whole by vector_size {
      invariant is_added(sum, old sum, factor, source, at)

      var vector = load(sum, at)
      more = load(source, at)
      for k in 0..vector_size { vector[k] ^= more[k] }
      store(edit sum, at, vector)
      prove at + vector_size <= whole
      prove is_added(sum, old sum, factor, source, at + vector_size)
    }

    for i in whole..sum.size {
      invariant is_added(sum, old sum, factor, source, i)

      sum[i] ^= source[i]
    }

    return
  }

  for at in 0..whole by vector_size {
    invariant is_added(sum, old sum, factor, source, at)

    store(edit sum, at, plus_multiple(load(sum, at), factor, load(source, at)))
    prove at + vector_size <= whole
    prove is_added(sum, old sum, factor, source, at + vector_size)
  }

  var low = [u8(0); 16], high = [u8(0); 16]
  for k in 0..16 {
    (low[k], high[k]) = (multiples[factor].low[k], multiples[factor].high[k])
  }

  for i in whole..sum.size {
    invariant is_added(sum, old sum, factor, source, i)

    sum[i] ^= low[source[i] & 15] ^ high[source[i] >> 4]
  }
}

// The first `done` bytes have had their multiple added, and the rest are as they were.
spec fn is_added(sum: [u8], before: [u8], factor: u8, source: [u8], done: Int) -> Bool {
  opaque

  sum.size == before.size and sum.size == source.size and every i in 0..sum.size {
    sum[i] == if i < done { before[i] ^ product(factor, source[i]) } else { before[i] }
  }
}

// Parities can be solved for the data only because these laws hold.
pub proof fn product_obeys_the_laws(a: u8, b: u8, c: u8) {
  claim product(a, 1) == a by bits
  claim product(a, product(b, c)) == product(product(a, b), c) by bits
  claim product(a, b) == product(b, a) by bits
  claim product(a, b ^ c) == (product(a, b) ^ product(a, c)) by bits
  claim if a != 0 and b != 0 { product(a, b) != 0 } by bits
}

// The tables that the build worked out give the right product of any two bytes.
proof fn tables_match(factor: u8) {
  spec row = multiples[factor]

  claim every b: u8 { (row.low[b & 15] ^ row.high[b >> 4]) == product(factor, b) }

  prove every half in 0..16 { multiples[factor].low[half] == product(factor, u8(half)) } by bits
  prove every half in 0..16 {
    multiples[factor].high[half] == product(factor, u8(half * 16))
  } by bits

  prove every b: u8 { (row.low[b & 15] ^ row.high[b >> 4]) == product(factor, b) } by {
    halves_add_up(factor, b)
  }
}

proof fn halves_add_up(a: u8, b: u8) {
  claim (product(a, b & 15) ^ product(a, u8((b >> 4) * 16))) == product(a, b) by bits
}
