// Arithmetic in GF(256), on single bytes and on whole blocks. Adding and subtracting are both XOR.

import ./vectors { Vector, load, store, vector_size }

// The field's polynomial is x^8 + x^4 + x^3 + x^2 + 1. Stored parities depend on it.
const reduction: u8 = 0x1d

// Multiplies by shifting and adding. It's only used to build the tables, and in their claims.
fn product(a: u8, b: u8) -> u8 {
  var sum: u8 = 0, shifted = a
  for bit in 0..8 {
    if ((b >> bit) & 1) == 1 { sum ^= shifted }
    shifted = (shifted <<% 1) ^ (if shifted >= 0x80 { reduction } else { 0 })
  }

  sum
}

// A factor's products with each low half of a byte, and with each high half. Sixteen entries fit
// in a vector register, where one shuffle looks up a whole row of bytes.
type Multiples { low: [u8; 16], high: [u8; 16] }

const multiples: [Multiples; 256] = all_multiples()
const inverses: [u8; 256] = all_inverses()

fn all_multiples() -> [Multiples; 256] {
  var all = [Multiples { low: [0; 16], high: [0; 16] }; 256]
  for factor in 0..256 {
    for half in 0..16 {
      all[factor].low[half] = product(u8(factor), u8(half))
      all[factor].high[half] = product(u8(factor), u8(half * 16))
    }
  }

  all
}

// 2 generates the field, so walking its powers up and down together pairs each with its inverse.
fn all_inverses() -> [u8; 256] {
  half = (reduction >> 1) | 0x80
  var all = [u8(0); 256], up: u8 = 1, down: u8 = 1
  for _ in 0..255 {
    all[up] = down
    (up, down) = (product(up, 2), product(down, half))
  }

  all
}

pub fn times(a: u8, b: u8) -> u8 { multiples[a].low[b & 15] ^ multiples[a].high[b >> 4] }

pub fn inverse(a: u8) -> u8 {
  require a != 0

  inverses[a]
}

pub inline fn multiple(factor: u8, source: Vector) -> Vector {
  plus_multiple([0; vector_size], factor, source)
}

pub inline fn plus_multiple(sum: Vector, factor: u8, source: Vector) -> Vector {
  var low = [u8(0); 16], high = [u8(0); 16], result = [u8(0); vector_size]
  for k in 0..16 {
    (low[k], high[k]) = (multiples[factor].low[k], multiples[factor].high[k])
  }

  for k in 0..vector_size {
    result[k] = sum[k] ^ low[source[k] & 15] ^ high[source[k] >> 4]
  }

  result
}

// Adds `factor` times `source` to `sum`, byte by byte. Nearly all of the coding time is spent here.
pub simd fn add_multiple(edit sum: [u8], factor: u8, source: [u8]) {
  require source.size == sum.size
  tested claim same as plain_add_multiple

  if factor == 0 { return }
  whole = sum.size / vector_size * vector_size
  if factor == 1 {
    for at in 0..whole by vector_size {
      var vector = load(sum, at)
      more = load(source, at)
      for k in 0..vector_size { vector[k] ^= more[k] }
      store(edit sum, at, vector)
    }

    for i in whole..sum.size { sum[i] ^= source[i] }
    return
  }

  for at in 0..whole by vector_size {
    store(edit sum, at, plus_multiple(load(sum, at), factor, load(source, at)))
  }

  var low = [u8(0); 16], high = [u8(0); 16]
  for k in 0..16 {
    (low[k], high[k]) = (multiples[factor].low[k], multiples[factor].high[k])
  }

  for i in whole..sum.size { sum[i] ^= low[source[i] & 15] ^ high[source[i] >> 4] }
}

fn plain_add_multiple(edit sum: [u8], factor: u8, source: [u8]) {
  require source.size == sum.size

  for i in 0..sum.size { sum[i] ^= product(factor, source[i]) }
}

// Parities can be solved for the data only because these laws hold.
pub proof fn product_obeys_the_laws(a: u8, b: u8, c: u8) {
  claim product(a, 1) == a by bits
  claim product(a, b) == product(b, a) by bits
  claim product(a, b ^ c) == (product(a, b) ^ product(a, c)) by bits
  claim if a != 0 and b != 0 { product(a, b) != 0 } by bits
}
