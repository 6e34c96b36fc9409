// GF(256), a byte at a time.

import ../../model { times }

pub fn inverse(a: u8) -> u8 { inverses[a] }

const inverses: List<u8> = List.filled_by(256, a => {
  List.filled_by(256, b => u8(b)).first_where(b => times(u8(a), b) == 1) else 0
})

pub fn add_multiple(edit sum: [u8], factor: u8, source: [u8]) {
  if factor == 0 { return }
  for i in 0..sum.size { sum[i] ^= times(factor, source[i]) }
}
