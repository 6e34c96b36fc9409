// Helpers that the tests share.

import ./code { Code }

type Few = Int where 1 <= it <= 3

// A shape that's small enough to try every set of its blocks.
pub data SmallCode { groups: Few, group_size: Few, global_parities: Few }

pub fn SmallCode.code(self) -> Code {
  Code { groups: @groups, group_size: @group_size, global_parities: @global_parities }
}

// Says which blocks determine which, by plain linear algebra. It learns the code by watching it
// encode, and shares no arithmetic with it. Bit n of a set stands for the block at position n.
pub type Model { mixes: List<List<u8>> }

// Block i of the data is 1 in byte i and 0 elsewhere, so each block of the stripe shows its mix.
pub fn Model.new(code: Code) -> Model {
  size = code.data_blocks()
  Model {
    mixes: code.encode(List.filled_by(size * size, i => u8(Int(i / size == i % size))), size),
  }
}

pub fn Model.determines(self, known: Int, wanted: Int) -> Bool {
  @rank(known) == @rank(known | wanted)
}

fn Model.rank(self, set: Int) -> Int {
  var rows = positions(set).map(position => @mixes[position]), rank = 0
  while rows.pop() is some(pivot) {
    column = pivot.find_where(x => x != 0) else continue
    rank += 1
    for edit row in rows {
      factor = row[column]
      if factor == 0 { continue }
      for i in 0..row.size {
        row[i] = times(row[i], pivot[column]) ^ times(pivot[i], factor)
      }
    }
  }

  rank
}

pub fn positions(set: Int) -> List<Size> {
  var found = List<Size>()
  for position in 0..set.bit_width() {
    if ((set >> position) & 1) == 1 { found.push(position) }
  }

  found
}

const powers: List<u8> = powers_of_two()
const logs: List<Int> = List.filled_by(256, x => powers.find(u8(x)) else -1)

fn powers_of_two() -> List<u8> {
  var found = List<u8>(), power = 1
  for _ in 0..255 {
    found.push(u8(power))
    power = if power < 128 { power * 2 } else { (power * 2) ^ 0x11d }
  }

  found
}

pub fn times(a: u8, b: u8) -> u8 {
  if a == 0 or b == 0 { 0 } else { powers[(logs[a] + logs[b]) % 255] }
}
