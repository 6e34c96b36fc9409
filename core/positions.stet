// A set of positions in a stripe, with a bit for each.

import bytes { Bytes }
import masks

pub type Positions { words: [u64; 4] = [0; 4] }
pub Positions is Bytes

pub fn Positions.empty() -> Positions { Positions {} }

pub fn Positions.of(positions: [Size]) -> Positions {
  var set = Positions {}
  for position in positions { set.add(position) }
  set
}

// Every position of a stripe that's this wide.
pub fn Positions.below(width: Size) -> Positions {
  var set = Positions {}
  for position in 0..width { set.add(position) }
  set
}

pub inline fn Positions.has(self, position: Size) -> Bool {
  ((@words[position / 64] >> (position % 64)) & 1) == 1
}

pub inline fn Positions.add(edit self, position: Size) {
  @words[position / 64] |= u64(1) << (position % 64)
}

pub inline fn Positions.remove(edit self, position: Size) {
  @words[position / 64] &= ~(u64(1) << (position % 64))
}

// Replaces the 64 positions that start at `64 * index`.
pub inline fn Positions.set_word(edit self, index: Size, word: u64) { @words[index] = word }

pub inline fn Positions.is_empty(self) -> Bool {
  (@words[0] | @words[1] | @words[2] | @words[3]) == 0
}

pub fn Positions.size(self) -> Size { @words.sum(word => word.count_ones()) }

pub inline fn Positions.union(self, other: Positions) -> Positions {
  var both = self
  for index in 0..4 { both.words[index] |= other.words[index] }
  both
}

pub fn Positions.intersection(self, other: Positions) -> Positions { @without(@without(other)) }

pub inline fn Positions.without(self, other: Positions) -> Positions {
  var rest = self
  for index in 0..4 { rest.words[index] &= ~other.words[index] }
  rest
}

// Adds up the numbers at these positions of a list.
pub inline fn Positions.total(self, numbers: [Int]) -> Int {
  var sum = 0
  for index in 0..4 {
    var word = @words[index]
    while word != 0 {
      decreases word

      sum += numbers[64 * index + masks.first_set_bit(word)]
      word &= word - 1
    }
  }

  sum
}

// In ascending order.
pub fn Positions.list(self) -> List<Size> {
  var found = List<Size>()
  for index, word in @words {
    for bit in 0..word.bit_width() {
      if ((word >> bit) & 1) == 1 { found.push(64 * index + bit) }
    }
  }

  found
}

pub inline fn Positions.ascending(self) -> Ascending { Ascending { words: @words } }

pub type Ascending { words: [u64; 4] }

pub Ascending is Iterator {
  inline fn next(edit self) -> Size? {
    for index in 0..4 {
      word = @words[index]
      if word == 0 { continue }
      @words[index] = masks.clear_first_set_bit(word)
      return 64 * index + masks.first_set_bit(word)
    }

    none
  }
}
