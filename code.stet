// The locally repairable code, on one stripe in memory.
//
// A stripe is a row of blocks of one size, laid out group by group. Each group ends with its own
// parity, the XOR of its other blocks. The global parities form the last group, so that they can be
// rebuilt locally too. With two groups of three, and two global parities:
//
//     position   0  1  2  3   4  5  6  7   8  9  10
//     block      d0 d1 d2 P   d3 d4 d5 P   G0 G1 P

pub module

import ./core/equations { Equations }
import ./core/field

// The field has 256 elements, and each block of a stripe may need its own.
pub const max_width = 256

pub type Count = Int where 1 <= it <= max_width

// The default keeps 12 blocks of data in 18, rebuilds one from at most 4, and survives any 3
// losses.
pub data Code { groups: Count = 3, group_size: Count = 4, global_parities: Count = 2 }
  where groups * (group_size + 1) + global_parities + 1 <= max_width

// Returns none if a count is below 1, or if a stripe would have more than `max_width` blocks.
pub fn Code.of(groups: Int, group_size: Int, global_parities: Int) -> Code? {
  (g, s, p) = (try Count.of(groups), try Count.of(group_size), try Count.of(global_parities))
  if g * (s + 1) + p + 1 > max_width { return none }
  Code { groups: g, group_size: s, global_parities: p }
}

// The number of blocks in a stripe, including its parities.
pub fn Code.width(self) -> Count { @first_global() + @global_parities + 1 }

pub fn Code.data_blocks(self) -> Count { @groups * @group_size }

fn Code.first_global(self) -> Count { @groups * (@group_size + 1) }

// Where a stripe keeps its block of data number `index`.
pub fn Code.data_position(self, index: Size) -> Size {
  require index < @data_blocks()

  index + index / @group_size
}

// Groups are numbered from 0, and that of the global parities is number `groups`.
pub fn Code.group_of(self, position: Size) -> Size {
  require position < @width()

  min(position / (@group_size + 1), @groups)
}

// The positions of a group's blocks. The last is its parity.
pub fn Code.members(self, group: Size) -> List<Size> {
  require group <= @groups

  size = if group == @groups { @global_parities } else { @group_size }
  List.filled_by(size + 1, i => group * (@group_size + 1) + i)
}

// What a block of data is multiplied by in a global parity. These form a Cauchy matrix, whose
// square parts stay invertible when it's given a row of ones. The groups' parities add up to that
// row, so any `global_parities + 1` losses can be solved for.
fn Code.coefficient(self, parity: Size, index: Size) -> u8 {
  require parity < @global_parities, index < @data_blocks()

  field.inverse(u8(parity) ^ u8(@global_parities + index))
}

// Returns a whole stripe. If `data` doesn't fill it, the rest of its data is zeros.
pub fn Code.encode(self, data: [u8], block_size: Size) -> List<List<u8>> {
  require block_size > 0, data.size <= @data_blocks() * block_size

  @encode_with(data, block_size, 0, (_, edit _block) => {})
}

// Encodes a stripe whose blocks each have room for `extra` more bytes. Each block is passed to
// `finish` with its position as soon as it's complete, while it's still in the cache.
internal fn Code.encode_with(
  self,
  data: [u8],
  block_size: Size,
  extra: Size,
  finish: fn(Size, edit List<u8>),
) -> List<List<u8>> {
  var stripe = List<List<u8>>()
  stripe.reserve_exact(@width())
  var globals = List.filled_by(@global_parities, _ => zeros(block_size, extra))
  for group in 0..=@groups {
    var parity = zeros(block_size, extra)
    for member in 0..(if group == @groups { @global_parities } else { @group_size }) {
      var block = if group == @groups {
        globals[member].take()
      } else {
        index = group * @group_size + member
        piece = data[min(index * block_size, data.size)..].first_items(block_size)
        padded = padded_copy(piece, block_size, extra)
        for row, edit sum in globals {
          field.add_multiple(edit sum, @coefficient(row, index), padded)
        }

        padded
      }

      field.add_multiple(edit parity, 1, block)
      finish(stripe.size, edit block)
      stripe.push(block)
    }

    finish(stripe.size, edit parity)
    stripe.push(parity)
  }

  stripe
}

// The room is exact, since a list that grew would take twice as much on a Herd.
fn padded_copy(piece: [u8], size: Size, extra: Size) -> List<u8> {
  var block = List<u8>()
  block.reserve_exact(size + extra)
  block.extend(piece)
  block.grow_to(size, 0)
  block
}

internal fn zeros(size: Size, extra: Size) -> List<u8> { padded_copy([], size, extra) }

// Works out the blocks at the `wanted` positions from those that are there, and returns them in
// that order. Returns none if the blocks that are there don't determine them all. It takes the
// blocks on trust, so leave out any that may be damaged.
pub fn Code.rebuild(self, stripe: [List<u8>?], wanted: [Size]) -> List<List<u8>>? {
  require stripe.size == @width()
  require wanted.all(position => position < stripe.size and stripe[position] is none)
  require Set.of(wanted).size == wanted.size

  solved = try @solve(wanted, position => stripe[position] is not none)
  block_size = stripe.filter_map(block => block?.size).first() else 0
  List.filled_by(wanted.size, index => {
    var sum = List.filled(block_size, u8(0))
    for position, slot in stripe {
      if slot is some(block) {
        field.add_multiple(edit sum, solved.factor(index, position), block)
      }
    }

    sum
  })
}

// Finds a recipe for each wanted block that only uses known ones, or returns none if there isn't
// one.
internal fn Code.solve(self, wanted: [Size], is_known: fn(Size) -> Bool) -> Equations? {
  var equations = @equations()
  for position in wanted {
    if not equations.solve_for(position) { return none }
  }

  for position in 0..@width() {
    if is_known(position) or wanted.has(position) { continue }
    if not equations.avoid(position) { return none }
  }

  equations
}

// One equation for each group, and then one for each global parity.
fn Code.equations(self) -> Equations {
  width = @width()
  var rows = List.filled((@groups + 1 + @global_parities) * width, u8(0))
  for position in 0..width { rows[@group_of(position) * width + position] = 1 }
  for parity in 0..@global_parities {
    edit row = rows.chunk(@groups + 1 + parity, width)
    row[@first_global() + parity] = 1
    for group in 0..@groups {
      for index in group * @group_size..(group + 1) * @group_size {
        row[index + group] = @coefficient(parity, index)
      }
    }
  }

  Equations.new(width, rows)
}
