// Encodes and rebuilds one stripe.

import mooring { Code }
import ./equations { Equations }
import ./field

fn coefficient(code: Code, parity: Size, index: Size) -> u8 {
  require parity < code.global_parities, index < code.data_blocks()

  field.inverse(u8(parity) ^ u8(code.global_parities + index))
}

// Returns a whole stripe. If `data` doesn't fill it, the rest of its data is zeros.
pub fn encode(code: Code, data: [u8], block_size: Size) -> List<List<u8>> {
  require block_size > 0, data.size <= code.data_blocks() * block_size

  var stripe = List.filled_by(code.width(), _ => List.filled(block_size, u8(0)))
  for index, piece in data.chunks(block_size).list() {
    stripe[code.data_position(index)][..piece.size].copy_from(piece)
    for parity in 0..code.global_parities {
      edit sum = stripe[code.groups * (code.group_size + 1) + parity]
      field.add_multiple(edit sum[..piece.size], coefficient(code, parity, index), piece)
    }
  }

  for group in 0..=code.groups {
    members = code.members(group)
    parity = members[members.size - 1]
    for member in members[..members.size - 1] {
      stripe.edit_two(parity, member, (sum, block) => field.add_multiple(edit sum, 1, block))
    }
  }

  stripe
}

// Works out the blocks at the `wanted` positions from those that are there, and returns them in
// that order. Returns none if the blocks that are there don't determine them all. It takes the
// blocks on trust, so leave out any that may be damaged.
pub fn rebuild(code: Code, stripe: [List<u8>?], wanted: [Size]) -> List<List<u8>>? {
  require stripe.size == code.width()
  require wanted.all(position => position < stripe.size and stripe[position] is none)
  require Set.of(wanted).size == wanted.size

  solved = try solve(code, wanted, position => stripe[position] is not none)
  block_size = stripe.filter_map(block => block?.size).first() else 0
  List.filled_by(wanted.size, index => {
    var sum = List.filled(block_size, u8(0))
    for position, factor in solved.recipe(index) {
      if stripe[position] is some(block) { field.add_multiple(edit sum, factor, block) }
    }

    sum
  })
}

// Finds a recipe for each wanted block that only uses known ones, or returns none if there isn't
// one.
pub fn solve(code: Code, wanted: [Size], is_known: fn(Size) -> Bool) -> Equations? {
  var equations = equations(code)
  for position in wanted {
    if not equations.solve_for(position) { return none }
  }

  for position in 0..code.width() {
    if is_known(position) or wanted.has(position) { continue }
    if not equations.avoid(position) { return none }
  }

  equations
}

fn equations(code: Code) -> Equations {
  var rows = List.filled_by(code.groups + 1, group => {
    List.filled_by(code.width(), position => u8(Int(code.group_of(position) == group)))
  })

  for parity in 0..code.global_parities {
    var row = List.filled(code.width(), u8(0))
    row[code.groups * (code.group_size + 1) + parity] = 1
    for index in 0..code.data_blocks() {
      row[code.data_position(index)] = coefficient(code, parity, index)
    }

    rows.push(row)
  }

  Equations.new(code.width(), rows)
}
