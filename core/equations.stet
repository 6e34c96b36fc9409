// Gaussian elimination on a stripe's parity equations.
//
// An equation has a coefficient for each block of the stripe, and says that the blocks, multiplied
// by those, add up to zero. Solving one for a lost block makes it that block's *recipe*. The others
// are *spares*, and each can be spent to rewrite the recipes so that they don't use some block.

import masks
import ./field
import ./positions { Positions }
import ./vectors { Vector, vector_size }

pub type Equations {
  width: Size,
  // The recipes and then the spares, cut into bands of 64 columns. Each band has `room` vectors,
  // one for each row that there was at first.
  cells: List<Vector>,
  room: Size,
  recipes: Size = 0,
  rows: Size,
  pub readonly used: Positions = Positions.empty(),    // The blocks that some recipe uses.
  pub readonly spared: Positions = Positions.empty(),  // Those that some spare uses.
} where recipes <= rows

// Every equation starts as a spare. Earlier ones are preferred, so the shortest should come first.
pub fn Equations.new(width: Size, coefficients: [u8]) -> Equations {
  rows = coefficients.size / width
  cells = List.filled(width.ceil_div(vector_size) * rows, [u8(0); vector_size])
  var equations = Equations { width, cells, room: rows, rows }
  for row in 0..rows {
    for band in 0..equations.bands() {
      part = coefficients.chunk(row, width).chunk_up_to(band, vector_size)
      equations.cells[band * rows + row][..part.size].copy_from(part)
    }
  }

  equations.summarize()
  equations
}

// Adds a recipe for a block. Returns false if even all the unsolved blocks wouldn't determine it.
pub simd fn Equations.solve_for(edit self, block: Size) -> Bool {
  if not @spared.has(block) { return false }
  pivot = @spare_using(block)
  scale = field.inverse(@cell(pivot, block))
  factors = List.filled_by(@rows, row => @cell(row, block))
  for band in 0..@bands() {
    edit cells = @cells.chunk(band, @room)
    scaled = field.multiple(scale, cells[pivot])
    for row, factor in factors { cells[row] = field.plus_multiple(cells[row], factor, scaled) }
    cells[pivot] = cells[@recipes]
    cells[@recipes] = scaled
  }

  @recipes += 1
  @summarize()
  true
}

// Rewrites the recipes so that none uses a block, now or after any later rewriting. Returns false,
// and changes nothing, if they can't do without it.
pub simd fn Equations.avoid(edit self, block: Size) -> Bool {
  if not @spared.has(block) { return not @used.has(block) }
  before = copy self
  before.avoid_into(block, edit self)
  true
}

// Avoids a block that some spare uses, and leaves the result in `out`, which has to have come from
// the same call of `new` and the same calls of `solve_for`. The planner's search spends its time
// here.
pub inline fn Equations.avoid_into(self, block: Size, edit out: Equations) {
  pivot = @spare_using(block)
  scale = field.inverse(@cell(pivot, block))
  (column, lane) = (@cells.chunk(block / vector_size, @room), block % vector_size)
  out.rows = @rows - 1
  for band in 0..@bands() {
    cells = @cells.chunk(band, @room)
    edit rewritten = out.cells.chunk(band, @room)
    scaled = field.multiple(scale, cells[pivot])
    var used = [u8(0); vector_size], spared = [u8(0); vector_size]
    for row in 0..@recipes {
      sum = field.plus_multiple(cells[row], column[row][lane], scaled)
      rewritten[row] = sum
      for k in 0..vector_size { used[k] |= sum[k] }
    }

    for row in @recipes..@rows - 1 {
      from = if row == pivot { @rows - 1 } else { row }
      sum = field.plus_multiple(cells[from], column[from][lane], scaled)
      rewritten[row] = sum
      for k in 0..vector_size { spared[k] |= sum[k] }
    }

    out.used.set_word(band, masks.bitmask_x64(k => used[k] != 0))
    out.spared.set_word(band, masks.bitmask_x64(k => spared[k] != 0))
  }
}

// What `used` would be if the only spare were spent on a block, which it has to use.
pub inline fn Equations.used_without(self, block: Size) -> Positions {
  scale = field.inverse(@cell(@recipes, block))
  (column, lane) = (@cells.chunk(block / vector_size, @room), block % vector_size)
  var found = Positions.empty()
  for band in 0..4 {
    if band >= @bands() { break }
    cells = @cells.chunk(band, @room)
    scaled = field.multiple(scale, cells[@recipes])
    var used = [u8(0); vector_size]
    for row in 0..@recipes {
      sum = field.plus_multiple(cells[row], column[row][lane], scaled)
      for k in 0..vector_size { used[k] |= sum[k] }
    }

    found.set_word(band, masks.bitmask_x64(k => used[k] != 0))
  }

  found
}

// How many more blocks can be avoided, at most.
pub fn Equations.spares(self) -> Size { @rows - @recipes }

// The number of coefficients, which is how the planner counts the work of avoiding a block.
pub fn Equations.size(self) -> Size { @rows * @width }

// A block's coefficient in the recipe from call number `index` of `solve_for`. That of the recipe's
// own block is 1, so that block is the sum of the other terms.
pub fn Equations.factor(self, index: Size, block: Size) -> u8 {
  require index < @recipes

  @cell(index, block)
}

inline fn Equations.spare_using(self, block: Size) -> Size {
  for row in @recipes..@rows {
    if @cell(row, block) != 0 { return row }
  }

  panic("some spare uses each block in `spared`")
}

simd fn Equations.summarize(edit self) {
  for band in 0..@bands() {
    cells = @cells.chunk(band, @room)
    @used.set_word(band, nonzero_columns(cells[..@recipes]))
    @spared.set_word(band, nonzero_columns(cells[@recipes..@rows]))
  }
}

inline fn nonzero_columns(rows: [Vector]) -> u64 {
  var any = [u8(0); vector_size]
  for row in rows {
    for k in 0..vector_size { any[k] |= row[k] }
  }

  masks.bitmask_x64(k => any[k] != 0)
}

inline fn Equations.bands(self) -> Size { (@width + vector_size - 1) / vector_size }

inline fn Equations.cell(self, row: Size, block: Size) -> u8 {
  @cells[block / vector_size * @room + row][block % vector_size]
}
