// Gaussian elimination on a stripe's parity equations.
//
// An equation has a coefficient for each block of the stripe, and says that the blocks, multiplied
// by those, add up to zero. Solving one for a lost block makes it that block's *recipe*. The others
// are *spares*, and each can be spent to rewrite the recipes so that they don't use some block.

import ./field

pub type Equations {
  width: Size,
  cells: List<u8>,  // The recipes and then the spares, one row after another.
  recipes: Size,
  rows: Size,
} where recipes <= rows

// Every equation starts as a spare. Earlier ones are preferred, so the shortest should come first.
pub fn Equations.new(width: Size, rows: [List<u8>]) -> Equations {
  Equations { width, cells: rows.flatten(), recipes: 0, rows: rows.size }
}

// Adds a recipe for a block. Returns false if even all the unsolved blocks wouldn't determine it.
pub fn Equations.solve_for(edit self, block: Size) -> Bool {
  row = @spare_using(block) else return false
  @isolate(block, row)
  @swap_rows(row, @recipes)
  @recipes += 1
  true
}

// Rewrites the recipes so that none uses a block, now or after any later rewriting. Returns false,
// and changes nothing, if they can't do without it.
pub fn Equations.avoid(edit self, block: Size) -> Bool {
  row = @spare_using(block) else return not @is_used(block)
  @isolate(block, row)
  @rows -= 1
  @cells.copy_items(@rows * @width, row * @width, @width)
  @cells.truncate(@rows * @width)
  true
}

// Says whether any recipe uses a block.
pub fn Equations.is_used(self, block: Size) -> Bool {
  for row in 0..@recipes {
    if @cell(row, block) != 0 { return true }
  }

  false
}

pub fn Equations.used_blocks(self) -> List<Size> {
  List<Size>.filled_by(@width, block => block).filter(block => @is_used(block))
}

pub fn Equations.has_spare_for(self, block: Size) -> Bool { @spare_using(block) is not none }

// The number of coefficients, which is about the work that it takes to avoid a block.
pub fn Equations.size(self) -> Size { @cells.size }

// The recipe from call number `index` of `solve_for`. Its own block's coefficient is 1, so that
// block is the sum of the other terms.
pub fn Equations.recipe(self, index: Size) -> [u8] {
  require index < @recipes

  @row(index)
}

fn Equations.spare_using(self, block: Size) -> Size? {
  for row in @recipes..@rows {
    if @cell(row, block) != 0 { return row }
  }

  none
}

// Leaves `pivot` as the only row that uses the block, with a coefficient of 1.
fn Equations.isolate(edit self, block: Size, pivot: Size) {
  var scaled = List.filled(@width, u8(0))
  field.add_multiple(edit scaled, field.inverse(@cell(pivot, block)), @row(pivot))
  for row in 0..@rows {
    factor = @cell(row, block)
    edit cells = @cells[row * @width..(row + 1) * @width]
    if row == pivot {
      cells.copy_from(scaled)
    } else {
      field.add_multiple(edit cells, factor, scaled)
    }
  }
}

fn Equations.swap_rows(edit self, a: Size, b: Size) {
  for block in 0..@width { @cells.swap(a * @width + block, b * @width + block) }
}

fn Equations.row(self, row: Size) -> [u8] { @cells[row * @width..(row + 1) * @width] }

fn Equations.cell(self, row: Size, block: Size) -> u8 { @cells[row * @width + block] }
