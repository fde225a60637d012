// How steep the ground is. A slope is the number of grains by which the ground falls over the width
// of one cell.
import ./grid { Cell, Offset, beside, cell_count, column_of, columns, row_of, rows }

// Resting sand gives way when its slope passes the starting angle, which is 36.5 degrees.
pub const starting = 740

// Once it's moving, sand keeps going down to the stopping angle, which is 26.6 degrees. Avalanches
// happen between the two, where a slope holds only for as long as nothing disturbs it.
pub const stopping = 500

// Sand treats all cliffs alike, so a fall is never counted as more than this.
const cliff = 2000

type Fall = Int where 0 <= it <= cliff

// The range has room for any bed with any depth of sand on it.
pub type Height = Int where -10_000_000_000 <= it <= 10_000_000_000
pub type Heights = List<Height> where it.size == cell_count

// Whether a cell's sand would give way with nothing to strike it.
pub fn is_past_starting_angle(heights: Heights, cell: Cell) -> Bool {
  // However the slope is measured, some of the ground at this cell really is that steep.
  claim if result { has_facet_past_740(heights, cell) }
  claim if is_undermined(heights, cell) and has_facet_past_740(heights, cell) { result }

  is_undermined(heights, cell)
    and (has_steep_facet(heights, cell, -1, -1)
      or has_steep_facet(heights, cell, 1, -1)
      or has_steep_facet(heights, cell, -1, 1)
      or has_steep_facet(heights, cell, 1, 1))
}

// Whether a cell's sand has so little to lean on that any rolling grain would bring it down. On a
// ridge or at the corner of a scar, that comes before the ground is as steep as the starting angle.
pub fn is_undermined(heights: Heights, cell: Cell) -> Bool {
  // On any ground, it agrees with the exact slope. Rounding is worth under a grain either way.
  claim if result { passes_740(heights, cell, slack: 2) }
  claim if passes_740(heights, cell, slack: -2) { result }

  // Gentle ground never gives way: some neighbor has to be lower by more than the stopping angle.
  claim if result {
    any other in 0..cell_count {
      grid.are_touching(cell, other) and heights[cell] - heights[other] > stopping
    }
  }

  squared(heights, cell) > starting * starting
}

pub fn steepness(heights: Heights, cell: Cell) -> Int {
  claim if result < starting { not is_past_starting_angle(heights, cell) }
  claim if result > stopping {
    any other in 0..cell_count { heights[cell] - heights[other] > stopping / 2 }
  }

  squared(heights, cell).isqrt()
}

// Only the ground that falls away from a cell counts, since a wall beside it holds its sand up.
// This runs for every cell at every step, so it finds the neighbors by itself, and just once.
fn squared(heights: Heights, cell: Cell) -> Int {
  claim if result > 740 * 740 { passes_740(heights, cell, slack: 2) }
  claim if passes_740(heights, cell, slack: -2) { result > 740 * 740 }

  left = if column_of(cell) > 0 { 1 } else { 0 }
  right = if column_of(cell) < columns - 1 { 1 } else { 0 }
  above = if cell >= columns { cell - columns } else { cell }
  below = if cell < cell_count - columns { cell + columns } else { cell }

  // Sand leans on three cells of the next row. If it leaned on just one, each column would collapse
  // by itself, and the head of a slide would look like a comb.
  upper = (heights[above - left] + heights[above] + heights[above + right]) / 3
  lower = (heights[below - left] + heights[below] + heights[below + right]) / 3
  down = fall(heights[cell], upper, lower)
  across = fall(heights[cell], heights[cell - left], heights[cell + right])

  // The part along the row is exact, and the other is out only by the rounding of its mean.
  spec (to_side, to_row) = (drop_to_side(heights, cell), thirds_to_row(heights, cell))
  prove across == min(to_side, cliff)
  prove min(to_row - 2, 3 * cliff) <= 3 * down <= to_row + 2
  across * across + down * down
}

// Looks at the three triangles that a cell makes with its neighbors toward one corner.
fn has_steep_facet(heights: Heights, cell: Cell, across: Offset, down: Offset) -> Bool {
  claim result == is_quarter_past_740(heights, cell, across, down)

  here = heights[cell]
  side = min(heights[beside(cell, across, 0)], here)
  row = min(heights[beside(cell, 0, down)], here)
  corner = heights[beside(cell, across, down)]
  is_steep(here - side, here - row)
    or is_steep(here - side, side - corner)
    or is_steep(row - corner, here - row)
}

fn is_steep(across: Int, down: Int) -> Bool {
  claim result == is_gradient_past_740(max(across, 0), max(down, 0))

  (x, y) = (across.clamp(0, cliff), down.clamp(0, cliff))
  x * x + y * y > starting * starting
}

fn fall(from: Height, one_side: Height, other_side: Height) -> Fall {
  (from - min(one_side, other_side)).clamp(0, cliff)
}

// ## What the measure has to mean
// None of this shares a number or a sum with the code above, so that a slip there can't hide here.

// Whether the slope is more than 740 grains a cell. It has a part along the row and a part along
// the column, and `slack` adds so many thirds of a grain to the second.
pub spec fn passes_740(heights: Heights, cell: Cell, slack: Int) -> Bool {
  (across, down) = (3 * drop_to_side(heights, cell), max(thirds_to_row(heights, cell) + slack, 0))
  across * across + down * down > (3 * 740) * (3 * 740)
}

// The drop to the lower of the cells on either side.
pub spec fn drop_to_side(heights: Heights, cell: Cell) -> Int {
  max(max(drop(heights, cell, -1, 0), drop(heights, cell, 1, 0)), 0)
}

// The mean drop to the three cells above or the three below, whichever are lower, in thirds.
pub spec fn thirds_to_row(heights: Heights, cell: Cell) -> Int {
  up = drop(heights, cell, -1, -1) + drop(heights, cell, 0, -1) + drop(heights, cell, 1, -1)
  down = drop(heights, cell, -1, 1) + drop(heights, cell, 0, 1) + drop(heights, cell, 1, 1)
  max(max(up, down), 0)
}

// A facet is the flat triangle between a cell and two neighbors that touch each other. Only its
// fall counts, and not its rise.
pub spec fn has_facet_past_740(heights: Heights, cell: Cell) -> Bool {
  is_quarter_past_740(heights, cell, -1, -1)
    or is_quarter_past_740(heights, cell, 1, -1)
    or is_quarter_past_740(heights, cell, -1, 1)
    or is_quarter_past_740(heights, cell, 1, 1)
}

spec fn is_quarter_past_740(heights: Heights, cell: Cell, across: Offset, down: Offset) -> Bool {
  side = max(drop(heights, cell, across, 0), 0)
  row = max(drop(heights, cell, 0, down), 0)
  corner = drop(heights, cell, across, down)
  is_gradient_past_740(side, row)
    or is_gradient_past_740(side, max(corner - side, 0))
    or is_gradient_past_740(max(corner - row, 0), row)
}

spec fn is_gradient_past_740(across: Int, down: Int) -> Bool {
  across * across + down * down > 740 * 740
}

pub spec fn drop(heights: Heights, cell: Cell, across: Offset, down: Offset) -> Int {
  heights[cell] - heights[beside(cell, across, down)]
}

// Where the ground is a plane, whichever way it faces, it's the plane's own gradient that counts.
pub proof fn planes_give_way_past_740(heights: Heights, cell: Cell, across: Int, down: Int) {
  require 0 < column_of(cell) < columns - 1 and 0 < row_of(cell) < rows - 1
  require every x in -1..2 {
    every y in -1..2 {
      heights[cell + y * columns + x] == heights[cell] - x * across - y * down
    }
  }

  claim is_past_starting_angle(heights, cell) == (across * across + down * down > 740 * 740)
}
