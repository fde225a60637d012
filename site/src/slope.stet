// How steep the ground is. A slope is the number of grains by which the ground falls over the width
// of one cell.
import ./grid { Cell, Offset, beside, cell_count }

// Resting sand gives way when its slope passes the starting angle, which is 36.5 degrees.
pub const starting = 740

// Once it's moving, sand keeps going down to the stopping angle, which is 26.6 degrees. Avalanches
// happen between the two, where a slope holds only for as long as nothing disturbs it.
pub const stopping = 500

// Sand treats all cliffs alike, so a fall is never counted as more than this.
const cliff = 2000

type Fall = Int where 0 <= it <= cliff

// The range has room for any bed with any depth of sand on it.
pub type Height = Int where -10_000_000_000 <= it <= 10_000_000_000
pub type Heights = List<Height> where it.size == cell_count

pub fn is_past_starting_angle(heights: Heights, cell: Cell) -> Bool {
  squared(heights, cell) > starting * starting
}

pub fn steepness(heights: Heights, cell: Cell) -> Int { squared(heights, cell).isqrt() }

// Only the ground that falls away from a cell counts, since a wall beside it holds its sand up.
fn squared(heights: Heights, cell: Cell) -> Int {
  across = fall(heights[cell], heights[beside(cell, -1, 0)], heights[beside(cell, 1, 0)])
  down = fall(heights[cell], support(heights, cell, -1), support(heights, cell, 1))
  across * across + down * down
}

fn fall(from: Height, one_side: Height, other_side: Height) -> Fall {
  (from - min(one_side, other_side)).clamp(0, cliff)
}

// Sand leans on three cells of the next row. If it leaned on just one, each column would collapse
// by itself, and the head of a slide would look like a comb.
fn support(heights: Heights, cell: Cell, down: Offset) -> Height {
  left = heights[beside(cell, -1, down)]
  right = heights[beside(cell, 1, down)]
  (left + heights[beside(cell, 0, down)] + right) / 3
}
