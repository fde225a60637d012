// How steep the ground is. A slope is the number of grains by which the ground falls over the width
// of one cell.
import ./grid { Cell, cell_count, column_of, columns }

// Resting sand gives way when its slope passes the starting angle, which is 36.5 degrees.
pub const starting = 740

// Once it's moving, sand keeps going down to the stopping angle, which is 26.6 degrees. Avalanches
// happen between the two, where a slope holds only for as long as nothing disturbs it.
pub const stopping = 500

// Sand treats all cliffs alike, so a fall is never counted as more than this.
const cliff = 2000

type Fall = Int where 0 <= it <= cliff

// The range has room for any bed with any depth of sand on it.
pub type Height = Int where -10_000_000_000 <= it <= 10_000_000_000
pub type Heights = List<Height> where it.size == cell_count

pub fn is_past_starting_angle(heights: Heights, cell: Cell) -> Bool {
  // Gentle ground never gives way: some neighbor has to be lower by more than the stopping angle.
  claim if result {
    any other in 0..cell_count {
      grid.are_touching(cell, other) and heights[cell] - heights[other] > stopping
    }
  }

  squared(heights, cell) > starting * starting
}

pub fn steepness(heights: Heights, cell: Cell) -> Int { squared(heights, cell).isqrt() }

// Only the ground that falls away from a cell counts, since a wall beside it holds its sand up.
// This runs for every cell at every step, so it finds the neighbors by itself, and just once.
fn squared(heights: Heights, cell: Cell) -> Int {
  left = if column_of(cell) > 0 { 1 } else { 0 }
  right = if column_of(cell) < columns - 1 { 1 } else { 0 }
  above = if cell >= columns { cell - columns } else { cell }
  below = if cell < cell_count - columns { cell + columns } else { cell }

  // Sand leans on three cells of the next row. If it leaned on just one, each column would collapse
  // by itself, and the head of a slide would look like a comb.
  upper = (heights[above - left] + heights[above] + heights[above + right]) / 3
  lower = (heights[below - left] + heights[below] + heights[below + right]) / 3
  down = fall(heights[cell], upper, lower)
  across = fall(heights[cell], heights[cell - left], heights[cell + right])
  across * across + down * down
}

fn fall(from: Height, one_side: Height, other_side: Height) -> Fall {
  (from - min(one_side, other_side)).clamp(0, cliff)
}
