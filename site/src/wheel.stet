// The folded spider, as the sand feels it: a small wheel that rolls downhill and strikes the grains
// under it. Speeds are in cells a step.
import shading { Vec2, vec2 }
import ./grid { Cell, are_touching, beside, cell_count, cell_width, columns, rows }
import ./sand { Sand }
import ./terrain { cell_under, center_of }

const gravity: F32 = 0.046
const drag: F32 = 0.036
const friction: F32 = 0.004

// A wheel that's slower than this falls over, once it has had time to get going.
const slowest: F32 = 0.04
const run_up_steps = 30
const most_steps = 900

// It loosens about this many grains from a cell for each cell's width that it travels.
const bite: F32 = 180

pub data Wheel { at: Vec2, velocity: Vec2 = Vec2.zero(), steps: Int = 0 }

pub fn Wheel.new(cell: Cell) -> Wheel {
  claim cell_under(result.at) == cell and result.velocity == Vec2.zero() and result.steps == 0

  Wheel { at: center_of(cell) }
}

// The wheel one step later, or none if it has stopped.
pub fn Wheel.rolled(self, sand: Sand) -> Wheel? {
  // It moves only by its own velocity, and stops within 15 seconds.
  claim if result is some(next) {
    identical(next.at, @at + next.velocity) and next.steps == @steps + 1 and next.steps <= 900
  }

  pushed = @velocity * (1 - drag) + downhill(sand, cell_under(@at)) * gravity
  velocity = pushed.normalize_or_zero() * max(pushed.length() - friction, 0)
  at = @at + velocity
  has_toppled = @steps >= run_up_steps and velocity.length() < slowest
  is_inside = 2 < at.x < columns - 2 and 2 < at.y < rows - 4
  if has_toppled or not is_inside or @steps >= most_steps { return none }
  Wheel { at, velocity, steps: @steps + 1 }
}

// It feels the ground just outside its own track, so old scars and heaps can turn it.
fn downhill(sand: Sand, cell: Cell) -> Vec2 {
  across = sand.height(beside(cell, -2, 0)) - sand.height(beside(cell, 2, 0))
  down = sand.height(beside(cell, 0, -2)) - sand.height(beside(cell, 0, 2))
  vec2(F32(across), F32(down)) / (4 * cell_width)
}

// How hard the wheel strikes the cell under its middle.
pub fn Wheel.force(self) -> u32 {
  u32((bite * max(@velocity.length(), 0.15)).to_int_clamped(0, 1000))
}

// Strikes a cell, and the eight around it more lightly.
pub fn strike(edit sand: Sand, middle: Cell, force: u32) {
  claim sand.total == old sand.total
  claim every cell in 0..cell_count { sand.resting[cell] <= (old sand.resting)[cell] }
  claim sand.rolling[middle] >= force or sand.resting[middle] == 0
  claim every cell in 0..cell_count {
    are_touching(cell, middle)
      or (sand.resting[cell] == (old sand.resting)[cell]
        and sand.rolling[cell] == (old sand.rolling)[cell])
  }

  for down in -1..2 {
    for across in -1..2 {
      sand.strike(beside(middle, across, down), force >> (across.abs() + down.abs()))
    }
  }
}

// Where a wheel would go from here if the sand held still, step by step.
pub fn path(sand: Sand, from: Cell) -> List<Vec2> {
  var wheel = Wheel(from), places: List<Vec2> = [wheel.at]
  while wheel.rolled(sand) is some(next) {
    places.push(next.at)
    wheel = next
  }

  places
}
