// The loose sand that lies on the dune's hard bed. Each grain is either resting or rolling. Other
// modules can only change a Sand through these methods, so its rules hold whatever they do.
import ./flow { Layer }
import ./grid { Cell, are_touching, cell_count }
import ./slope { Height, Heights, is_past_starting_angle }

// The height of the hard ground in each cell.
pub type Bed = List<i32> where it.size == cell_count

// All of a dune's grains would fit in one cell's count, so no heap can overflow it.
pub const most_grains = Int(u32.max_value())

pub type Sand {
  pub readonly bed: Bed,
  pub readonly resting: Layer,
  pub readonly rolling: Layer,
  pub readonly total: Int,
}
  // Resting and rolling grains always add up to the same total, and the bed never moves.
  claim @resting.sum() + @rolling.sum() == @total
  claim @total <= most_grains
  claim every method { @total == old @total and @bed == old @bed }

pub fn Sand.new(take bed: Bed, take resting: Layer) -> Sand {
  proved require resting.sum() <= most_grains

  claim result.bed == bed and result.resting == resting
  claim every grains in result.rolling { grains == 0 }

  total = count(resting)
  Sand { bed, resting, rolling: List.filled(cell_count, u32(0)), total }
}

pub fn count(layer: Layer) -> Int {
  claim result == layer.sum()

  layer.sum(grains => Int(grains))
}

// The height of the top of the resting sand.
pub fn Sand.height(self, cell: Cell) -> Height { Int(@bed[cell]) + @resting[cell] }

pub fn Sand.heights(self) -> Heights {
  claim every cell in 0..cell_count { result[cell] == @bed[cell] + @resting[cell] }
  claim never panics

  List.filled_by(cell_count, cell => @height(cell))
}

pub fn Sand.is_bare(self, cell: Cell) -> Bool { @resting[cell] == 0 and @rolling[cell] == 0 }

pub spec fn Sand.is_at_rest(self) -> Bool {
  every cell in 0..cell_count {
    @rolling[cell] == 0 and (@resting[cell] == 0 or not is_past_starting_angle(@heights(), cell))
  }
}

// Whether a cell has grains that are rolling, or are about to give way.
pub spec fn Sand.is_stirring(self, cell: Cell) -> Bool {
  @rolling[cell] > 0 or (@resting[cell] > 0 and is_past_starting_angle(@heights(), cell))
}

// A blow from outside sets up to `force` of one cell's resting grains rolling.
pub fn Sand.strike(edit self, cell: Cell, force: u32) {
  claim never panics
  claim @resting[cell] == max((old @resting)[cell] - force, 0)
  claim @resting[cell] + @rolling[cell] == (old @resting)[cell] + (old @rolling)[cell]
  claim every other in 0..cell_count {
    other == cell
      or (@resting[other] == (old @resting)[other] and @rolling[other] == (old @rolling)[other])
  }

  grains = min(force, @resting[cell])
  @resting[cell] -= grains
  @rolling[cell] += grains
}

// Moves the sand on by one step, and returns false if it was all at rest already.
pub fn Sand.step(edit self) -> Bool {
  spec before = (old self).heights()

  // A resting grain starts moving only when rolling grains strike it, or when its slope has passed
  // the starting angle.
  claim every cell in 0..cell_count {
    if @resting[cell] < (old @resting)[cell] {
      (old @rolling)[cell] > 0 or is_past_starting_angle(before, cell)
    }
  }

  // The grains that strike a cell come from that cell or a neighbor, where they were rolling
  // already or have just given way.
  claim every cell in 0..cell_count {
    if @rolling[cell] > 0 {
      any from in 0..cell_count { are_touching(cell, from) and (old self).is_stirring(from) }
    }
  }

  // Grains come to rest only in the cell that they're rolling through.
  claim every cell in 0..cell_count {
    @resting[cell] <= (old @resting)[cell] + (old @rolling)[cell]
  }

  // Sand that is past the starting angle always gives way.
  claim every cell in 0..cell_count {
    if (old @resting)[cell] > 0 and is_past_starting_angle(before, cell) {
      @resting[cell] < (old @resting)[cell]
    }
  }

  claim never panics
  claim if not result { identical(self, old self) }
  claim result == not (old self).is_at_rest()

  // Every cell is judged by the same heights, so it doesn't matter which comes first.
  heights = @heights()
  var is_moving = false
  for cell in 0..cell_count {
    grains = loosened(heights, cell, @resting[cell], @rolling[cell])
    if grains == 0 and @rolling[cell] == 0 { continue }
    is_moving = true
    @resting[cell] = u32(@resting[cell] - grains)
    @rolling[cell] = u32(@rolling[cell] + grains)
  }

  prove every cell in 0..cell_count {
    if @rolling[cell] > 0 { (old self).is_stirring(cell) }
  }

  if is_moving { @rolling = flow.moved(@rolling, heights) }
  is_moving
}

// How many of a cell's resting grains start rolling. It's negative if rolling grains settle.
fn loosened(heights: Heights, cell: Cell, resting: u32, rolling: u32) -> Int {
  claim -Int(rolling) <= result <= resting
  claim if result > 0 { rolling > 0 or is_past_starting_angle(heights, cell) }
  claim if resting > 0 and is_past_starting_angle(heights, cell) { result > 0 }

  if resting > 0
      and slope.is_undermined(heights, cell)
      and (rolling > 0 or is_past_starting_angle(heights, cell)) {
    return min(Int(resting), (slope.steepness(heights, cell) - slope.stopping) / 2)
  }

  if rolling == 0 { 0 } else { flow.scour(resting, rolling, slope.steepness(heights, cell)) }
}
