// What rolling grains do in one step: they knock others loose or settle, and then move downhill.
import ./grid { Cell, Offset, are_touching, beside, cell_count }
import ./slope { Heights }

// A number of grains for each cell.
pub type Layer = List<u32> where it.size == cell_count

// A stream feeds itself once its depth, times its slope beyond the stopping angle, reaches this.
// The thin edges of a slide fall short, which is what keeps it to a tongue.
const least_force = 3000

// A film of this few grains can't hold on to a slope, so a slide leaves its bed clean.
const film = 8

// How many resting grains a stream knocks loose from the cell that it's crossing. If the answer is
// negative, that many of the stream's own grains settle there.
pub fn scour(resting: u32, rolling: u32, steepness: Int) -> Int {
  claim -Int(rolling) <= result <= resting

  (depth, excess) = (Int(rolling), (steepness - slope.stopping).clamp(-500, 500))
  if excess <= 0 {
    return -min(depth, 2 + min(depth / 6, depth / 32 - excess / 2))
  }

  if depth * excess >= least_force {
    room = max(excess * 6 - depth, 0)
    return min(Int(resting), min(depth / 4 + 1, room / 4))
  }

  if resting < film { Int(resting) } else { -min(depth, 2 + depth / 6) }
}

// `nearness` is in tenths, since the same drop is less steep toward a corner.
data Way { across: Offset, down: Offset, nearness: Int where 7 <= it <= 10 }

// Grains that don't divide evenly take the last way that's open, so straight down comes last.
const ways: [Way; 8] = [
  Way { across: -1, down: -1, nearness: 7 },
  Way { across: 1, down: -1, nearness: 7 },
  Way { across: 0, down: -1, nearness: 10 },
  Way { across: -1, down: 0, nearness: 10 },
  Way { across: 1, down: 0, nearness: 10 },
  Way { across: -1, down: 1, nearness: 7 },
  Way { across: 1, down: 1, nearness: 7 },
  Way { across: 0, down: 1, nearness: 10 },
]

// Where the rolling grains are one step later.
pub fn moved(rolling: Layer, heights: Heights) -> Layer {
  proved require rolling.sum() <= u32.max_value()

  claim never panics
  claim result.sum() == rolling.sum()

  // Grains reach a cell only from that cell or a neighbor.
  claim every cell in 0..cell_count {
    if result[cell] > 0 {
      any from in 0..cell_count { are_touching(cell, from) and rolling[from] > 0 }
    }
  }

  var next: Layer = List.filled(cell_count, u32(0))
  for cell in 0..cell_count {
    if rolling[cell] > 0 {
      share_out(edit next, cell, rolling[cell], pulls(rolling, heights, cell))
    }
  }

  next
}

// How strongly each way draws a cell's grains. A deep stream also spreads under its own weight.
fn pulls(rolling: Layer, heights: Heights, cell: Cell) -> [u16; 8] {
  var found = [u16(0); 8]
  for k, way in ways {
    next = beside(cell, way.across, way.down)
    drop = heights[cell] - heights[next] + (Int(rolling[cell]) - rolling[next]) / 4
    found[k] = u16((drop * way.nearness / 10).clamp(0, 4000))
  }

  found
}

// Three fifths of the grains move on, shared among the ways in proportion to their pulls.
fn share_out(edit next: Layer, cell: Cell, grains: u32, pulls: [u16; 8]) {
  proved require next.sum() + grains <= u32.max_value()

  claim never panics
  claim next.sum() == (old next).sum() + grains
  claim every other in 0..cell_count {
    are_touching(other, cell) or next[other] == (old next)[other]
  }

  prove every k in 0..=8 { pulls[..k].sum(pull => Int(pull)) <= k * 65_535 }
  var leaving = u32((Int(grains) * 3).ceil_div(5)), pull_left = pulls.sum(pull => Int(pull))
  staying = grains - leaving
  for k, way in ways {
    invariant next.sum() + leaving + staying == (old next).sum() + grains
    invariant pull_left == pulls[k..].sum(pull => Int(pull))

    if pulls[k] == 0 { continue }
    share = u32(Int(leaving) * pulls[k] / pull_left)
    prove share <= leaving
    prove next[beside(cell, way.across, way.down)] <= next.sum()
    next[beside(cell, way.across, way.down)] += share
    leaving -= share
    pull_left -= pulls[k]
  }

  next[cell] += staying + leaving
}
