// Builds a dune from a seed: a gentle back, a crest, a steep face with ribs and ledges, and a flat
// pan at its foot.
import shading { Vec2, noise, random, smoothstep, vec2 }
import ./grid { cell_at, cell_count, column_of, columns, row_of, rows }
import ./sand { Sand }
import ./slope { Heights }

const face_slope: F32 = 625
const back_slope: F32 = 170

// No part of a new dune is left steeper than this, which is just short of the starting angle.
const steepest = 700

// The face has a thin skin of loose sand, in which a slide only runs downhill. Drifts are deep
// enough that it eats uphill too.
const skin_depth: F32 = 80
const drift_depth: F32 = 400

// `ribs` is how many cells the foot of the face wanders by, which raises ribs and gullies above it.
// `ledges` is how much less steep the ledges are than the rest.
pub data Terrain { seed: u16, ribs: F32, ledges: F32, drifts: u8 }

pub fn Terrain.sand(self) -> Sand {
  claim result.is_at_rest()
  claim never panics
  claim terminates

  var heights: Heights = @heights()
  trim(edit heights)
  drifts = List.filled_by(@drifts, k => @drift(k))
  depths = List.filled_by(cell_count, cell => @depth(drifts, center_of(cell)))
  Sand.new(List.filled_by(cell_count, cell => i32(heights[cell] - depths[cell])), depths)
}

// Places on the dune are measured in cells from its top left corner.
pub fn center_of(cell: grid.Cell) -> Vec2 {
  claim cell_under(result) == cell

  at = vec2(F32(column_of(cell)), F32(row_of(cell))) + 0.5

  // An F32 holds numbers this small exactly, so dropping the half gives them back.
  prove at.x.to_int_clamped(0, columns - 1) == column_of(cell)
  prove at.y.to_int_clamped(0, rows - 1) == row_of(cell)
  at
}

pub fn cell_under(at: Vec2) -> grid.Cell {
  cell_at(at.x.to_int_clamped(0, columns - 1), at.y.to_int_clamped(0, rows - 1))
}

// How far down the picture the crest is, and the foot of the face.
pub fn Terrain.crest(self, x: F32) -> F32 { 13 + 13 * @noise(1, vec2(x / 70, 0)) }
pub fn Terrain.foot(self, x: F32) -> F32 { 116 + @ribs * (2 * @noise(2, vec2(x / 34, 0)) - 1) }

// A wheel that's let go on the back or the pan would go nowhere, so a player's aim is kept to this.
pub fn Terrain.nearest_on_face(self, at: Vec2) -> grid.Cell {
  x = at.x.clamp(4, columns - 5)
  cell_under(vec2(x, at.y.clamp(@crest(x) + 3, @foot(x) - 8)))
}

// Each `feature` of each dune reads a different part of the noise.
fn Terrain.noise(self, feature: F32, at: Vec2) -> F32 {
  noise(at + vec2(F32(@seed % 256) * 17.3, F32(@seed / 256) * 23.9 + feature * 41.7))
}

// Each row is built on the one below it, so that every cell gets the slope that's wanted there.
fn Terrain.heights(self) -> Heights {
  claim every height in result { 0 <= height <= 1_000_000 }

  var smooth = List.filled(cell_count, F32(0))
  for row in reverse 0..rows - 1 {
    for column in 0..columns {
      below = [-1, 0, 1].map(across => smooth[cell_at(column + across, row + 1)])
      cell = cell_at(column, row)
      smooth[cell] = @height_above(below[0], below[1], below[2], center_of(cell))
    }
  }

  List.filled_by(cell_count, cell => {
    roughness = 50 * @noise(3, center_of(cell) / 2.1)
    (smooth[cell] + roughness).to_int_clamped(0, 1_000_000)
  })
}

fn Terrain.height_above(self, left: F32, middle: F32, right: F32, at: Vec2) -> F32 {
  wanted = @slope(at)
  sideways = (middle - min(left, right)).clamp(0, wanted * 0.7)
  on_face = middle + (wanted * wanted - sideways * sideways).sqrt()
  on_back = (left + middle + right) / 3 - back_slope
  shading.mix(on_face, on_back, smoothstep(1, -1, at.y - @crest(at.x)))
}

fn Terrain.slope(self, at: Vec2) -> F32 {
  swell = 70 * (@noise(4, at / vec2(26, 20)) - 0.5)
  ledge = smoothstep(0.62, 0.9, @noise(5, vec2(at.x / 40, at.y / 11 + at.x / 90)))
  (face_slope + swell - ledge * @ledges) * smoothstep(12, -8, at.y - @foot(at.x))
}

// Shaves the ground wherever it's too steep. That can undermine a neighbor, so it's repeated. Each
// cut is shallow, since one that went too far would call for a deeper one beside it.
fn trim(edit heights: Heights) {
  proved require every height in heights { 0 <= height <= 1_000_000 }

  claim every height in heights { 0 <= height <= 1_000_000 }
  claim every cell in 0..cell_count { slope.steepness(heights, cell) <= steepest }

  var is_done = false
  while not is_done {
    // A cell is only shaved if another is well below it, so the ground can't sink for ever.
    invariant every height in heights { 0 <= height <= 1_000_000 }
    decreases heights.sum() + (if is_done { 0 } else { 1 })

    spec before = heights
    is_done = true
    for cell in reverse 0..cell_count {
      invariant if is_done { heights == before } else { heights.sum() < before.sum() }

      excess = slope.steepness(heights, cell) - steepest
      if excess <= 0 { continue }
      heights[cell] -= min(excess + 10, 50)
      is_done = false
    }
  }
}

// An oval of deep sand.
data Drift { center: Vec2, radii: Vec2 }

// Stepping by the golden ratio spreads the drifts evenly across the face.
fn Terrain.drift(self, number: Int) -> Drift {
  seed = Int(@seed) * 1000 + number * 3
  across = shading.fract(F32(number) * 0.618 + random(@seed))
  Drift {
    center: vec2(across * columns, 36 + random(seed) * 52),
    radii: vec2(8 + random(seed + 1) * 7, 11 + random(seed + 2) * 11),
  }
}

fn Terrain.depth(self, drifts: [Drift], at: Vec2) -> u32 {
  warped = at + (vec2(@noise(6, at / 12), @noise(7, at / 12)) - 0.5) * 7
  var fullness: F32 = 0
  for drift in drifts {
    fullness =
      max(fullness, smoothstep(1.15, 0.3, ((warped - drift.center) / drift.radii).length()))
  }

  u32((skin_depth + drift_depth * fullness).to_int_clamped(0, 10_000))
}
