// The GPU's copy of the sand. It eases toward the real one, which hides the steps of the rules.
// Nothing here is ever read back, so it can't affect the game.
import gpu
import graphics { Frame, Grid, Texture }
import shading { Rgba, Vec2, exp, mix, rgba, saturate, smoothstep, transparent, vec2 }
import ./grid { cell_width, columns, rows }
import ./sand { Sand }
import ./sky { Sky }

// `bed` and `height` are in cells, and `depth` is in grains. The rest run from 0.0 to 1.0: how well
// the bed is hidden, how thickly sand is rolling, and whether any has ever rolled here.
// `stirred_in` is how many rolls had been made when it did.
data Patch {
  bed: F32 = 0,
  height: F32 = 0,
  depth: F32 = 0,
  cover: F32 = 0,
  flow: F32 = 0,
  stirred: F32 = 0,
  stirred_in: F32 = 0,
}

pub type Relief { patches: Grid<Patch> }

pub fn Relief.new(sand: Sand, rolls: Int) -> Relief {
  var relief = Relief { patches: Grid.filled(columns, rows, Patch {}) }
  bed = gpu.Buffer.of(sand.bed)
  relief.patches.cells.each((k, edit patch) => patch.bed = F32(bed.items()[k]) / cell_width)
  relief.follow(sand, rolls, 1)
  relief
}

// Goes `share` of the way toward the sand as it is now, after this many rolls.
pub fn Relief.follow(edit self, sand: Sand, rolls: Int, share: F32) {
  roll = F32(rolls)
  (all_resting, all_rolling) = (gpu.Buffer.of(sand.resting), gpu.Buffer.of(sand.rolling))
  @patches.cells.each((k, edit patch) => {
    (resting, rolling) = (F32(all_resting.items()[k]), F32(all_rolling.items()[k]))

    // Even one grain has to show, since it keeps a stone from counting.
    cover = if resting > 0 { 0.6 + 0.4 * saturate(resting / 50) } else { 0 }
    patch.cover = mix(patch.cover, cover, share)
    patch.depth = mix(patch.depth, resting, share)
    patch.flow = mix(patch.flow, 1 - exp(-rolling / 160), share)

    // The ripples that a roll smoothed away return if it's taken back.
    if patch.stirred_in > roll { patch.stirred = 0 }
    if patch.stirred < 0.5 { patch.stirred_in = roll }
    patch.stirred = max(patch.stirred, saturate(patch.flow * 8))

    // Loose sand is drawn thicker than it is, so that drifts bulge and scars have a lip.
    swelling = 1.3 * (1 - exp(-patch.depth / 420)) + patch.flow * 0.6
    patch.height = patch.bed + patch.depth / cell_width + swelling
  })
}

// Which way the ground falls in a cell, and by how many cells for each cell.
fn Relief.downhill(self, x: Int, y: Int) -> Vec2 {
  across = @patches.at(x -% 1, y).height - @patches.at(x +% 1, y).height
  down = @patches.at(x, y -% 1).height - @patches.at(x, y +% 1).height
  vec2(across, down) / 2
}

pub fn Relief.downhill_at(self, at: Vec2) -> Vec2 {
  @downhill(at.x.to_int_clamped(1, columns - 2), at.y.to_int_clamped(1, rows - 2))
}

pub fn Relief.flow_at(self, at: Vec2) -> F32 {
  @patches.at(at.x.to_int_clamped(0, columns), at.y.to_int_clamped(0, rows)).flow
}

// How much of the sun a place sees past the ribs of the dune.
fn Relief.sunshine(self, uv: Vec2, sky: Sky) -> F32 {
  start = @height_at(uv)
  var clearance: F32 = 1
  for k in 1..14 {
    distance = F32(k) * (1.2 + F32(k) * 0.22)
    ground = @height_at(uv + sky.sun.xy() * distance / vec2(columns, rows))
    clearance = min(clearance, (start + sky.sun.z * distance - ground) / distance)
  }

  smoothstep(-0.07, 0.12, clearance)
}

fn Relief.height_at(self, uv: Vec2) -> F32 {
  @patches.sample(uv, (a, b, t) => Patch { height: mix(a.height, b.height, t) }).height
}

// Roughly the bed's height in a row, in cells. A Survey holds only the difference from this, since
// a small number keeps its digits in a texture.
fn mean_slope_height(y: F32) -> F32 { (120 - y) * 0.6 }

// Two textures with a pixel for each cell, from which any shader can read the ground.
pub data Survey { form: Texture, grains: Texture }

pub fn Relief.survey(self, edit frame: Frame, sky: Sky) -> Survey {
  form = frame.render_to_texture(columns, rows, transparent, (edit pass) => {
    pass.fill_with_alpha(:replace, pixel => {
      (x, y) = (pixel.column(), pixel.row())
      downhill = @downhill(x.clamp(1, columns - 2), y.clamp(1, rows - 2))
      contour = @patches.at(x, y).bed - mean_slope_height(pixel.y)
      rgba(downhill.x, downhill.y, @sunshine(pixel.uv, sky), contour)
    })
  })

  grains = frame.render_to_texture(columns, rows, transparent, (edit pass) => {
    pass.fill_with_alpha(:replace, pixel => {
      patch = @patches.at(pixel.column(), pixel.row())
      rgba(patch.cover, patch.depth, patch.flow, patch.stirred)
    })
  })

  Survey { form, grains }
}

// The ground at one place. `bed` is its height in cells, and the rest are as for a Patch.
pub data Spot {
  at: Vec2,
  downhill: Vec2,
  sunshine: F32,
  bed: F32,
  cover: F32,
  depth: F32,
  flow: F32,
  stirred: F32,
}

pub fn Survey.spot(self, at: Vec2) -> Spot {
  // A very wide window sees past the sides of the grid, where the dune is mirrored.
  inside = vec2(columns - (columns - at.x.abs()).abs(), at.y)
  (form, grains) = (sample_smoothly(@form, inside), sample_smoothly(@grains, inside))

  // A square one sees past its top and bottom, where the ground levels out.
  beyond = smoothstep(rows / 2 - 3, rows / 2 + 8, (at.y - rows / 2).abs())
  Spot {
    at,
    downhill: form.rg() * (1 - beyond),
    sunshine: mix(form.b, 1, beyond),
    bed: form.a + mean_slope_height(at.y),
    cover: grains.r,
    depth: grains.g,
    flow: grains.b,
    stirred: grains.a * (1 - beyond),
  }
}

// A cubic B-spline through the cells, from four blended samples. It hides their corners.
fn sample_smoothly(texture: Texture, at: Vec2) -> Rgba {
  corner = (at - 0.5).map(shading.floor)
  t = at - 0.5 - corner
  (t2, t3) = (t * t, t * t * t)
  second = (t3 * 3 - t2 * 6 + 4) / 6
  far = (t3 * -2 + t2 * 3 + t * 3 + 1) / 6
  low = (corner - 0.5 + second / (far * -1 + 1)) / vec2(columns, rows)
  high = (corner + 1.5 + t3 / 6 / far) / vec2(columns, rows)
  top = texture.sample(low).mix(texture.sample(vec2(high.x, low.y)), far.x)
  bottom = texture.sample(vec2(low.x, high.y)).mix(texture.sample(high), far.x)
  top.mix(bottom, far.y)
}
