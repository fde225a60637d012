// Grains that skip along the top of a slide, the dust that rises from it, and the dust that the
// wind carries over the crest. They live on the GPU, and only show what the rules' own sand is
// doing.
import gpu
import math { pi }
import shading {
  Quad, Rgba, Vec2, direction, rgb, mix, noise, random, saturate, sin, smoothstep, vec2, vec3,
}
import ./grid { columns, rows }
import ./ground
import ./relief { Relief }
import ./sky { Sky }
import ./wind

const grain_count = 9000
const dust_count = 900
const wisp_count = 700

type Kind = grain | dust | wisp

// `age` goes from 0.0 to 1.0, and the mote is then gone until it finds somewhere new to start.
// `chance` is a random number from 0.0 to 1.0, which makes each mote a little different.
pub data Mote {
  kind: Kind,
  seed: u32,
  at: Vec2 = Vec2.zero(),
  velocity: Vec2 = Vec2.zero(),
  age: F32 = 1,
  chance: F32 = 0,
}

pub fn new() -> gpu.Buffer<Mote> {
  gpu.Buffer.of(List.filled_by(grain_count + dust_count + wisp_count, k => {
    kind: Kind = if k < grain_count {
      :grain
    } else if k < grain_count + dust_count {
      :dust
    } else {
      :wisp
    }

    Mote { kind, seed: u32(k) *% 2_654_435_761 }
  }))
}

pub fn step(edit motes: gpu.Buffer<Mote>, relief: Relief, sky: Sky, seconds: F32) {
  motes.each((_, edit mote) => {
    if mote.age < 1 { mote.fly(relief, seconds) } else { mote.try_to_start(relief, sky, seconds) }
  })
}

// Picks a place at random, and starts there if it has what this kind of mote comes from.
fn Mote.try_to_start(edit self, relief: Relief, sky: Sky, seconds: F32) {
  @seed = @seed +% 4
  reach = vec2(columns, if @kind == :wisp { 30 } else { rows })
  at = vec2(random(@seed), random(@seed +% 1)) * reach
  odds = if @kind == :wisp { wisp_odds(relief, at, sky.time) } else { relief.flow_at(at) * 1.5 }
  if random(@seed +% 2) >= odds * seconds * 24 { return }

  (@at, @age, @chance) = (at, 0, random(@seed +% 3))
  scatter = direction(@chance * 700)
  @velocity = if @kind == :wisp { wind.velocity } else { relief.downhill_at(at) * 26 + scatter * 7 }
}

// A gust lifts dust only from the edge of the crest.
fn wisp_odds(relief: Relief, at: Vec2, time: F32) -> F32 {
  is_crest = relief.downhill_at(at).y < 0 and relief.downhill_at(at + vec2(0, 5)).y > 0.3
  if is_crest { smoothstep(0.45, 0.9, wind.gust(at.x, time)) } else { 0 }
}

fn Mote.fly(edit self, relief: Relief, seconds: F32) {
  if @kind == :grain {
    // A grain that outruns the slide soon lands.
    lifetime = mix(0.22, 0.8, saturate(relief.flow_at(@at) * 6))
    @velocity = @velocity.mix(relief.downhill_at(@at) * (26 + @chance * 26), seconds * 4)
    @age += seconds / lifetime
  } else {
    eddy = direction(noise(@at / 14) * 12) * 5
    @velocity = @velocity.mix(wind.velocity * (0.4 + @chance * 0.6) + eddy, seconds * 1.6)
    @age += seconds / (1.6 + @chance * 1.6)
  }

  @at += @velocity * seconds
}

pub fn Mote.quad(self) -> Quad {
  if @age >= 1 { return Quad.square(@at, 0) }

  (length, width) = match @kind {
    :grain => (0.2 + @velocity.length() * 0.01, 0.22 - @chance * 0.09)
    :dust => (2 + @age * 7, 1.6 + @age * 5)
    :wisp => (4 + @age * 6, 0.4 + @age * 1.8)
  }

  along = (@velocity + vec2(0, 0.01)).normalize_or_zero()
  Quad { center: @at, across: along * length, down: along.perpendicular() * width }
}

// `uv` is the place in the mote's quad.
pub fn Mote.color_at(self, uv: Vec2, sky: Sky) -> Rgba {
  fullness = smoothstep(0.5, 0.05, (uv - 0.5).length()) * sin(saturate(@age) * pi)
  lit = ground.rolling_sand * sky.light(vec3(0, 0, 1), 1)

  // Some grains catch the light and some are in each other's shade, which makes the slide seethe.
  // At night the bright ones are sparks.
  spark = rgb(2.6, 1.3, 0.3) * sky.night
  grain = if @chance < 0.45 { lit * rgb(0.2, 0.1, 0.1) } else { lit * 1.6 + spark }
  match @kind {
    :grain => grain.with_alpha(saturate(fullness * 1.6))
    :dust => lit.with_alpha(fullness * 0.04)
    :wisp => lit.with_alpha(fullness * 0.07)
  }
}
