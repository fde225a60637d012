// The look of the stones, and of the rings that mark them.
import math { tau }
import shading { Quad, Rgb, Rgba, Vec2, Vec3, exp, noise, rgb, saturate, sin, smoothstep }
import ./cheers { Cheers }
import ./game { Game }
import ./ground
import ./relief { Survey }
import ./sky { Sky }

// Turquoise, lapis, malachite and amethyst all stand out from sand.
const colors = [
  rgb(0.02, 0.5, 0.46),
  rgb(0.04, 0.15, 0.7),
  rgb(0.05, 0.46, 0.14),
  rgb(0.3, 0.11, 0.66),
]

const counted = rgb(0.25, 1.6, 1.3)
const chalk = rgb(1.5, 1.4, 1.2)

// In cells: how much larger a stone is drawn than it is, how far outside that its ring runs, and
// how far the ring's line spreads to each side.
const swelling = 0.2
const ring_gap = 1.7
const ring_spread = 0.36

// How many cells a stone's ring reaches past its radius.
pub const ring_reach = swelling + ring_gap + ring_spread

// `bare` is the share of the stone that's bare, and `cheer` fades from 1.0 once it starts to count.
pub data Gem { at: Vec2, radius: F32, color: Rgb, bare: F32, cheer: F32 }

pub fn of_game(game: Game, cheers: Cheers) -> List<Gem> {
  List.filled_by(game.stones.size, k => {
    stone = game.stones[k]
    Gem {
      at: stone.center(),
      radius: F32(stone.radius) + swelling,
      color: colors[k % colors.size],
      bare: stone.bare_share(game.sand),
      cheer: cheers.strength(k),
    }
  })
}

pub fn Gem.quad(self) -> Quad { Quad.square(@at, @radius + 16 * saturate(@cheer * 100) + 5) }

// A polished pebble with bands like an agate's. The sand is drawn first, so this shows through it.
pub fn Gem.stone_color(self, at: Vec2, survey: Survey, sky: Sky) -> Rgba? {
  offset = @shaped(at)
  if offset.length() > 1.8 { return none }

  spot = survey.spot(at)
  dome = max(1 - offset.length_squared(), 0.02).sqrt()
  normal = Vec3.of(offset, dome * 1.1).normalize_or_zero()
  rings = (offset + shading.vec2(0.3, -0.2)).length() * 13 + noise(at * 0.6) * 6
  tint = @color.mix(rgb(0.7, 0.8, 0.8), smoothstep(0.5, 1, sin(rings)) * 0.3)
  inner_glow = tint * (dome * (0.3 + sky.night * 2.2))
  lit = tint * sky.light(normal, spot.sunshine) + inner_glow + sky.gleam(normal) * 0.8

  coverage = smoothstep(1, 0.93, offset.length())
  shadow = smoothstep(1.25, 0.8, @shaped(at - sky.shadow_offset(0.7)).length()) * 0.6
  (lit * coverage).with_alpha(max(coverage, shadow) * (1 - ground.opacity(spot)))
}

// A place's offset from the middle of the stone, scaled so that its lumpy outline is at 1.0.
fn Gem.shaped(self, at: Vec2) -> Vec2 {
  lump = noise((at - @at).normalize_or_zero() * 0.8 + @at)
  (at - @at) / (@radius * (0.8 + 0.22 * lump))
}

// The ring is dashed while the stone is buried, and fills in as it's uncovered. It only lights up
// when the stone counts.
pub fn Gem.ring_color(self, at: Vec2, sky: Sky) -> Rgba {
  offset = at - @at
  from_ring = (offset.length() - @radius - ring_gap).abs()
  line = smoothstep(ring_spread, 0.14, from_ring)
  if @bare == 1 {
    wave = (offset.length() - @radius - ring_gap - (1 - @cheer * @cheer) * 16).abs()
    burst = exp(-wave * wave * 1.5) * @cheer
    return counted.with_alpha(saturate(line * 0.9 + exp(-from_ring * 1.6) * 0.22 + burst))
  }

  turn = 0.5 - offset.x.atan2(offset.y) / tau
  dashes = smoothstep(-0.3, 0.3, sin(turn * tau * 12 - sky.time * 1.2))

  // A stone with one grain left on it must still show a gap in its ring.
  filled = if turn < @bare * 0.88 { F32(1) } else { dashes * 0.8 }
  heart = smoothstep(1.05, 0.75, offset.length()) * (1 - saturate(@bare * 4))
  if heart > 0 {
    (@color * (1.6 + sky.night)).with_alpha(heart)
  } else {
    chalk.with_alpha(line * filled)
  }
}
