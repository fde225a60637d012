// The light that falls on everything. The sun crosses from right to left, and then the moon does.
import math { pi }
import shading { Rgb, Vec2, Vec3, cos, rgb, saturate, sin, smoothstep, tanh, vec3 }

const day_seconds = 360.0
const sunlit_share: F32 = 0.74

const twilight = rgb(0.34, 0.23, 0.66)
const daylight = rgb(0.22, 0.19, 0.54)
const starlight = rgb(0.07, 0.07, 0.2)

// The page opens in the morning, while the light is low enough to show the ribs of the dune.
const opening_share = 0.13

// `sun` points toward the sun or the moon, with z up. `night` runs from 0.0 to 1.0, and `time` is
// for things that flicker and drift.
pub data Sky { sun: Vec3, sunlight: Rgb, skylight: Rgb, night: F32, time: F32 }

pub fn Sky.new(seconds: F64) -> Sky {
  days = seconds / day_seconds + opening_share
  share = F32(days - days.floor())
  is_day = share < sunlit_share
  crossed = if is_day { share / sunlit_share } else { (share - sunlit_share) / (1 - sunlit_share) }
  height = max(sin(crossed * pi), 0)

  // Overhead light flattens a dune, so the sun lingers low and hurries past noon.
  hurried = shading.mix(crossed, 0.5 + 0.5 * tanh((crossed - 0.5) * 9), 0.72)
  angle = shading.mix(0.42, pi - 0.42, hurried)

  // Each light fades out before the other comes up, so that the shadows never jump.
  strength = smoothstep(0, if is_day { 0.14 } else { 0.4 }, height)
  warm = rgb(3.8, 1.9, 0.9).mix(rgb(2.3, 2.0, 1.6), smoothstep(0.05, 0.95, height))
  night = if is_day { F32(0) } else { smoothstep(0, 0.35, height) }
  Sky {
    sun: vec3(cos(angle), -0.62 * sin(angle), 0.8 * sin(angle)).normalize_or_zero(),
    sunlight: (if is_day { warm } else { rgb(0.85, 0.9, 1.0) }) * strength,
    skylight: twilight.mix(if is_day { daylight } else { starlight }, height * (2 - height)),
    night,
    // An F32 would lose its fractions if the page stayed open for days.
    time: F32(seconds - (seconds / 3600.0).floor() * 3600.0),
  }
}

// The light on a surface that faces this way, when `sunshine` of the sun reaches it.
pub fn Sky.light(self, normal: Vec3, sunshine: F32) -> Rgb {
  // The sky is brightest behind the crest, which keeps shapes readable in the shade.
  openness = 0.8 + normal.dot(vec3(@sun.x * 0.5, -0.5, 0.4))
  @sunlight * (saturate(normal.dot(@sun)) * sunshine) + @skylight * max(openness, 0.2)
}

// The highlight on a polished surface that faces this way, seen from above.
pub fn Sky.gleam(self, normal: Vec3) -> Rgb {
  halfway = (@sun + vec3(0, 0, 1)).normalize_or_zero()
  (@sunlight + @skylight) * saturate(normal.dot(halfway)).powi(40)
}

// How far a shadow falls from something that's this many cells above the sand.
pub fn Sky.shadow_offset(self, height: F32) -> Vec2 { @sun.xy() * (-height / max(@sun.z, 0.45)) }
