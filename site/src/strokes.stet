// Everything that stands on the sand is made of rounded strokes, so that one pair of shaders can
// light it and cast its shadow. A stroke's ends have a z, which is their height in cells.
import shading { Quad, Rgb, Rgba, Vec2, Vec3, mix, saturate, smoothstep }
import ./relief { Survey }
import ./sky { Sky }

pub data Stroke {
  from: Vec3,
  to: Vec3,
  from_radius: F32,
  to_radius: F32,
  color: Rgb,
  opacity: F32 = 1,
}

pub fn limb(from: Vec3, to: Vec3, from_radius: F32, to_radius: F32, color: Rgb) -> Stroke {
  Stroke { from, to, from_radius, to_radius, color }
}

// A quad needs some length to have a direction.
pub fn ball(at: Vec3, radius: F32, color: Rgb) -> Stroke {
  limb(at, at + shading.vec3(0.01, 0, 0), radius, radius, color)
}

// The quad has room for a shadow's blur.
pub fn Stroke.quad(self) -> Quad {
  Quad.stroke(@from.xy(), @to.xy(), max(@from_radius, @to_radius) + 0.6)
}

// The way from the stroke's spine out to a place, and the stroke's radius there.
fn Stroke.reach(self, at: Vec2) -> (Vec2, F32) {
  spine = (@to - @from).xy()
  along = saturate((at - @from.xy()).dot(spine) / max(spine.length_squared(), 0.0001))
  (at - @from.xy() - spine * along, mix(@from_radius, @to_radius, along))
}

// `pixel_size` is in cells.
pub fn Stroke.color_at(self, at: Vec2, pixel_size: F32, survey: Survey, sky: Sky) -> Rgba? {
  (outward, radius) = @reach(at)
  coverage = saturate((radius - outward.length()) / pixel_size + 0.5)
  if coverage == 0 { return none }

  tilt = outward / max(radius, pixel_size)
  normal = Vec3.of(tilt, max(1 - tilt.length_squared(), 0.05).sqrt()).normalize_or_zero()
  sunshine = mix(survey.spot(at).sunshine, 1, 0.4)

  // The sand throws some of the sun back up, which fills in the side that's in shade.
  light = sky.light(normal, sunshine) + sky.sunlight * 0.08
  rim = 1 - smoothstep(0.55, 1.05, tilt.length()) * 0.55
  (@color * light * rim + sky.gleam(normal) * 0.12).with_alpha(coverage * @opacity)
}

// The same stroke, laid flat where its shadow falls.
pub fn Stroke.shadow(self, sky: Sky) -> Stroke {
  from = @from + Vec3.of(sky.shadow_offset(@from.z), 0)
  Stroke { ..self, from, to: @to + Vec3.of(sky.shadow_offset(@to.z), 0) }
}

// How much of the sun a shadow keeps from a place. The higher the stroke, the softer its edge.
pub fn Stroke.darkness(self, at: Vec2) -> F32 {
  (outward, radius) = @reach(at)
  blur = min(0.2 + (@from.z + @to.z) * 0.025, 0.55)
  smoothstep(blur, -blur, outward.length() - radius - 0.05) * @opacity
}
