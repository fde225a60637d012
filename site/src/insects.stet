// The wasp that the spider is escaping from, and the beetles that potter about on the pan.
import math { pi }
import shading { Rgb, Vec2, Vec3, cos, direction, rgb, sin, vec2, vec3 }
import ./strokes { Stroke, ball, limb }
import ./terrain { Terrain }

const jet = rgb(0.012, 0.014, 0.03)
const amber = rgb(0.85, 0.2, 0.02)

// A point of a creature's own, whose x is forward, as a place on the dune.
fn placed(at: Vec3, facing: Vec2, point: Vec3) -> Vec3 {
  at + Vec3.of(point.xy().rotate(facing), point.z)
}

pub data Wasp { at: Vec3 = vec3(200, 5, 11), velocity: Vec3 = vec3(-20, 0, 0) }

// It patrols the whole dune, and dives when the spider breaks cover. It can't keep up with a wheel.
pub fn Wasp.step(edit self, prey: Vec2?, time: F32, seconds: F32) {
  patrol =
    vec2(128 + sin(time * 0.21) * 105, 62 + sin(time * 0.37) * 44) + direction(time * 1.7) * 9
  goal = if prey is some(spider) { Vec3.of(spider + vec2(5, -9), 3) } else { Vec3.of(patrol, 10) }
  (eagerness, top_speed) = if prey is none { (F32(2), F32(34)) } else { (F32(6), F32(120)) }
  wanted = (goal - @at).normalize_or_zero() * min((goal - @at).length() * 2.2, top_speed)
  @velocity = @velocity.mix(wanted, eagerness * seconds)
  @at += @velocity * seconds
}

pub fn Wasp.strokes(self, time: F32) -> List<Stroke> {
  facing = (@velocity.xy() + vec2(0, 0.01)).normalize_or_zero()
  var all = List<Stroke>()
  for side in [F32(-1), 1] {
    all.push(@part(facing, vec2(0, side * 0.4), vec2(-3.6, side * 1.7), 0.13, 0.07, jet))
    all.push(@part(facing, vec2(1.7, side * 0.2), vec2(3.3, side * 1.1), 0.11, 0.07, amber))

    // The wings beat too fast to follow, so each is drawn faintly in three places.
    for k in 0..3 {
      tip = direction(side * (1.55 + F32(k) * 0.3 + sin(time * 53 + F32(k)) * 0.12)) * 3.6
      all.push(Stroke { ..@part(facing, vec2(0.4, 0), tip, 0.15, 0.6, amber), opacity: 0.4 })
    }
  }

  all.push(@part(facing, vec2(-1.5, 0), vec2(-3.1, 0), 0.72, 0.3, jet))
  all.push(@part(facing, vec2(0.6, 0), vec2(-0.3, 0), 0.66, 0.5, jet))
  all.push(@part(facing, vec2(1.55, -0.15), vec2(1.55, 0.15), 0.48, 0.48, jet))
  all
}

fn Wasp.part(
  self,
  facing: Vec2,
  from: Vec2,
  to: Vec2,
  thick: F32,
  thin: F32,
  color: Rgb,
) -> Stroke {
  limb(
    placed(@at, facing, Vec3.of(from, 0)),
    placed(@at, facing, Vec3.of(to, 0)),
    thick,
    thin,
    color,
  )
}

pub const beetle_count = 3

// A beetle has no state, since the time alone says where it is. It goes in fits and starts.
pub fn beetle_at(terrain: Terrain, number: Int, time: F32) -> Vec2 {
  progress = time + sin(time * 0.9 + F32(number) * 2) * 1.05 + F32(number) * 47
  x = 128 + sin(progress * 0.035) * 110 + cos(progress * 0.3) * 4
  vec2(x, min(terrain.foot(x) + 15, 135) + sin(progress * 0.3) * 3)
}

pub fn beetle_strokes(terrain: Terrain, number: Int, time: F32) -> List<Stroke> {
  here = beetle_at(terrain, number, time)
  facing = (beetle_at(terrain, number, time + 0.4) - here).normalize() else vec2(1, 0)
  at = Vec3.of(here, 0)
  var all = List<Stroke>()
  for leg in 0..6 {
    (pair, side) = (F32(leg / 2), F32(leg % 2) * 2 - 1)
    swing = sin(here.dot(vec2(3, 2)) + F32(leg / 2 + leg % 2) * pi) * 0.35
    foot = Vec3.of(direction(side * (0.75 + pair * 0.8 + swing)) * (2 + pair * 0.25), 0)
    all.push(limb(placed(at, facing, vec3(0.3, 0, 0.8)), placed(at, facing, foot), 0.15, 0.08, jet))
  }

  all.push(ball(placed(at, facing, vec3(1.1, 0, 0.8)), 0.55, jet))
  all.push(
    limb(placed(at, facing, vec3(0.1, 0, 0.9)), placed(at, facing, vec3(-0.7, 0, 0.9)), 1, 0.9, jet)
  )
  all
}
