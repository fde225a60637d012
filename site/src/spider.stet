// The golden wheel spider. It runs to wherever it's sent, and folds into a wheel. This is only its
// outward show, since it's wheel.stet that moves the sand.
import math { pi, tau }
import shading { Vec2, Vec3, cos, direction, rgb, saturate, sin, smoothstep, vec2, vec3 }
import ./strokes { Stroke, ball, limb }
import ./wheel { Wheel }

const straw = rgb(0.95, 0.74, 0.3)
const gold = rgb(0.8, 0.42, 0.05)
const umber = rgb(0.09, 0.04, 0.02)

const wheel_radius: F32 = 3.6
const fold_seconds: F32 = 0.2
const unfold_seconds: F32 = 0.45

// `facing` has a length of 1.0, and `fold` goes from 0.0 on its feet to 1.0 as a wheel. `gait` and
// `spin` are angles, and `pace` is how far into its stride it is, from 0.0 standing to 1.0.
pub type Spider {
  pub readonly at: Vec2,
  pub readonly facing: Vec2 = vec2(0, 1),
  pub readonly fold: F32 = 0,
  gait: F32 = 0,
  pace: F32 = 0,
  spin: F32 = 0,
}

pub fn Spider.new(at: Vec2) -> Spider { Spider { at } }

// Unfolds, and then heads for the goal at up to `top_speed` cells a second.
pub fn Spider.run(edit self, goal: Vec2, top_speed: F32, seconds: F32) {
  @fold = max(@fold - seconds / unfold_seconds, 0)
  if @fold > 0.3 { return }

  distance = (goal - @at).length()
  stride = min(min(top_speed, top_speed * distance / 18 + 6) * seconds, distance)
  heading = (goal - @at).normalize_or_zero()
  @at += heading * stride
  if distance > 1 { @turn_toward(heading, seconds * 14) }

  // Past a point its legs would only be a blur, so it takes longer strides instead.
  @gait = (@gait + min(stride * 1.1, seconds * 48)) % tau
  @pace = shading.mix(@pace, saturate(stride / seconds / 8), seconds * 14)
}

pub fn Spider.curl_up(edit self, seconds: F32) {
  @fold = min(@fold + seconds / fold_seconds, 1)
  @turn_toward(vec2(0, 1), seconds * 12)
}

pub fn Spider.ride(edit self, wheel: Wheel) {
  @at = wheel.at
  @spin = (@spin + wheel.velocity.length() / wheel_radius * 1.6) % tau
  @turn_toward(wheel.velocity, 0.2)
  (@fold, @pace) = (1, 0)
}

fn Spider.turn_toward(edit self, heading: Vec2, share: F32) {
  if heading == Vec2.zero() { return }
  angle = @facing.cross(heading).atan2(@facing.dot(heading))
  @facing = @facing.rotate(direction(angle * share)).normalize_or_zero()
}

// ## Its shape
// Here a point's x is forward, its y is to one side, and its z is up.

const leg_angles: [F32; 4] = [0.42, 1.08, 1.86, 2.56]
const leg_lengths: [F32; 4] = [7.2, 7.6, 6.2, 6.9]

data Leg { hip: Vec3, knee: Vec3, ankle: Vec3, foot: Vec3 }

// Legs are numbered around the body. Every other one swings forward while the rest push.
fn Spider.standing_leg(self, number: Int, time: F32) -> Leg {
  (pair, side) = if number < 4 { (number, F32(1)) } else { (7 - number, F32(-1)) }
  swing = @gait + F32(number % 2) * pi
  feeling = if pair == 0 { sin(time * 2.3 + side) * sin(time * 0.7) * 0.13 } else { 0 }
  (angle, length) = (leg_angles[pair] + feeling, leg_lengths[pair])
  foot = direction(angle * side) * length + vec2(sin(swing) * 1.7 * @pace, 0)
  bow = direction(shading.mix(angle, pi / 2, 0.36) * side) * length
  Leg {
    hip: Vec3.of(direction(angle * side) * 0.7 + vec2(0.4, 0), 1.2),
    knee: Vec3.of(bow.mix(foot, 0.2) * 0.46, 2.5),
    ankle: Vec3.of(bow.mix(foot, 0.72) * 0.79, 1.4),
    foot: Vec3.of(foot, saturate(cos(swing)) * @pace),
  }
}

// Each leg is a spoke as far as its knee, and the rest of it curls round to make the rim.
fn Spider.folded_leg(self, number: Int) -> Leg {
  angle = (F32(number) + 0.5) * tau / 8 - @spin
  Leg {
    hip: on_wheel(angle, 0.2),
    knee: on_wheel(angle + 0.2, 0.9),
    ankle: on_wheel(angle + 0.7, 1),
    foot: on_wheel(angle + 1.2, 0.94),
  }
}

// The wheel leans well over, or from above it would only be a line.
fn on_wheel(angle: F32, reach: F32) -> Vec3 {
  (vec3(cos(angle), sin(angle) * 0.74, sin(angle) * 0.67) * reach + vec3(0, 0, 0.7)) * wheel_radius
}

// The place on the dune for a point that moves from one pose to the other as the spider folds.
fn Spider.place(self, standing: Vec3, folded: Vec3) -> Vec3 {
  point = standing.mix(folded, smoothstep(0, 1, @fold))
  Vec3.of(@at + point.xy().rotate(@facing), point.z)
}

// Where every other foot is, which are those that it puts down together. A wheel has none.
pub fn Spider.footholds(self) -> List<Vec2> {
  if @fold > 0 { return [] }
  first = if @gait < pi { 0 } else { 1 }
  List.filled_by(4, k => @at + @standing_leg(k * 2 + first, 0).foot.xy().rotate(@facing))
}

pub fn Spider.strokes(self, time: F32) -> List<Stroke> {
  var all = List<Stroke>()
  for number in 0..8 { all.append(@leg_strokes(number, time)) }
  all + @body_strokes()
}

fn Spider.leg_strokes(self, number: Int, time: F32) -> List<Stroke> {
  (standing, folded) = (@standing_leg(number, time), @folded_leg(number))
  (hip, knee) = (@place(standing.hip, folded.hip), @place(standing.knee, folded.knee))
  (ankle, foot) = (@place(standing.ankle, folded.ankle), @place(standing.foot, folded.foot))
  [
    limb(ankle, foot, 0.27, 0.19, gold),
    ball(foot, 0.25, umber),
    limb(knee, ankle, 0.36, 0.28, straw),
    limb(hip, knee, 0.46, 0.37, straw),
  ]
}

fn Spider.body_strokes(self) -> List<Stroke> {
  var all: List<Stroke> = [
    limb(@on_body(-1.5, 0), @on_body(-2.6, 0), 1.4, 1.2, straw),
    limb(@on_body(-1.1, 0), @on_body(-3.1, 0), 0.42, 0.14, gold),
    limb(@on_body(1.6, 0.45), @on_body(2.7, 0.6), 0.27, 0.22, gold),
    limb(@on_body(1.6, -0.45), @on_body(2.7, -0.6), 0.27, 0.22, gold),
    limb(@on_body(0.3, 0), @on_body(1.1, 0), 1.25, 0.95, straw.mix(gold, 0.4)),
  ]

  for side in [-0.36, 0.36] { all.push(ball(@on_body(1.55, F32(side)), 0.22, umber)) }
  all
}

// In the wheel, the body is tucked in as the hub.
fn Spider.on_body(self, forward: F32, aside: F32) -> Vec3 {
  @place(vec3(forward, aside, 1.4), on_wheel(aside * 0.5 - @spin, (forward + 0.6) * 0.14))
}
