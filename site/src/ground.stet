// The look of the ground: rippled sand, the banded red bed under it, and sand on the move.
import shading { Rgb, Vec2, Vec3, fract, mix, noise, rgb, saturate, sin, smoothstep, vec2 }
import ./relief { Spot }
import ./sky { Sky }

const skin = rgb(0.6, 0.215, 0.06)
const drift = rgb(0.82, 0.39, 0.125)
const fresh = rgb(0.68, 0.3, 0.09)
pub const rolling_sand = rgb(1.0, 0.6, 0.22)

// `shade` is how much of the sun is kept off by things that stand on the sand.
// Most pixels show just one layer, so the others aren't worked out there.
pub fn color(open_spot: Spot, shade: F32, sky: Sky) -> Rgb {
  spot = Spot { ..open_spot, sunshine: open_spot.sunshine * (1 - shade * 0.85) }
  (pan, resting, rolling) = (panness(spot), resting_opacity(spot), rolling_opacity(spot))
  var seen = shading.black
  if resting < 1 and pan < 1 { seen = bed(spot, sky) }
  if resting < 1 and pan > 0 { seen = seen.mix(clay(spot, sky), pan) }
  if resting > 0 { seen = seen.mix(loose_sand(spot, sky), resting) }
  if rolling > 0 { seen = seen.mix(stream(spot, sky), rolling) }
  seen * (1 - shade * 0.2)
}

// How much of whatever is set in the bed the sand hides.
pub fn opacity(spot: Spot) -> F32 {
  1 - (1 - resting_opacity(spot)) * (1 - rolling_opacity(spot))
}

// The edge of a scar breaks up into specks.
fn resting_opacity(spot: Spot) -> F32 {
  specks = noise(spot.at * 4.3) * 0.6 + noise(spot.at * 0.9) * 0.4
  smoothstep(0, 0.16, spot.cover - specks * 0.62) * (1 - swept(spot))
}

// How far this place is out on the pan, from 0.0 at the foot of the dune to 1.0.
fn panness(spot: Spot) -> F32 { smoothstep(1.8, -0.2, spot.bed) }

// On the pan, the wind keeps a thin skin of sand in the cracks and hollows, and the clay shows.
fn swept(spot: Spot) -> F32 {
  streaks = noise(spot.at / vec2(19, 4.5)) * 0.75 + noise(spot.at * 2.3) * 0.15
  smoothstep(0.05, 0.95, panness(spot) * 1.25 - streaks - smoothstep(95, 260, spot.depth))
}

fn rolling_opacity(spot: Spot) -> F32 { smoothstep(0.01, 0.42, spot.flow) }

fn normal(downhill: Vec2) -> Vec3 { Vec3.of(downhill, 1).normalize_or_zero() }

// A fine mottling around 1.0, which reads as single grains.
fn graininess(at: Vec2) -> F32 { 0.88 + 0.24 * noise(at.rotate(vec2(4.4, 2.9))) }

// The bed is an older dune that has turned to rock. Its layers meet the slope at an angle.
fn bed(spot: Spot, sky: Sky) -> Rgb {
  sweep = noise(spot.at / vec2(46, 30)) * 11 + noise(spot.at / 7) * 0.7
  layer = spot.bed + spot.at.x * 0.16 + sweep
  (broad, fine) = (noise(vec2(layer * 0.42, 3.5)), noise(vec2(layer * 2.3, 9.5)))
  tint = rgb(0.075, 0.034, 0.03).mix(rgb(0.3, 0.115, 0.045), broad * 0.65 + fine * 0.35)
  seam = smoothstep(0.7, 0.9, fine) * noise(spot.at / 4) * 0.4
  ledges = vec2(0.25, 0.7) * (fine - noise(vec2(layer * 2.3 + 0.4, 9.5)))
  pits = vec2(noise(spot.at * 1.1) - noise(spot.at * 1.1 + 0.4), 0) * 0.3
  tint.mix(rgb(0.55, 0.3, 0.16), seam) * graininess(spot.at * 0.6)
    * sky.light(normal(spot.downhill + ledges + pits), spot.sunshine)
}

// The pan is dried mud, which has cracked into plates.
fn clay(spot: Spot, sky: Sky) -> Rgb {
  (from_crack, plate) = plates(spot.at / 3.4 + noise(spot.at * 0.7) * 0.16)
  tint = rgb(0.46, 0.37, 0.23).mix(rgb(0.56, 0.47, 0.31), plate) * graininess(spot.at)
  (skin * 0.5).mix(tint, smoothstep(-0.05, 0.09, from_crack))
    * sky.light(normal(spot.downhill), spot.sunshine)
}

// Each plate is the ground nearest to one scattered point. This gives about how far a place is from
// the edge of its plate, and a random number for that plate.
fn plates(at: Vec2) -> (F32, F32) {
  var nearest: F32 = 9, second: F32 = 9, plate: F32 = 0
  for k in 0..9 {
    square = at.map(shading.floor) + vec2(F32(k % 3 - 1), F32(k / 3 - 1))
    offset = vec2(noise(square), noise(square + 57))
    distance = (square + offset * 0.8 - at).length()
    second = min(second, max(nearest, distance))
    if distance < nearest { (nearest, plate) = (distance, offset.x) }
  }

  (second - nearest, plate)
}

// Drifts are pale and deeply rippled, so that a player can tell where a slide would eat uphill.
// Sand that has moved is smooth.
fn loose_sand(spot: Spot, sky: Sky) -> Rgb {
  deep = saturate((spot.depth - 80) / 380)
  tint = skin.mix(drift, deep).mix(fresh, spot.stirred * (1 - deep * 0.3))
  exposure = smoothstep(0.35, 0.1, spot.downhill.y)
  ripple = ripples(spot.at) * (0.06 + 0.17 * max(deep, exposure)) * (1 - spot.stirred)
  light = sky.light(normal(spot.downhill + ripple_facing * ripple), spot.sunshine)

  // Dark grains gather on one side of each ripple, so it shows even when the sun is along it.
  tint * graininess(spot.at) * (1 + ripple * 0.45) * light
    + sky.sunlight * (glint(spot.at, sky.time) * spot.sunshine)
}

const ripple_facing = vec2(0.9, 0.44)

// How far the wind's ripples tilt the sand. Two sets overlap, and they fork where one takes over.
fn ripples(at: Vec2) -> F32 {
  along = at.dot(ripple_facing) + noise(at / 15) * 7 + noise(at / 4.5) * 1.1
  (first, second) = (along * 2.7, along * 3.15)
  (near, far) = (sin(first + 0.6 * sin(first)), sin(second + 0.6 * sin(second)))
  mix(near, far, smoothstep(0.4, 0.6, noise(at / 11 + 40)))
}

// Here and there, a grain catches the light.
fn glint(at: Vec2, time: F32) -> F32 {
  rare = smoothstep(0.95, 0.99, noise(at.rotate(vec2(3.1, 1.7))))
  rare * smoothstep(0.65, 0.9, noise(at * 0.8 + vec2(time * 0.7, 0))) * 0.7
}

// Two patterns of streaks slide downhill, and each starts over while the other is showing.
fn stream(spot: Spot, sky: Sky) -> Rgb {
  phase = fract(sky.time * 2.2)
  (first, second) = (streaks(spot, phase), streaks(spot, fract(phase + 0.5)))
  tilt = first.mix(second, (phase * 2 - 1).abs())
  light = sky.light(normal(spot.downhill + tilt * 0.5), spot.sunshine)
  tint = fresh.mix(rolling_sand, saturate(spot.flow * 0.75 + tilt.x * 0.7))
  tint * (light + sky.sunlight * 0.1)
}

// How the streaks tilt the stream: long ones run with it, and slower surges lie across it.
fn streaks(spot: Spot, phase: F32) -> Vec2 {
  from = spot.at - spot.downhill * ((phase - 0.5) * 13)
  long = noise(from * vec2(0.9, 0.14)) * 0.6 + noise(from * vec2(2.8, 0.7)) * 0.4
  vec2(long, noise(from * vec2(0.22, 0.45))) - 0.5
}
