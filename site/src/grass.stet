// Tufts of dune grass, and pebbles. They keep to the back and the pan, clear of the game.
import math { tau }
import shading { Vec2, Vec3, direction, mix, random, rgb, vec2 }
import ./grid { columns }
import ./strokes { Stroke, limb }
import ./terrain { Terrain }
import ./wind

const tuft_count = 22
const blades_per_tuft = 26
const pebble_count = 70

const green = rgb(0.08, 0.2, 0.06)
const dry = rgb(0.42, 0.48, 0.17)

// Some are past the top and the bottom of the grid, for a window that's nearly square.
pub fn tuft_at(terrain: Terrain, number: Int) -> Vec2 {
  seed = Int(terrain.seed) * 100 + number
  x = (F32(number) + random(seed)) * columns / tuft_count
  away = random(seed + 50).powi(2) * 38
  vec2(x, if number % 2 == 0 { terrain.crest(x) - 8 - away } else { terrain.foot(x) + 15 + away })
}

pub fn strokes(terrain: Terrain, time: F32) -> List<Stroke> {
  var all = List.filled_by(pebble_count, number => pebble(terrain, number))
  for number in 0..tuft_count {
    root = tuft_at(terrain, number)
    gust = wind.gust(root.x, time)
    size = 4 + random(number) * 4.5
    for blade in 0..blades_per_tuft {
      add_blade(edit all, root, size, number * 100 + blade, gust, time)
    }
  }

  all
}

// A blade rises steeply, and then arches over and leans with the wind.
fn add_blade(edit all: List<Stroke>, root: Vec2, size: F32, seed: Int, gust: F32, time: F32) {
  (outward, lean) = (direction(random(seed) * tau), 0.35 + random(seed + 40) * 0.65)
  flutter = shading.sin(time * (3 + lean * 3) + F32(seed)) * 0.1
  blown = vec2(0.9, 0.44) * (size * gust * (0.42 + flutter))
  base = Vec3.of(root + outward * 0.5, 0)
  middle = Vec3.of(root + outward * (size * lean * 0.5) + blown * 0.25, size * (0.62 - lean * 0.3))
  tip = Vec3.of(root + outward * (size * lean) + blown, size * (0.95 - lean * 0.7))
  color = green.mix(dry, random(seed + 70))
  all.push(limb(base, middle, 0.2, 0.16, color * 0.7))
  all.push(limb(middle, tip, 0.16, 0.04, color))
}

fn pebble(terrain: Terrain, number: Int) -> Stroke {
  seed = Int(terrain.seed) * 1000 + number * 5
  x = random(seed) * columns
  radius = mix(0.25, 0.95, random(seed + 1).powi(4))
  at = Vec3.of(vec2(x, terrain.foot(x) + 15 + random(seed + 2) * 30), radius * 0.6)
  length = Vec3.of(direction(random(seed + 3) * tau) * radius * 0.7, 0)
  color = rgb(0.1, 0.08, 0.08).mix(rgb(0.45, 0.36, 0.3), random(seed + 4))
  limb(at, at + length, radius, radius * 0.8, color)
}
