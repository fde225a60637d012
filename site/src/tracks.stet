// The spider's footprints. They're only marks on the picture, and move no grains.
import shading { Quad, Rgba, Vec2, gray, rgb, smoothstep }
import ./sand { Sand }
import ./terrain { cell_under }

const lifetime: F32 = 25

// Past this many, the oldest go early.
const most_prints = 1200

pub data Print { at: Vec2, age: F32 = 0 }

// `last_at` is where the spider was when it last left any.
pub type Tracks { pub readonly prints: List<Print> = [], last_at: Vec2 }

pub fn Tracks.new(at: Vec2) -> Tracks { Tracks { last_at: at } }

// Leaves prints under the feet, each time that the spider has gone a stride.
pub fn Tracks.tread(edit self, at: Vec2, feet: [Vec2]) {
  if (at - @last_at).length() < 3.3 { return }

  @last_at = at
  for foot in feet { @prints.push(Print { at: foot }) }
  @prints.remove_range(0, max(@prints.size - most_prints, 0))
}

// The wind fills prints in, and a slide wipes them out. Bare rock takes none.
pub fn Tracks.weather(edit self, sand: Sand, seconds: F32) {
  for edit print in @prints { print.age += seconds }
  @prints.retain(print => {
    cell = cell_under(print.at)
    print.age < lifetime and sand.resting[cell] > 0 and sand.rolling[cell] == 0
  })
}

pub fn Print.quad(self) -> Quad { Quad.square(@at, 0.5) }

// What to multiply the sand's color by, at a place in the print's quad.
pub fn Print.tint_at(self, uv: Vec2) -> Rgba {
  depth = smoothstep(0.45, 0.1, (uv - 0.5).length()) * smoothstep(lifetime, 0, @age)
  gray(1).mix(rgb(0.52, 0.44, 0.5), depth).opaque()
}
