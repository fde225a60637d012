// Which part of the dune a window shows.
import shading { Camera2d, Vec2, vec2 }
import ./grid { columns, rows }

// The middle of the dune, which has all of the stones, is in view whatever the window's shape.
const least_size = vec2(196, 126)

// A tall window shows the dune on its side, with downhill to the right, so that it fills a phone.
pub data Framing { camera: Camera2d, is_turned: Bool }

// `aspect` is the window's width over its height.
pub fn Framing.new(aspect: F32) -> Framing {
  wideness = max(aspect, 1 / aspect)
  filling = min(F32(rows), columns / wideness)

  // On its side none of its width is cropped, since the score and the hint lie across its ends.
  least_width = if aspect < 1 { F32(columns) } else { least_size.x }
  height = max(filling, max(least_size.y, least_width / wideness))
  size = vec2(height * wideness, height)
  camera = Camera2d { top_left: (vec2(columns, rows) - size) / 2, size }
  Framing { camera, is_turned: aspect < 1 }
}

// Swaps the axes if the dune is on its side, which converts either way between it and the window.
pub fn Framing.turn(self, point: Vec2) -> Vec2 {
  if @is_turned { vec2(point.y, point.x) } else { point }
}

// The place on the dune for a point in the window, which runs from (0, 0) to (1, 1).
pub fn Framing.place(self, point: Vec2) -> Vec2 { @camera.top_left + @turn(point) * @camera.size }

// The point in the window for a place on the dune.
pub fn Framing.point(self, place: Vec2) -> Vec2 { @turn((place - @camera.top_left) / @camera.size) }

// `short_side` is the window's, in pixels.
pub fn Framing.pixels_per_cell(self, short_side: Int) -> F64 {
  F64(short_side) / F64(@camera.size.y)
}

pub fn Framing.nearest_in_view(self, at: Vec2) -> Vec2 {
  at.max(@camera.top_left + 1).min(@camera.top_left + @camera.size - 1)
}
