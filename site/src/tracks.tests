import shading { vec2 }
import ./game { plain_game }

test "prints come a stride apart, and go with a slide or with time" {
  var sand = plain_game([]).sand, tracks = Tracks(vec2(0, 50))
  for x in 0..=10 { tracks.tread(vec2(F32(x), 50), [vec2(F32(x), 55)]) }
  expect tracks.prints.map(print => print.at.x) == [4, 8]

  sand.strike(cell_under(vec2(4, 55)), 1)
  tracks.weather(sand, 20)
  expect tracks.prints.map(print => print.at.x) == [8]
  tracks.weather(sand, 6)
  expect tracks.prints.is_empty()
}
