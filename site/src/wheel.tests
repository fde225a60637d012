import ./grid { cell_at, column_of, row_of }

// A slope that levels out at row 100, and may also fall toward the right.
fn ramp(fall_across: Int, fall_down: Int) -> Sand {
  bed = List.filled_by(cell_count, cell => {
    i32(max(100 - row_of(cell), 0) * fall_down - column_of(cell) * fall_across)
  })

  Sand.new(bed, List.filled(cell_count, u32(200)))
}

fn end_of(places: [Vec2]) -> Vec2 { places[places.size - 1] }

test "a wheel rolls straight down a straight slope, and runs out onto the flat" {
  places = path(ramp(0, 620), cell_at(100, 20))
  expect places.all(at => at.x == 100.5)
  expect 108 < end_of(places).y < 125
  expect 180 < places.size < 360
}

test "it follows the fall of the ground sideways" {
  places = path(ramp(300, 600), cell_at(100, 20))
  halfway = places.first_where(at => at.y >= 60.5) else panic("it stopped short")
  expect 119.5 < halfway.x < 121.5
}

test "on level ground it falls over where it stands" {
  expect path(ramp(0, 0), cell_at(100, 20)).all(at => at == vec2(100.5, 20.5))
}

test "it stops before the edge of the grid" {
  expect 250 < end_of(path(ramp(600, 0), cell_at(200, 20))).x < 254
}

test "it strikes hardest under its middle, and harder as it speeds up" {
  var sand = ramp(0, 0)
  strike(edit sand, cell_at(100, 20), 80)
  expect sand.rolling[cell_at(98, 20)..=cell_at(102, 20)] == [0, 40, 80, 40, 0]
  expect sand.rolling[cell_at(98, 21)..=cell_at(102, 21)] == [0, 20, 40, 20, 0]
  expect Wheel { at: vec2(9, 9), velocity: vec2(0, 0.5) }.force() == 90
  expect Wheel { at: vec2(9, 9) }.force() == 27
}
