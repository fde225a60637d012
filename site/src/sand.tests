import ./grid { cell_at, column_of, row_of }

// An even layer of sand on a straight slope, which levels out at row 120.
fn ramp(fall: Int, depth: u32) -> Sand {
  Sand.new(
    List.filled_by(cell_count, cell => i32(max(120 - row_of(cell), 0) * fall)),
    List.filled(cell_count, depth),
  )
}

fn strike_patch(edit sand: Sand, column: Int, row: Int) {
  for k in 0..9 {
    sand.strike(cell_at(column + k % 3 - 1, row + k / 3 - 1), 500)
  }
}

fn settle(edit sand: Sand) {
  for _ in 0..1000 {
    if not sand.step() { return }
  }

  panic("the sand never came to rest")
}

fn bare_width(sand: Sand, row: Int) -> Int {
  List.filled_by(grid.columns, column => cell_at(column, row)).count(cell => sand.is_bare(cell))
}

test "sand just short of the starting angle stays where it is" {
  var sand = ramp(740, 100)
  expect not sand.step()
  expect sand.resting.all(grains => grains == 100)
}

test "sand stays on a ridge, whichever way that runs, and on a slope that meets a wall" {
  (across, down, top) = each((740, 0, 128), (0, 740, 0), (444, 592, 128), (740, 0, 0))
  bed = List.filled_by(cell_count, cell => {
    i32(-(column_of(cell) - top).abs() * across - (row_of(cell) - 70).abs() * down)
  })

  var sand = Sand.new(bed, List.filled(cell_count, u32(100)))
  expect not sand.step()
}

test "one rolling grain brings down sand that has little to lean on" {
  bed = List.filled_by(cell_count, cell => i32(-(column_of(cell) - 128).abs() * 700))
  var sand = Sand.new(bed, List.filled(cell_count, u32(100)))
  sand.strike(cell_at(128, 70), 1)
  _ = sand.step()
  expect sand.resting[cell_at(128, 70)] == 0 and sand.resting[cell_at(128, 71)] == 100
}

test "sand just past the starting angle slides with no help" {
  var sand = ramp(741, 100)
  expect sand.step()
  settle(edit sand)
  expect bare_width(sand, 40) == grid.columns
}

test "on a thin layer, a blow starts a slide that widens downhill and spares what's above" {
  var sand = ramp(630, 80)
  for row in 30..40 { strike_patch(edit sand, 128, row) }
  settle(edit sand)
  expect bare_width(sand, 27) == 0
  expect 0 < bare_width(sand, 45) < bare_width(sand, 70) < bare_width(sand, 100) < 80
  expect sand.resting[cell_at(128, 120)] > 500
  expect count(sand.resting) == 80 * cell_count
}

test "on a thick layer, the slide also eats its way uphill" {
  var sand = ramp(630, 300)
  strike_patch(edit sand, 128, 70)
  for _ in 0..40 { _ = sand.step() }
  expect sand.resting[cell_at(128, 58)] == 0
  expect sand.resting[cell_at(128, 40)] == 300
}

test "below the stopping angle, a blow only makes a dent" {
  var sand = ramp(400, 80)
  strike_patch(edit sand, 128, 30)
  settle(edit sand)
  expect sand.resting[cell_at(128, 29)] < 80
  expect sand.resting[cell_at(0, 55)..].all(grains => grains == 80)
}

test "rolling grains move one cell at most, and never up a slope" {
  var sand = ramp(630, 1000)
  sand.strike(cell_at(128, 30), 100)
  _ = sand.step()
  reached = List.filled_by(cell_count, cell => cell).filter(cell => sand.rolling[cell] > 0)
  expect reached.has(cell_at(128, 31))
  expect reached.all(cell => 127 <= column_of(cell) <= 129 and 29 <= row_of(cell) <= 31)
  expect not reached.has(cell_at(128, 29))
}

test "a slide against a wall loses nothing" {
  column = each(0, 255)
  var sand = ramp(630, 80)
  for row in 0..10 { strike_patch(edit sand, column, row) }
  for _ in 0..60 { _ = sand.step() }
  expect count(sand.rolling) > 0
  expect count(sand.resting) + count(sand.rolling) == 80 * cell_count
}
