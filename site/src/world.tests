import ./grid { cell_at, column_of, row_of }

fn run_for(edit world: World, seconds: F64) {
  for _ in 0..(seconds / step_seconds).to_int_clamped() { world.step() }
}

// Where a cell is, in a window that has the dune's own shape.
pub fn point_of(column: Int, row: Int) -> Vec2 {
  center_of(cell_at(column, row)) / vec2(grid.columns, grid.rows)
}

test "the spider follows the pointer, and its walking disturbs nothing" {
  var world = World()
  world.point_at(point_of(60, 70))
  run_for(edit world, 4.0)
  expect world.spider.at == vec2(60.5, 70.5)
  expect world.game == World().game
}

test "the wheel starts from the cell that was pressed, even if the pointer moves on" {
  var world = World()
  world.point_at(point_of(60, 70))
  world.roll()
  world.point_at(point_of(200, 40))
  world.roll()
  for _ in 0..90 {
    if world.game.wheel is none { world.step() }
  }

  expect world.game.wheel?.at == vec2(60.5, 70.5) and world.spider.fold == 1
  world.roll()
  run_for(edit world, 12.0)
  expect world.game.rolls == 1 and world.spider.fold == 0
}

test "an aim that's off the face is moved onto it" {
  var world = World()
  world.point_at(vec2(each(-1.0, 0.5, 2.0), each(-1.0, 0.02, 0.98, 2.0)))
  aim = world.aim else panic("there's no aim")
  expect 4 <= column_of(aim) <= 251 and 15 <= row_of(aim) <= 121
}

test "the arrow keys move the aim as the window shows it, even on its side" {
  var world = World()
  world.point_at(point_of(60, 70))
  world.nudge_aim(vec2(3, 0))
  expect world.aim == cell_at(63, 70)
  world.resize(0.5)
  world.nudge_aim(vec2(3, 0))
  expect world.aim == cell_at(63, 73)
}

test "starting a dune forgets the last one's rolls, but not the time of day" {
  var world = World()
  world.roll()
  run_for(edit world, 1.0)
  sky = world.sky()
  world.start(:gullies)
  expect world.game == Dune.gullies.new_game() and world.can_roll()
  expect world.sky() == sky
}

test "the arrow keys can't take the aim out of a narrow window" {
  var world = World()
  world.resize(1)
  for _ in 0..100 { world.nudge_aim(vec2(-2, 0)) }
  expect world.aim.map(cell => column_of(cell)) == 31
}
