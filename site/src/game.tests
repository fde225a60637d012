import ./grid { cell_at }

const sample = Terrain { seed: 2, ribs: 12, ledges: 180, drifts: 10 }

// Releases the wheel, and waits for everything to stop, which has to be within a minute.
pub fn roll(edit game: Game, column: Int, row: Int) {
  game.release(cell_at(column, row))
  come_to_rest(edit game)
}

pub fn come_to_rest(edit game: Game) {
  for _ in 0..60 * steps_per_second { game.step() }
  expect game.is_still()
}

pub fn bare_stones(game: Game) -> Int { game.stones.count(stone => stone.is_bare(game.sand)) }

// An even slope with a skin of sand, and stones in the given columns of row 60.
pub fn plain_game(columns: [Int]) -> Game {
  bed = List.filled_by(cell_count, cell => i32(max(110 - grid.row_of(cell), 0) * 630))
  Game {
    terrain: sample,
    sand: Sand.new(bed, List.filled(cell_count, u32(80))),
    stones: columns.map(column => Stone { column, row: 60, radius: 3 }),
  }
}

test "nothing happens until the wheel is released" {
  var game = Game(sample, 5)
  for _ in 0..10 { game.step() }
  expect game == Game(sample, 5)
  expect game.stones.size == 5 and bare_stones(game) == 0 and game.won_in is none
}

test "the game is won when the last stone is bare, and later rolls don't change the score" {
  var game = plain_game([60, 190])
  roll(edit game, 60, 20)
  expect bare_stones(game) == 1 and game.won_in is none
  roll(edit game, 190, 20)
  expect bare_stones(game) == 2 and game.won_in == 2
  roll(edit game, 125, 20)
  expect game.rolls == 3 and game.won_in == 2
}

test "the wheel's own track is too narrow to bare a stone" {
  var game = plain_game([60])
  roll(edit game, 60, 57)
  expect 0 < game.stones[0].bare_share(game.sand) < 1
  expect bare_stones(game) == 0 and game.won_in is none
}

test "a bare stone stops counting when a later slide buries it" {
  var game = plain_game([60])
  game.stones.push(Stone { column: 190, row: 102, radius: 3 })
  roll(edit game, 190, 70)
  expect bare_stones(game) == 1
  roll(edit game, 190, 3)
  expect bare_stones(game) == 0
}

test "a second release is refused while the wheel is rolling" {
  var game = plain_game([60])
  game.release(cell_at(60, 20))
  game.step()
  game.release(cell_at(190, 20))
  expect game.rolls == 1 and game.wheel?.at.x == 60.5
}

// Releases the wheel, and waits only until it has stopped, which leaves the sand still sliding.
fn roll_in_haste(edit game: Game, column: Int, row: Int) {
  game.release(cell_at(column, row))
  while game.wheel is not none { game.step() }
  expect sand.count(game.sand.rolling) > 0 and not game.is_still()
}

test "a roll made during a slide counts, and the dune is won when both have ended" {
  var game = plain_game([60, 190])
  roll_in_haste(edit game, 60, 20)
  roll_in_haste(edit game, 190, 20)
  expect game.rolls == 2 and game.won_in is none
  come_to_rest(edit game)
  expect bare_stones(game) == 2 and game.won_in == 2
}

test "a roll made during a slide counts even if the first slide would have been enough" {
  var hasty = plain_game([60])
  roll_in_haste(edit hasty, 60, 20)
  expect bare_stones(hasty) == 1 and hasty.won_in is none

  var patient = copy hasty
  come_to_rest(edit patient)
  roll(edit hasty, 190, 20)
  expect patient.won_in == 1 and hasty.won_in == 2
}

test "a roll made during a slide can bury the last stone again, and then the dune was never won" {
  var hasty = plain_game([])
  hasty.stones.push(Stone { column: 190, row: 102, radius: 3 })
  roll_in_haste(edit hasty, 190, 70)

  var patient = copy hasty
  come_to_rest(edit patient)
  roll(edit hasty, 190, 3)
  expect patient.won_in == 1
  expect bare_stones(hasty) == 0 and hasty.rolls == 2 and hasty.won_in is none
}

test "a slide changes what the same roll does next time" {
  var game = Game(sample, 5)
  start = copy game.sand.resting
  roll(edit game, 140, 30)
  after_first = copy game.sand.resting
  roll(edit game, 140, 30)
  expect changed_cells(start, after_first) > 1000
  expect changed_cells(after_first, game.sand.resting) < changed_cells(start, after_first) / 2
}

fn changed_cells(before: [u32], after: [u32]) -> Int {
  List.filled_by(cell_count, cell => before[cell] != after[cell]).count(differs => differs)
}

test "a roll from anywhere, even a corner, comes to rest with no slope past the starting angle" {
  var game = Game(sample, 5)
  (column, row) = each((0, 0), (255, 143), (3, 40), (252, 40), (100, 5), (120, 135))
  roll(edit game, column, row)
  var sand = copy game.sand
  expect not sand.step()
  expect sand == game.sand
}
