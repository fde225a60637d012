import random
import ./game { come_to_rest, roll }
import ./grid { cell_at }
import ./sand
import ./terrain { center_of }

// The column and row of each release.
table solution(dune: Dune) -> List<(Int, Int)> {
  :first_slip     => [(93, 27), (178, 20)]
  :gullies        => [(178, 22), (34, 23), (64, 22)]
  :soft_pillows   => [(52, 25), (70, 23), (190, 38)]
  :one_blow       => [(77, 22)]
  :long_wall      => [(118, 37), (35, 24), (178, 21)]
  :bare_ribs      => [(64, 22), (178, 28), (58, 22), (142, 25)]
  :seven_sleepers => [(118, 25), (214, 20), (64, 25)]
  :staircase      => [(86, 62), (154, 26), (190, 25)]
  :great_fall     => [(118, 31), (218, 25), (98, 28)]
}

test "every dune starts at rest, with all of its stones buried" {
  dune = each(Dune.all)
  game = dune.new_game()
  expect game.stones.size == dune.stones
  expect game.stones.all(stone => stone.bare_share(game.sand) == 0)

  var sand = copy game.sand
  expect not sand.step()
}

test "every dune can be won in par, from places that a player can aim at" {
  set_time_limit(2m)
  dune = each(Dune.all)
  var game = dune.new_game()
  for (column, row) in solution(dune) {
    expect game.terrain.nearest_on_face(center_of(cell_at(column, row))) == cell_at(column, row)
    roll(edit game, column, row)
  }

  expect game.won_in == dune.par
}

// The claims can't show that slides end, least of all when several run into each other.
test "rolls from anywhere at any time all come to rest, and are all counted" (
  dune: Dune,
  seed: u16,
) {
  set_time_limit(5m)
  var game = dune.new_game(), rng = random.new(seed), rolls = 0
  grains = sand.count(game.sand.resting)
  for _ in 0..4 {
    if game.wheel is none { rolls += 1 }
    game.release(rng.below(grid.cell_count))
    for _ in 0..rng.below(400) {
      was = game.wheel?.at
      game.step()

      // It strikes three cells across, so at this speed it skips none.
      if was is some(from) and game.wheel is some(wheel) { expect (wheel.at - from).length() < 2 }
    }
  }

  come_to_rest(edit game)
  expect game.rolls == rolls and sand.count(game.sand.resting) == grains
}

test "the dunes go round in order" {
  expect Dune.first_slip.number() == 1 and Dune.first_slip.next() == :gullies
  expect Dune.great_fall.next() == :first_slip
}
