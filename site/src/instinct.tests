import ./dunes { Dune }
import ./game { roll }
import ./grid { column_of, row_of }

// This is the evidence that a player who misses par isn't left with a stone that can't be reached.
test "going for one stone at a time clears every dune in the end" {
  set_time_limit(3m)
  var game = each(Dune.all).new_game(), rng = random.new(1)
  while choose(game, edit rng) is some(cell) {
    roll(edit game, column_of(cell), row_of(cell))
    expect game.rolls <= 12
  }

  expect game.won_in == game.rolls
}
