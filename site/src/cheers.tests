import ./game { bare_stones, plain_game }
import ./grid { cell_at }

test "a stone is cheered as it's bared, and the cheer fades" {
  var game = plain_game([60, 190]), cheers = Cheers(game)
  game.release(cell_at(190, 20))
  while bare_stones(game) == 0 {
    expect cheers.count == 0 and not game.is_still()
    game.step()
    cheers.step(game)
  }

  expect cheers.count == 1 and cheers.strength(0) == 0 and cheers.strength(1) == 1
  for _ in 0..10 * steps_per_second {
    game.step()
    cheers.step(game)
  }

  expect cheers.count == 1 and cheers.strength(1) == 0
}
