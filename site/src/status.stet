// The figures that the page shows, as they stand at one moment.
import ./dunes { Dune }
import ./sand
import ./world { World }

// `stones` says which of them count, from left to right.
pub data Status {
  dune: Dune,
  stones: List<Bool>,
  cheers: Int,
  rolls: Int,
  won_in: Int?,
  is_still: Bool,
  is_watching: Bool,
  resting: Int,
  rolling: Int,
}

pub fn Status.new(world: World, is_watching: Bool = false) -> Status {
  claim result.resting + result.rolling == world.game.sand.total
  claim result.stones.size == world.game.stones.size
  claim every k, stone in world.game.stones { result.stones[k] == stone.is_bare(world.game.sand) }
  claim never panics

  game = world.game
  Status {
    dune: world.dune,
    stones: game.stones.map(stone => stone.is_bare(game.sand)),
    cheers: world.cheers.count,
    rolls: game.rolls,
    won_in: game.won_in,
    is_still: game.is_still(),
    is_watching,
    resting: sand.count(game.sand.resting),
    rolling: sand.count(game.sand.rolling),
  }
}

pub fn Status.bare_stones(self) -> Int { @stones.count(is_bare => is_bare) }

// A line of advice that suits how far the player has got.
pub fn Status.hint(self) -> Str? {
  if @is_watching {
    return "The spider is playing by itself. Press the slope to play."
  }

  if @rolls == 0 {
    return "Press the slope to roll the spider from there. Bare every ringed stone."
  }

  if not @is_still { return none }
  if @rolls == 1 {
    return "Pale drifts are deep. A slide that reaches one eats uphill and spreads."
  }

  if @rolls == 2 { return "A stone counts only with no grain left on it." }
  if @rolls >= @dune.par + 5 {
    return "Heaped sand is slow to shift. You can always start over."
  }

  none
}

pub fn verdict(rolls: Int, par: Int) -> Text {
  if rolls < par { return "{par - rolls} under par!" }
  if rolls == par { "That's par." } else { "Par is {par}." }
}
