// One try at one dune: its sand, its stones, the wheel, and the count of rolls.
import shading { Vec2 }
import ./grid { Cell, are_touching, cell_count }
import ./sand { Sand }
import ./slope
import ./stones { Stone }
import ./tally { one_more }
import ./terrain { Terrain, cell_under }
import ./wheel { Wheel }

// The wheel moves at every step, and the sand at every other one.
pub const steps_per_second = 60

// `won_in` is how many rolls had been made when the dune first came to rest with every stone bare.
// The player may go on rolling after that, for the fun of it.
pub type Game {
  pub readonly terrain: Terrain,
  pub readonly sand: Sand,
  pub readonly stones: List<Stone>,
  pub readonly wheel: Wheel? = none,
  pub readonly rolls: Int = 0,
  pub readonly won_in: Int? = none,
  is_sliding: Bool = false,
  is_sands_turn: Bool = false,
}
  // Nothing that happens in a game adds a grain, removes one or moves a stone or the bed.
  claim every method { @sand.total == old @sand.total }
  claim every method { @stones == old @stones and @sand.bed == old @sand.bed }
  // A game is never still while a grain is rolling, or any sand is past the starting angle.
  claim if @is_still() { @sand.is_at_rest() }
  // Only a step moves sand or wins, so a method that's added later can't go around its claims.
  claim every method except [step] { @sand == old @sand and @won_in == old @won_in }
  // Only a release brings out the wheel or counts as a roll.
  claim every method except [release] {
    @rolls == old @rolls and if old @wheel is none { @wheel is none }
  }

pub fn Game.new(terrain: Terrain, stone_count: Size) -> Game {
  claim result.is_still() and result.rolls == 0 and result.won_in is none

  sand = terrain.sand()
  Game { terrain, stones: stones.bury(stone_count, terrain, sand), sand }
}

pub fn Game.is_still(self) -> Bool { @wheel is none and not @is_sliding }

pub spec fn Game.is_under_wheel(self, cell: Cell) -> Bool {
  @wheel is some(wheel) and are_touching(cell, cell_under(wheel.at))
}

// Whether the wheel is standing on a cell, and has yet to move.
pub spec fn Game.has_wheel_poised_on(self, cell: Cell) -> Bool {
  @wheel is some(wheel)
    and cell_under(wheel.at) == cell
    and wheel.velocity == Vec2.zero()
    and wheel.steps == 0
}

// Sets the wheel rolling from a cell, unless it's rolling already.
pub fn Game.release(edit self, cell: Cell) {
  claim @rolls == old @rolls + (if old @wheel is none { 1 } else { 0 })
  claim if old @wheel is none { @has_wheel_poised_on(cell) } else { identical(self, old self) }

  if @wheel is not none { return }

  // On a still dune the turns start afresh, so that a roll's result doesn't depend on its timing.
  if not @is_sliding { @is_sands_turn = false }
  @wheel = Wheel(cell)
  @rolls = one_more(@rolls)
}

pub fn Game.step(edit self) {
  // A resting grain starts moving only when the wheel or other grains strike it, or when its slope
  // has passed the starting angle.
  claim every cell in 0..cell_count {
    if @sand.resting[cell] < (old @sand.resting)[cell] {
      (old @sand.rolling)[cell] > 0
        or slope.is_past_starting_angle((old @sand).heights(), cell)
        or (old self).is_under_wheel(cell)
    }
  }

  // Nothing else can put rolling grains in a cell, so every slide leads back to the wheel or to
  // the starting angle, one neighbor at a time.
  claim every cell in 0..cell_count {
    if @sand.rolling[cell] > 0 {
      (old self).is_under_wheel(cell)
        or any from in 0..cell_count { are_touching(cell, from) and (old @sand).is_stirring(from) }
    }
  }

  // The game is won only as a slide ends with every stone bare, and the score is the number of
  // rolls.
  claim if @won_in != old @won_in {
    old @won_in is none
      and @won_in == @rolls
      and @is_still()
      and not (old self).is_still()
      and every stone in @stones { stone.is_bare(@sand) }
  }

  // A slide isn't over while a grain is rolling, or any sand is past the starting angle. Once it
  // is, the game is won if every stone is bare.
  claim if @is_still() and not (old self).is_still() {
    @sand.is_at_rest()
      and (@won_in is not none or not every stone in @stones { stone.is_bare(@sand) })
  }

  // Until then the sand has every other turn, and whatever is past the starting angle gives way.
  claim (old self).is_still() or @is_sands_turn != old @is_sands_turn
  claim every cell in 0..cell_count {
    before = old @sand
    if old @is_sands_turn
        and before.resting[cell] > 0
        and slope.is_past_starting_angle(before.heights(), cell) {
      @sand.resting[cell] < before.resting[cell]
    }
  }

  // The wheel strikes the sand under it, and goes on from there until it stops by itself.
  claim if old @wheel is some(wheel) {
    middle = cell_under(wheel.at)
    (@sand.rolling[middle] >= wheel.force() or @sand.resting[middle] == 0)
      and identical(@wheel, wheel.rolled(@sand))
  }

  claim never panics
  claim terminates

  if @is_still() { return }
  if @is_sands_turn { @is_sliding = @sand.step() }
  @is_sands_turn = not @is_sands_turn
  if @wheel is some(rolling) {
    wheel.strike(edit @sand, cell_under(rolling.at), rolling.force())
    @wheel = rolling.rolled(@sand)
    @is_sliding = true
  }

  if @is_still() and @won_in is none and @stones.all(stone => stone.is_bare(@sand)) {
    @won_in = @rolls
  }
}

// Whether `after` is this game one step later, with the wheel then released from `cell` if there
// is one. It lets the claims of other modules say that nothing else has been done to a game.
pub spec fn Game.leads_to(self, after: Game, cell: Cell?) -> Bool {
  var game = copy self
  game.step()
  if cell is some(from) { game.release(from) }
  identical(game, after)
}
