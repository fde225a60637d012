// Notices when a stone starts to count, so that the picture and the sound can celebrate it.
import ./game { Game, steps_per_second }
import ./tally { one_more }

// A stone at the edge of a slide can be bared and covered several times a second, so a cheer has to
// finish before another begins.
const cheer_steps = steps_per_second * 3 / 2

data Cheer { was_bare: Bool, steps_left: Size = 0 }

// `count` is how many cheers there have been.
pub type Cheers { by_stone: List<Cheer>, pub readonly count: Int = 0 }

pub fn Cheers.new(game: Game) -> Cheers {
  claim result.stone_count() == game.stones.size

  Cheers { by_stone: game.stones.map(stone => Cheer { was_bare: stone.is_bare(game.sand) }) }
}

pub spec fn Cheers.stone_count(self) -> Int { @by_stone.size }

pub fn Cheers.step(edit self, game: Game) {
  proved require @stone_count() == game.stones.size

  claim @stone_count() == (old self).stone_count()

  // There's never a cheer unless a stone is completely bare.
  claim if @count != old @count {
    any stone in game.stones { stone.is_bare(game.sand) }
  }

  for k, edit cheer in @by_stone {
    cheer.steps_left = max(cheer.steps_left - 1, 0)
    if game.is_still() { continue }

    is_bare = game.stones[k].is_bare(game.sand)
    if is_bare and not cheer.was_bare and cheer.steps_left == 0 {
      cheer.steps_left = cheer_steps
      @count = one_more(@count)
    }

    cheer.was_bare = is_bare
  }
}

// It's 1.0 as the stone starts to count, and fades to 0.0.
pub fn Cheers.strength(self, stone: Size) -> F32 { F32(@by_stone[stone].steps_left) / cheer_steps }
