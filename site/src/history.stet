// What it takes to go back on the rolls of one game, and the marks that show where they began.
import ./game { Game }
import ./grid { Cell }
import ./replay { Turn, one_step_later, released, replay }

const most_kept = 30
const most_abandoned = 5

// `before` is the whole game, as it was just before the wheel was released from `cell`.
pub data Roll { cell: Cell, number: Int, before: Game }

// A cell whose roll was taken back, and whether one has been made from it since.
data Abandoned { cell: Cell, is_retried: Bool = false }

// A mark with no number is hollow.
pub data Mark { cell: Cell, number: Int? }

// `kept` has the rolls that can be taken back, and `turns` has every roll that hasn't been, since
// the game's `start`. In each list the latest is last. The first `sealed` rolls can never be taken
// back. `spiders_first_roll` is the number of the first that was taken over from the spider, if any
// was.
pub type History {
  pub readonly kept: List<Roll> = [],
  abandoned: List<Abandoned> = [],
  pub readonly sealed: Int = 0,
  pub readonly spiders_first_roll: Int? = none,
  pub readonly start: ProofOnly<Game>,
  pub readonly turns: ProofOnly<List<Turn>> = proof_only([]),
}
  claim @kept.size <= 30 and @kept.size <= @turns.size and @abandoned.size <= 5
  claim 0 <= @sealed <= @turns.size - @kept.size
  claim if @spiders_first_roll is some(number) { 1 <= number <= @sealed }
  claim every method except [seal] { @is_sealed_like(old self) }
  claim @start.is_still()
  claim every method { identical(@start, old @start) }
  // What's kept for a roll is the game that the rolls before it make by themselves.
  claim every k, roll in @kept {
    earlier = @turns.size - @kept.size + k
    identical(roll.before, replay(@start, @turns[..earlier]))
      and roll.before.rolls == earlier
      and roll.cell == @turns[earlier].cell
      and roll.number == earlier + 1
  }

pub fn History.new(start: Game) -> History {
  proved require start.is_still()

  History { start: proof_only(start) }
}

// Whether a game is just what these rolls make of its start.
pub spec fn History.explains(self, game: Game) -> Bool {
  identical(game, replay(@start, @turns)) and game.rolls == @turns.size
}

pub spec fn History.cells(self) -> [Cell] { @turns.map(turn => turn.cell) }

// Whether they have the same rolls and marks, and go back equally far. One may be later in time.
pub spec fn History.matches(self, other: History) -> Bool {
  @cells() == other.cells()
    and identical(@kept, other.kept)
    and identical(@abandoned, other.abandoned)
    and @is_sealed_like(other)
}

pub spec fn History.is_sealed_like(self, other: History) -> Bool {
  @sealed == other.sealed and @spiders_first_roll == other.spiders_first_roll
}

// Whether none of the game's first so many rolls is one that was taken over from the spider.
pub fn History.is_unaided(self, rolls: Int) -> Bool {
  if @spiders_first_roll is some(number) { rolls < number } else { true }
}

pub fn History.step(edit self, edit game: Game) {
  proved require @explains(game)

  claim @explains(game) and (old game).leads_to(game, none)
  claim @matches(old self)

  game.step()
  @turns = proof_only(one_step_later(@turns))
}

// Releases the wheel in a game, and keeps the way back.
pub fn History.release(edit self, edit game: Game, cell: Cell) {
  proved require @explains(game) and game.wheel is none

  claim @explains(game) and @cells() == (old self).cells() + [cell]
  claim identical(game, released(old game, cell))
  claim @kept.size == min(old @kept.size + 1, 30)
  claim identical(@kept[@kept.size - 1].before, old game)

  before = copy game
  game.release(cell)
  if @kept.size == most_kept { _ = @kept.remove(0) }
  @kept.push(Roll { cell, number: game.rolls, before })
  @turns = proof_only(@turns + [Turn { cell, steps: 0 }])
  for edit place in @abandoned {
    if place.cell == cell { place.is_retried = true }
  }
}

// Puts a game back to just before its latest roll, and returns the cell that it was made from.
pub fn History.take_back(edit self, edit game: Game) -> Cell? {
  proved require @explains(game)

  claim @explains(game)
  claim (result is none) == old @kept.is_empty()
  claim if result is not none { @turns == (old @turns)[..old @turns.size - 1] }

  Roll { cell, before, .. } = try @kept.pop()
  game = before
  @turns = proof_only(@turns[..@turns.size - 1])
  @abandoned.retain(place => place.cell != cell)
  if @abandoned.size == most_abandoned { _ = @abandoned.remove(0) }
  @abandoned.push(Abandoned { cell })
  cell
}

// Puts the rolls so far beyond taking back, and clears every mark. The spider has just made the
// latest `spiders_rolls` of them.
pub fn History.seal(edit self, game: Game, spiders_rolls: Int) {
  proved require @explains(game) and 0 <= spiders_rolls <= game.rolls

  claim @explains(game) and @turns == old @turns
  claim @sealed == game.rolls and @kept.is_empty() and @marks().is_empty()

  if @spiders_first_roll is none and spiders_rolls > 0 {
    @spiders_first_roll = game.rolls - spiders_rolls + 1
  }

  @sealed = game.rolls
  @kept.clear()
  @abandoned.clear()
}

// They're in the order to draw them in.
pub fn History.marks(self) -> List<Mark> {
  var marks = List<Mark>()
  for place in @abandoned {
    if not place.is_retried { marks.push(Mark { cell: place.cell, number: none }) }
  }

  for k, roll in @kept {
    if @kept[k + 1..].any(later => later.cell == roll.cell) { continue }
    marks.push(Mark { cell: roll.cell, number: roll.number })
  }

  marks
}
