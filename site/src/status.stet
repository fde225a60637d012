// The figures that the page shows, as they stand at one moment.
import shading { Vec2 }
import ./dunes { Dune }
import ./framing { Framing }
import ./game { Game }
import ./history { Mark }
import ./sand
import ./session { Session }
import ./stones { Stone }

// `stones` says which of them count, from left to right. `score` is the number of rolls that the
// person's game was won in, and is none while they watch. `unaided_score`, which is what sets a
// record, is none too if the spider made any of those rolls.
pub data Status {
  dune: Dune,
  stones: List<Bool>,
  stone_places: List<Stone>,
  cheers: Int,
  rolls: Int,
  score: Int?,
  unaided_score: Int?,
  is_still: Bool,
  is_watching: Bool,
  is_hurried: Bool,
  can_take_back: Bool,
  resting: Int,
  rolling: Int,
  marks: List<Mark>,
  sights: List<Vec2>,
  framing: Framing,
}

pub fn Status.new(session: Session) -> Status {
  spec shown = session.world.game
  claim result.resting + result.rolling == shown.sand.total
  claim result.resting == shown.sand.resting.sum() and result.rolls == shown.rolls
  claim result.stones.size == shown.stones.size
  claim every k, stone in shown.stones { result.stones[k] == stone.is_bare(shown.sand) }
  claim if session.is_watching() {
    result.score is none and result.marks.is_empty()
  } else {
    result.score == session.own_game().won_in and result.dune == session.own_dune()
  }

  claim if result.score is some(rolls) and session.own_history().is_unaided(rolls) {
    result.unaided_score == rolls
  } else {
    result.unaided_score is none
  }

  claim never panics

  world = session.world
  game = world.game
  score = if session.is_watching() { none } else { game.won_in }
  Status {
    dune: world.dune,
    stones: game.stones.map(stone => stone.is_bare(game.sand)),
    stone_places: game.stones,
    cheers: world.cheers.count,
    rolls: game.rolls,
    score,
    unaided_score: if score is some(rolls) and world.history.is_unaided(rolls) {
      rolls
    } else {
      none
    },
    is_still: game.is_still(),
    is_watching: session.is_watching(),
    is_hurried: session.is_hurried,
    can_take_back: session.is_watching() or world.can_take_back(),
    resting: sand.count(game.sand.resting),
    rolling: sand.count(game.sand.rolling),
    marks: if session.is_watching() { [] } else { world.history.marks() },
    sights: world.sights(),
    framing: world.framing,
  }
}

// The score to note in the records, if the last frame didn't have it already.
pub fn Status.new_score(self, last: Status?) -> Int? {
  claim result is none or result == @unaided_score

  // No win is missed.
  claim result == @unaided_score
    or (last is some(it) and it.dune == @dune and it.unaided_score == @unaided_score)

  if last?.dune == @dune and last?.unaided_score == @unaided_score { none } else { @unaided_score }
}

pub fn Status.bare_stones(self) -> Int { @stones.count(is_bare => is_bare) }

const hint_to_wait = "Every stone is bare. Wait for the sand to settle to clear the dune."

// A line of advice that suits how far the player has got.
pub fn Status.hint(self) -> Str? {
  if @is_watching {
    return "The spider is playing by itself. Press the slope to get your own game back."
  }

  if @score is none and not @is_still and @stones.all(is_bare => is_bare) { return hint_to_wait }
  if @rolls == 0 {
    return "Press the slope to roll the spider from there. Bare every ringed stone."
  }

  if not @is_still { return none }
  if @rolls == 1 {
    return "Pale drifts are deep. A slide that reaches one eats uphill and spreads."
  }

  if @rolls == 2 { return "A stone counts only with no grain left on it." }
  if @rolls >= @dune.par + 5 {
    return "Heaped sand is slow to shift. You can always start over."
  }

  none
}

pub proof fn a_waiting_win_is_announced(session: Session, sliding: Game) {
  spec game = session.own_game()
  spec status = Status(session)
  spec looks_won = not session.is_watching()
    and every stone in game.stones { stone.is_bare(game.sand) }
  spec is_told_to_wait = status.hint() == hint_to_wait

  // The person is told to wait exactly when their own win is waiting on the slide.
  claim is_told_to_wait == (looks_won and game.won_in is none and not game.is_still())

  // No step of a slide, even its last, leaves their dune looking won with nothing said.
  claim if looks_won and not sliding.is_still() and sliding.leads_to(game, none) {
    status.score is not none or is_told_to_wait
  }
}

pub fn verdict(rolls: Int, par: Int) -> Text {
  if rolls < par { return "{par - rolls} under par!" }
  if rolls == par { "That's par." } else { "Par is {par}." }
}
