// A game as nothing but its start and its rolls. It's only for claims, and never runs.
import ./game { Game }
import ./grid { Cell }

// A release from `cell`, and then this many steps.
pub spec data Turn { cell: Cell, steps: Int }

pub spec fn replay(start: Game, turns: [Turn]) -> Game {
  last = turns.last() else return start
  after_steps(released(replay(start, turns[..turns.size - 1]), last.cell), last.steps)
}

pub spec fn released(game: Game, cell: Cell) -> Game {
  var later = copy game
  later.release(cell)
  later
}

spec fn after_steps(game: Game, steps: Int) -> Game {
  if steps <= 0 { return game }

  var later = after_steps(game, steps - 1)
  later.step()
  later
}

pub spec fn one_step_later(turns: [Turn]) -> [Turn] {
  last = turns.last() else return []
  turns[..turns.size - 1] + [Turn { cell: last.cell, steps: max(last.steps, 0) + 1 }]
}
