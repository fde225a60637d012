// What it takes to go back on the rolls of one game.
import ./game { Game }
import ./grid { Cell }

const most_kept = 30

// `before` is the whole game, as it was just before the wheel was released from `cell`.
pub data Roll { cell: Cell, before: Game }

// `kept` has the rolls that can be taken back, with the latest last.
pub type History { pub readonly kept: List<Roll> = [] }
  claim @kept.size <= 30

pub fn History.new() -> History { History {} }

// Releases the wheel in a game, and keeps the way back.
pub fn History.release(edit self, edit game: Game, cell: Cell) {
  if @kept.size == most_kept { _ = @kept.remove(0) }
  @kept.push(Roll { cell, before: game })
  game.release(cell)
}

// Puts a game back to just before its latest roll, and returns the cell that it was made from.
pub fn History.take_back(edit self, edit game: Game) -> Cell? {
  Roll { cell, before } = try @kept.pop()
  game = before
  cell
}
