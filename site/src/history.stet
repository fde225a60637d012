// What it takes to go back on the rolls of one game, and the marks that show where they began.
import ./game { Game }
import ./grid { Cell }

const most_kept = 30
const most_abandoned = 5

// `before` is the whole game, as it was just before the wheel was released from `cell`.
pub data Roll { cell: Cell, before: Game }

// A cell whose roll was taken back, and whether one has been made from it since.
data Abandoned { cell: Cell, is_retried: Bool = false }

// A mark with no number is hollow.
pub data Mark { cell: Cell, number: Int? }

// `kept` has the rolls that can be taken back. In both lists the latest is last.
pub type History { pub readonly kept: List<Roll> = [], abandoned: List<Abandoned> = [] }
  claim @kept.size <= 30 and @abandoned.size <= 5

pub fn History.new() -> History { History {} }

// Releases the wheel in a game, and keeps the way back.
pub fn History.release(edit self, edit game: Game, cell: Cell) {
  if @kept.size == most_kept { _ = @kept.remove(0) }
  @kept.push(Roll { cell, before: game })
  for edit place in @abandoned {
    if place.cell == cell { place.is_retried = true }
  }

  game.release(cell)
}

// Puts a game back to just before its latest roll, and returns the cell that it was made from.
pub fn History.take_back(edit self, edit game: Game) -> Cell? {
  Roll { cell, before } = try @kept.pop()
  game = before
  @abandoned.retain(place => place.cell != cell)
  if @abandoned.size == most_abandoned { _ = @abandoned.remove(0) }
  @abandoned.push(Abandoned { cell })
  cell
}

// They're in the order to draw them in.
pub fn History.marks(self) -> List<Mark> {
  var marks = List<Mark>()
  for place in @abandoned {
    if not place.is_retried { marks.push(Mark { cell: place.cell, number: none }) }
  }

  for k, roll in @kept {
    if @kept[k + 1..].any(later => later.cell == roll.cell) { continue }
    marks.push(Mark { cell: roll.cell, number: roll.before.rolls + 1 })
  }

  marks
}
