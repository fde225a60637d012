import ./game { plain_game }
import ./grid { cell_at }

// A wheel that's let go at the very edge stops at once.
fn edge(row: Int) -> Cell { cell_at(0, row) }

fn roll(edit history: History, edit game: Game, row: Int) {
  history.release(edit game, edge(row))
  history.step(edit game)
  expect game.wheel is none
}

fn hollow(row: Int) -> Mark { Mark { cell: edge(row), number: none } }
fn numbered(row: Int, number: Int) -> Mark { Mark { cell: edge(row), number } }

test "on one cell the latest number shows, and the one before it comes back" {
  var game = plain_game([60]), history = History(game)
  for row in [1, 2, 1] { roll(edit history, edit game, row) }
  expect history.marks() == [numbered(2, 2), numbered(1, 3)]
  expect history.take_back(edit game) == edge(1)
  expect history.marks() == [hollow(1), numbered(1, 1), numbered(2, 2)]
}

test "only the last five different cells are hollow, less any that has been rolled from since" {
  var game = plain_game([60]), history = History(game)
  for row in [1, 2, 3, 1, 4, 5, 6, 6] {
    roll(edit history, edit game, row)
    _ = history.take_back(edit game)
  }

  expect history.marks() == [hollow(3), hollow(1), hollow(4), hollow(5), hollow(6)]
  roll(edit history, edit game, 4)
  expect history.marks() == [hollow(3), hollow(1), hollow(5), hollow(6), numbered(4, 1)]
}

test "after 31 rolls from one cell and 30 taken back, it has one hollow mark and no number" {
  var game = plain_game([60]), history = History(game)
  for _ in 0..31 { roll(edit history, edit game, 1) }
  expect history.marks() == [numbered(1, 31)]
  for _ in 0..30 { expect history.take_back(edit game) == edge(1) }
  expect history.take_back(edit game) is none
  expect game.rolls == 1 and history.marks() == [hollow(1)]
}

type Place = Int where 0 <= it < 7
type Move = roll(Place) | take_back

// The model forgets nothing, and works out the marks afresh from all that has happened.
test "the marks agree with a plain model" (moves: List<Move>, opening: Place) {
  set_time_limit(3m)
  var game = plain_game([60]), history = History(game)
  var standing = List<Int>(), most = 0, events = List<(Int, Bool)>()
  for move in List.filled_by(opening * 5, k => Move.roll(k % 7)) + moves {
    if move is :roll(row) {
      roll(edit history, edit game, row)
      standing.push(row)
      events.push((row, false))
      most = max(most, standing.size)
    } else {
      _ = history.take_back(edit game)
      if standing.size > most - 30 and standing.pop() is some(row) { events.push((row, true)) }
    }

    var expected = List<Mark>(), last_five = List<Int>()
    for (row, is_taken_back) in events.reversed() {
      if is_taken_back and not last_five.has(row) and last_five.size < 5 { last_five.push(row) }
    }

    for row in last_five.reversed() {
      if events.last_where(event => event.0 == row) == (row, true) { expected.push(hollow(row)) }
    }

    for k, row in standing {
      if k >= most - 30 and not standing[k + 1..].has(row) { expected.push(numbered(row, k + 1)) }
    }

    expect history.marks() == expected and game.rolls == standing.size
  }
}
