import ./game { steps_per_second }
import ./session { Input, release, settle, watch_until_it_rolls }

test "a new dune has every grain at rest, and no stone bare" {
  status = Status(Session(:first_slip, 1))
  expect status.stones == [false, false, false, false] and status.bare_stones() == 0
  expect status.rolling == 0 and status.resting > 80 * 256 * 144
}

test "advice keeps out of the way of a slide, and suggests starting over in the end" {
  fresh = Status(Session(:first_slip, 1))
  expect Status { ..fresh, rolls: 1, is_still: false }.hint() is none
  expect Status { ..fresh, rolls: 6 }.hint() is none
  expect Status { ..fresh, rolls: 7 }.hint()?.contains("start over") == true
}

// The spider's win was once taken for the person's, so that theirs was passed over as old news.
test "a win is noted once, even if it comes in the frame that the person stops watching" {
  set_time_limit(3m)
  var session = Session(:one_blow, 1)
  release(edit session, 77, 22)

  // Play up to the last step of the winning slide, and let the spider take that in its copy.
  var ahead = copy session
  ahead.step()
  while ahead.world.game.won_in is none {
    ahead.step()
    session.step()
  }

  playing = Status(session)
  session.apply(:watch)
  session.step()
  watching = Status(session)
  expect session.world.game.won_in == 1 and watching.new_score(playing) is none

  session.apply(:watch)
  session.step()
  back = Status(session)
  expect back.new_score(watching) == 1 and back.new_score(back) is none
}

// The spider has just released the roll that clears First Slip.
fn at_the_spiders_last_roll() -> Session {
  var session = Session(:first_slip, 1)
  session.apply(:watch)
  loop {
    while session.world.game.wheel is none { session.step() }
    released = copy session
    settle(edit session)
    if session.world.game.won_in is not none { return released }
  }
}

test "the spider's win has a result but is never noted, whenever the person plays on" {
  set_time_limit(3m)
  var session = at_the_spiders_last_roll()
  rolls = session.world.game.rolls
  if each(false, true) { settle(edit session) }
  session.apply(:play_on)
  settle(edit session)
  expect Status(session).score == rolls and Status(session).new_score(none) is none

  // Nor does a later roll make it theirs, or taking that back, or playing on once more.
  release(edit session, 220, 70)
  settle(edit session)
  expect Status(session).score == rolls and Status(session).new_score(none) is none
  for input in [Input.take_back, :watch, :play_on, :watch, :roll] {
    session.apply(input)
    expect Status(session).new_score(none) is none
  }
}

test "the spider's win isn't noted if the person adds a last roll, though the result counts that" {
  set_time_limit(3m)
  var session = at_the_spiders_last_roll()
  rolls = session.world.game.rolls
  session.apply(:play_on)
  while session.world.game.wheel is not none { session.step() }
  release(edit session, 4, 100)
  settle(edit session)
  expect Status(session).score == rolls + 1 and Status(session).new_score(none) is none

  session.apply(:take_back)
  settle(edit session)
  expect Status(session).score == rolls and Status(session).new_score(none) is none
}

test "the person's own winning slide is noted if it ends while they watch, and they play on" {
  set_time_limit(3m)
  var session = Session(:one_blow, 1)
  release(edit session, 77, 22)
  session.apply(:watch)
  settle(edit session)
  watching = Status(session)
  session.apply(:play_on)
  expect watching.new_score(none) is none and Status(session).new_score(watching) == 1
}

test "a win is the person's if the spider only rolls after it, with a press that it overtook" {
  set_time_limit(3m)
  var session = Session(:one_blow, 1)
  release(edit session, 77, 22)
  settle(edit session)
  for input in [Input.roll, :watch] { session.apply(input) }
  while session.world.game.rolls == 1 { session.step() }
  session.apply(:play_on)
  expect not session.world.can_take_back() and Status(session).new_score(none) == 1
}

test "a dune that the spider has only started can set a record, whatever it did on the last" {
  set_time_limit(3m)
  var session = Session(:soft_pillows, 1)
  watch_until_it_rolls(edit session)
  for input in [Input.play_on, :watch] { session.apply(input) }
  while session.world.dune == :soft_pillows { session.step() }

  session.apply(:play_on)
  release(edit session, 77, 22)
  settle(edit session)
  expect session.world.dune == :one_blow and Status(session).new_score(none) == 1
}

const told_to_wait = "Every stone is bare. Wait for the sand to settle to clear the dune."

// Steps to the end of a slide, and gives the times at which the hint to wait came and went, to the
// nearest tenth of a second.
fn changes_of_hint(edit session: Session) -> List<Int> {
  var tenths = List<Int>(), steps = 0
  while not session.world.game.is_still() {
    session.step()
    steps += 1
    was_shown = tenths.size % 2 == 1
    if (Status(session).hint() == told_to_wait) != was_shown {
      tenths.push((steps * 10 + steps_per_second / 2) / steps_per_second)
    }
  }

  tenths
}

test "the hint to wait comes with the last bare stone, and goes if one is covered or at the win" {
  set_time_limit(5m)
  (dune, cells, tenths) = each(
    (Dune.seven_sleepers, [(118, 25), (214, 20), (64, 25)], [37, 140][..]),
    (Dune.great_fall, [(118, 31), (218, 25), (98, 28)], [18, 23, 28, 47][..]),
  )

  var session = Session(dune, 1)
  for k, (column, row) in cells {
    release(edit session, column, row)
    expect changes_of_hint(edit session) == if k == 2 { tenths } else { [] }
  }

  expect Status(session).score == 3
}

expect verdict(1, 3) == "2 under par!"
expect verdict(3, 3) == "That's par."
expect verdict(4, 3) == "Par is 3."
