import shading { vec2 }

fn run_for(edit session: Session, seconds: Int) {
  for _ in 0..seconds * steps_per_second { session.step() }
}

test "left alone, the spider starts to play, and goes on to the next dune" {
  set_time_limit(3m)
  var session = Session(:first_slip, 1)
  run_for(edit session, 9)
  expect not session.is_watching()
  run_for(edit session, 6)
  expect session.is_watching() and session.world.game.rolls == 1
  run_for(edit session, 70)
  expect session.world.dune == :gullies and session.world.game.rolls > 0
}

test "it doesn't interrupt someone who has touched the page" {
  var session = Session(:first_slip, 1)
  session.apply(:point(vec2(0.5, 0.5)))
  run_for(edit session, 20)
  expect not session.is_watching() and session.world.game.rolls == 0
}

test "the person gets their own game back after watching" {
  set_time_limit(3m)
  var session = Session(:gullies, 1)
  for input in [Input.point(vec2(0.5, 0.5)), :roll] { session.apply(input) }
  run_for(edit session, 2)
  theirs = copy session.world.game

  session.apply(:watch)
  session.apply(:point(vec2(0.1, 0.5)))
  run_for(edit session, 15)
  expect session.is_watching() and session.world.game.rolls > 1

  session.apply(each(Input.roll, :watch))
  expect not session.is_watching() and session.world.game == theirs and theirs.rolls == 1
}
