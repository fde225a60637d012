import shading { vec2 }
import ./grid { cell_at }
import ./history { Mark }
import ./terrain { center_of }
import ./world { point_of }

fn run_for(edit session: Session, seconds: Int) {
  for _ in 0..seconds * steps_per_second { session.step() }
}

fn press(edit session: Session, column: Int, row: Int) {
  session.apply(:point(point_of(column, row)))
  session.apply(:roll)
}

// Presses a cell, and steps until the wheel is released from it.
pub fn release(edit session: Session, column: Int, row: Int) {
  press(edit session, column, row)
  while session.world.game.wheel is none { session.step() }
}

// Steps until the wheel has stopped and the sand is at rest.
pub fn settle(edit session: Session) {
  while not session.world.game.is_still() { session.step() }
}

pub fn watch_until_it_rolls(edit session: Session) {
  rolls = session.world.game.rolls
  session.apply(:watch)
  while session.world.game.rolls == rolls { session.step() }
}

test "left alone, the spider starts to play, and goes on to the next dune" {
  set_time_limit(3m)
  var session = Session(:first_slip, 1)
  run_for(edit session, 9)
  expect not session.is_watching()
  run_for(edit session, 6)
  expect session.is_watching() and session.world.game.rolls == 1
  run_for(edit session, 70)
  expect session.world.dune == :gullies and session.world.game.rolls > 0
}

test "the spider doesn't interrupt someone who has touched the page" {
  var session = Session(:first_slip, 1)
  session.apply(:point(vec2(0.5, 0.5)))
  run_for(edit session, 20)
  expect not session.is_watching() and session.world.game.rolls == 0
}

test "the person gets their own game back after watching" {
  set_time_limit(3m)
  var session = Session(:gullies, 1)
  for input in [Input.point(vec2(0.5, 0.5)), :roll] { session.apply(input) }
  run_for(edit session, 2)
  theirs = copy session.world.game

  session.apply(:watch)
  session.apply(:point(vec2(0.1, 0.5)))
  run_for(edit session, 15)
  expect session.is_watching() and session.world.game.rolls > 1

  session.apply(each(Input.roll, :watch, :take_back))
  expect not session.is_watching() and session.world.game == theirs and theirs.rolls == 1
}

// The claims say that no other roll is made. This says that the one that was asked for is.
test "a press becomes a roll from that cell within two seconds, even from the far side" {
  (from, to) = each(((4, 30), (251, 90)), ((251, 90), (4, 30)))
  var session = Session(:first_slip, 1)
  session.apply(:point(point_of(from.0, from.1)))
  run_for(edit session, 4)
  expect session.world.spider.at == center_of(cell_at(from.0, from.1))

  press(edit session, to.0, to.1)
  session.apply(each(Input.leave, :nudge(vec2(0, 2)), :roll))
  for _ in 0..2 * steps_per_second {
    if session.world.game.rolls == 0 { session.step() }
  }

  expect session.world.game.rolls == 1
  expect session.world.game.wheel?.at == center_of(cell_at(to.0, to.1))
}

test "a press is ignored while the wheel rolls, but not while only the sand does" {
  set_time_limit(3m)
  var session = Session(:first_slip, 1)
  press(edit session, 93, 27)
  run_for(edit session, 2)
  press(edit session, 30, 60)
  while session.world.game.wheel is not none { session.step() }

  press(edit session, 178, 20)
  while session.world.game.rolls == 1 { session.step() }
  expect session.world.game.wheel?.at == vec2(178.5, 20.5)
  expect session.world.game.sand.rolling.any(grains => grains > 0)

  run_for(edit session, 30)
  expect session.world.game.rolls == 2 and session.world.game.won_in == 2
}

test "a press that the spider hasn't carried out yet costs nothing if the person stops to watch" {
  var session = Session(:first_slip, 1)
  press(edit session, 20, 60)
  session.apply(:watch)
  run_for(edit session, 2)
  expect session.world.game.rolls == 1

  session.apply(:watch)
  run_for(edit session, 3)
  expect session.world.game == Dune.first_slip.new_game()
}

test "starting over while the spider is on a later dune goes back to the person's" {
  set_time_limit(3m)
  var session = Session(:one_blow, 1)
  session.apply(:watch)
  while session.world.dune == :one_blow { session.step() }
  session.apply(:start_over)
  expect session.world.dune == :one_blow and session.world.game == Dune.one_blow.new_game()
}

test "a roll that's taken back leaves every cell as on a new dune, and can be made again" {
  set_time_limit(3m)
  var session = Session(:one_blow, 1)
  release(edit session, 77, 22)
  session.apply(:leave)
  run_for(edit session, each(0, 1, 5))
  session.apply(:take_back)
  expect session.world.game == Dune.one_blow.new_game() and not session.world.can_take_back()

  session.apply(:roll)
  run_for(edit session, 25)
  expect session.world.game.won_in == 1
}

test "a slide that a roll ran into resumes when that's taken back, and ends as it would have" {
  set_time_limit(3m)
  var session = Session(:first_slip, 1)
  release(edit session, 93, 27)
  while session.world.game.wheel is not none { session.step() }

  var patient = copy session
  settle(edit patient)
  release(edit session, 100, 40)
  run_for(edit session, 3)
  session.apply(:take_back)
  expect session.world.game.rolls == 1 and not session.world.game.is_still()
  settle(edit session)
  expect session.world.game == patient.world.game
}

test "taking back a press only cancels it, even once the spider has begun to fold" {
  set_time_limit(3m)
  var session = Session(:first_slip, 1)
  release(edit session, 93, 27)
  settle(edit session)
  before = copy session.world

  press(edit session, 220, 70)
  while session.world.spider.fold < each(0.0, 0.9) { session.step() }
  session.apply(:leave)
  session.apply(:take_back)
  run_for(edit session, 3)
  expect session.world.game == before.game
    and session.world.history.marks() == before.history.marks()
  expect session.world.aim is none
}

test "the latest 30 rolls can be taken back, and no more" {
  set_time_limit(5m)
  var session = Session(:first_slip, 1), games = List<Game>()
  for _ in 0..31 {
    games.push(session.world.game)
    release(edit session, 220, 70)
    settle(edit session)
  }

  for rolls in reverse 1..31 {
    session.apply(:take_back)
    expect session.world.game.rolls == rolls and session.world.game.sand == games[rolls].sand
  }

  expect not session.world.can_take_back()
  session.apply(:take_back)
  expect session.world.game.rolls == 1 and session.world.game.sand == games[1].sand
}

test "the spider's rolls can't be taken back, and the person's still can, even from a later dune" {
  set_time_limit(3m)
  var session = Session(:one_blow, 1)
  release(edit session, 77, 22)
  theirs = copy session.world.game
  session.apply(:watch)
  while session.world.dune == :one_blow or session.world.game.rolls == 0 { session.step() }

  session.apply(:take_back)
  expect not session.is_watching() and session.world.game == theirs
  session.apply(:take_back)
  expect session.world.game == Dune.one_blow.new_game() and not session.world.can_take_back()
}

test "starting over or choosing a dune forgets the rolls, even while watching" {
  var session = Session(:first_slip, 1)
  release(edit session, 93, 27)
  if each(false, true) { session.apply(:watch) }
  session.apply(each(Input.start_over, :start(:first_slip), :start(:gullies)))
  expect not session.world.can_take_back()
}

test "a hurried slide takes a quarter of the time, and leaves the same sand in every cell" {
  set_time_limit(3m)
  var plain = Session(:one_blow, 1)
  release(edit plain, 77, 22)

  // Hurry is switched before each of these steps. Without it the win takes 21.0 seconds.
  (switches, seconds) = each(([0][..], 5.24), ([0, 60, 121, 180][..], 15.0), ([0, 0][..], 20.96))
  var session = copy plain, steps = 0
  while session.world.game.won_in is none {
    for _ in 0..switches.count(at => at == steps) { session.apply(:hurry) }
    session.step()
    steps += 1
  }

  settle(edit plain)
  expect (F64(steps) / steps_per_second - seconds).abs() < 0.03
  expect session.world.game == plain.world.game
}

test "a press during a slide has the same outcome in a hurry, even if that ends on the way" {
  set_time_limit(3m)
  var plain = Session(:first_slip, 1)
  release(edit plain, 93, 27)
  while plain.world.game.wheel is not none { plain.step() }
  press(edit plain, 110, 35)

  var hurried = copy plain
  hurried.apply(:hurry)
  for _ in 0..5 { hurried.step() }
  if each(false, true) { hurried.apply(:hurry) }
  settle(edit hurried)
  settle(edit plain)
  expect plain.world.game.rolls == 2 and hurried.world.game == plain.world.game
}

test "the day, the wasp and the spider's walk on a still dune keep their pace in a hurry" {
  set_time_limit(3m)
  var plain = Session(:first_slip, 1)
  press(edit plain, 20, 30)
  var hurried = copy plain
  hurried.apply(:hurry)
  for _ in 0..20 {
    plain.step()
    hurried.step()
  }

  expect hurried.world.spider == plain.world.spider and hurried.world.wasp == plain.world.wasp
  expect plain.world.game.rolls == 0
  run_for(edit plain, 2)
  run_for(edit hurried, 2)
  expect hurried.world.sky() == plain.world.sky() and hurried.world.game != plain.world.game
}

test "hurrying doesn't end the watching, and the spider makes the same rolls sooner" {
  set_time_limit(3m)
  var plain = Session(:first_slip, 1)
  plain.apply(:watch)
  var hurried = copy plain
  hurried.apply(:hurry)
  while plain.world.game.rolls < 2 {
    plain.step()
    if hurried.world.game.rolls < 2 { hurried.step() }
  }

  expect hurried.is_watching() and hurried.world.age < plain.world.age - 3
  settle(edit plain)
  settle(edit hurried)
  expect hurried.world.game == plain.world.game
}

test "on a machine that can't keep up, a hurried slide is slower, and ends the same" {
  set_time_limit(3m)
  var plain = Session(:one_blow, 1)
  release(edit plain, 77, 22)
  var session = copy plain, steps = 0
  session.apply(:hurry)
  while session.world.game.won_in is none {
    session.step(has_time: steps % 2 == 0)
    steps += 1
  }

  settle(edit plain)
  expect steps / steps_per_second == 8 and session.world.game == plain.world.game
}

test "playing on keeps the spider's sand, and only later rolls can be taken back" {
  set_time_limit(3m)
  var session = Session(:great_fall, 1)
  release(edit session, 220, 70)
  session.apply(:take_back)
  release(edit session, 118, 31)
  settle(edit session)
  watch_until_it_rolls(edit session)
  settle(edit session)
  shown = copy session.world.game

  session.apply(:play_on)
  expect not session.is_watching() and session.world.game == shown and shown.rolls == 2
  expect session.world.history.marks() == [] and not session.world.can_take_back()
  run_for(edit session, 20)
  expect session.world.game == shown

  release(edit session, 20, 80)
  expect session.world.history.marks() == [Mark { cell: cell_at(20, 80), number: 3 }]
  for _ in 0..2 { session.apply(:take_back) }
  expect session.world.game == shown and not session.world.can_take_back()
  expect session.world.history.marks() == [Mark { cell: cell_at(20, 80), number: none }]
}

test "a slide that's played on from ends as it would have, hurried or not, and no roll follows" {
  set_time_limit(3m)
  var watched = Session(:great_fall, 1)
  watch_until_it_rolls(edit watched)
  run_for(edit watched, 1)
  expect watched.world.game.wheel is not none

  var session = copy watched
  if each(false, true) { session.apply(:hurry) }
  session.apply(:play_on)
  settle(edit watched)
  run_for(edit session, 40)
  expect session.world.game == watched.world.game and session.world.game.rolls == 1
}

test "playing on before the spider's release makes no roll, and keeps every roll and mark" {
  set_time_limit(3m)
  var session = Session(:first_slip, 1)
  release(edit session, 220, 70)
  session.apply(:take_back)
  release(edit session, 93, 27)
  settle(edit session)
  run_for(edit session, 1)
  before = copy session.world

  // The spider is aiming, or has begun to fold, or is on its way to a press that was overtaken.
  (is_overtaken, fold) = each((false, 0.0), (false, 0.9), (true, 0.0))
  if is_overtaken { press(edit session, 240, 30) }
  session.apply(:watch)
  for _ in 0..10 { session.step() }
  while session.world.spider.fold < fold { session.step() }
  expect session.world.aim is not none or session.world.order is not none

  session.apply(:play_on)
  run_for(edit session, 10)
  expect session.world.game == before.game and session.world.aim is none
  expect session.world.history.marks() == before.history.marks()
  session.apply(:take_back)
  expect session.world.game == Dune.first_slip.new_game()
}

test "playing on from a later dune makes it the person's, even with as many rolls as they'd made" {
  set_time_limit(3m)
  var session = Session(:one_blow, 1)
  release(edit session, 77, 22)
  session.apply(:watch)
  rolls = each(0, 1)
  while session.world.dune == :one_blow or session.world.game.rolls < rolls { session.step() }

  session.apply(:play_on)
  expect session.world.dune == :long_wall and session.world.game.rolls == rolls
  expect session.world.history.marks() == [] and not session.world.can_take_back()
  session.apply(:start_over)
  expect session.world.game == Dune.long_wall.new_game()
}

test "playing on does nothing for someone who isn't watching, even to a press that's on its way" {
  var session = Session(:first_slip, 1)
  press(edit session, 20, 60)
  before = copy session.world
  session.apply(:play_on)
  expect not session.is_watching() and session.world.game == before.game
  expect session.world.order == cell_at(20, 60) and session.world.aim == before.aim
}

// Makes rolls that bare no stone, as whoever is playing, before the spider can choose its own.
fn waste_rolls(edit session: Session, count: Int) {
  for _ in 0..count {
    session.world.aim_at(cell_at(220, 70))
    session.world.roll()
    session.world.stop_aiming()
    while session.world.game.wheel is none { session.step() }
    settle(edit session)
  }
}

// Whether the spider's next move is a roll, and not another dune.
fn does_it_roll(take session: Session) -> Bool {
  (games_shown, rolls) = (session.world.games_shown, session.world.game.rolls)
  for _ in 0..10 * steps_per_second {
    session.step()
    if session.world.games_shown != games_shown { return false }
    if session.world.game.rolls != rolls { return true }
  }

  panic("the spider did nothing")
}

test "the spider gives up after 12 rolls of its own, whatever came before this watching" {
  set_time_limit(5m)
  (theirs, earlier) = each((0, 0), (1, 0), (12, 0), (0, 12), (7, 7))
  var session = Session(:first_slip, 1)
  session.apply(:touch)
  waste_rolls(edit session, theirs)
  session.apply(:watch)
  waste_rolls(edit session, earlier)
  for input in [Input.play_on, :watch] { session.apply(input) }
  expect does_it_roll(session)
  waste_rolls(edit session, 11)
  expect does_it_roll(session)
  waste_rolls(edit session, 1)
  expect not does_it_roll(session)

  // On the next dune it has 12 again.
  while session.world.dune == :first_slip { session.step() }
  waste_rolls(edit session, 11)
  expect does_it_roll(session)
  waste_rolls(edit session, 1)
  expect not does_it_roll(session)
}
