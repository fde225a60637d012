import shading { vec2 }
import ./grid
import ./terrain { center_of }

test "a new dune has every grain at rest, and no stone bare" {
  status = Status(Session(:first_slip, 1))
  expect status.stones == [false, false, false, false] and status.bare_stones() == 0
  expect status.rolling == 0 and status.resting > 80 * 256 * 144
}

test "advice keeps out of the way of a slide, and suggests starting over in the end" {
  fresh = Status(Session(:first_slip, 1))
  expect Status { ..fresh, rolls: 1, is_still: false }.hint() is none
  expect Status { ..fresh, rolls: 6 }.hint() is none
  expect Status { ..fresh, rolls: 7 }.hint()?.contains("start over") == true
}

// The spider's win was once taken for the person's, so that theirs was passed over as old news.
test "a win is noted once, even if it comes in the frame that the person stops watching" {
  set_time_limit(3m)
  var session = Session(:one_blow, 1)
  session.apply(:point(center_of(grid.cell_at(77, 22)) / vec2(grid.columns, grid.rows)))
  session.apply(:roll)

  // Play up to the last step of the winning slide, and let the spider take that in its copy.
  var ahead = copy session
  ahead.step()
  while ahead.world.game.won_in is none {
    ahead.step()
    session.step()
  }

  playing = Status(session)
  session.apply(:watch)
  session.step()
  watching = Status(session)
  expect session.world.game.won_in == 1 and watching.new_score(playing) is none

  session.apply(:watch)
  session.step()
  back = Status(session)
  expect back.new_score(watching) == 1 and back.new_score(back) is none
}

expect verdict(1, 3) == "2 under par!"
expect verdict(3, 3) == "That's par."
expect verdict(4, 3) == "Par is 3."
