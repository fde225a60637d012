test "a new dune has every grain at rest, and no stone bare" {
  status = Status(World())
  expect status.stones == [false, false, false, false] and status.bare_stones() == 0
  expect status.rolling == 0 and status.resting > 80 * 256 * 144
}

test "advice keeps out of the way of a slide, and suggests starting over in the end" {
  fresh = Status(World())
  expect Status { ..fresh, rolls: 1, is_still: false }.hint() is none
  expect Status { ..fresh, rolls: 6 }.hint() is none
  expect Status { ..fresh, rolls: 7 }.hint()?.contains("start over") == true
}

expect verdict(1, 3) == "2 under par!"
expect verdict(3, 3) == "That's par."
expect verdict(4, 3) == "Par is 3."
