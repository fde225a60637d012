// The hints, and the result that takes their place.
import sim { always }
import test_tabs { becomes_true, wait }
import ./helpers {
  click_at, listing, message, open_at, open_page, press_cell, roll_from, rolls_made, score, settle,
  told_its_playing, told_to_wait,
}

with test_tabs

test "the hint gives advice after the first two rolls, and again at five over par" {
  set_time_limit(10m)
  tab = open_page()
  hints: List<Text> = [
    "Pale drifts are deep. A slide that reaches one eats uphill and spreads.",
    "A stone counts only with no grain left on it.",
    "",
    "",
    "",
    "",
    "Heaped sand is slow to shift. You can always start over.",
  ]

  for k, hint in hints {
    roll_from(tab, 220, 70)
    expect (k, message(tab)) == (k, hint)
  }
}

test "a dune that looks won says to wait, until the result takes its place" {
  set_time_limit(20m)
  tab = open_at(:seven_sleepers)
  for (column, row) in [(118, 25), (214, 20)] {
    press_cell(tab, column, row)
    expect becomes_true(2s, () => message(tab) == "")
    expect becomes_true(30s, () => message(tab) != "")
  }

  press_cell(tab, 64, 25)
  wait(9s)
  expect score(tab) == ["7. Seven Sleepers", "7 of 7 bare", "3 rolls · par 3"]
  expect message(tab) == told_to_wait

  expect becomes_true(7s, () => message(tab) != told_to_wait)
  expect message(tab) == "Cleared in 3 rolls. That's par."
  expect listing(tab, :seven_sleepers) == "7 stones · par 3 · best 3"
}

test "the hint to wait gives way to watching, and doesn't come back once the dune is won" {
  set_time_limit(10m)
  tab = open_at(:one_blow)
  press_cell(tab, 77, 22)
  expect becomes_true(30s, () => message(tab) == told_to_wait)

  tab.click("Watch the spider play")
  wait(1s)
  expect message(tab) == told_its_playing
  click_at(tab, 614.0, 45.0)
  wait(1s)
  expect message(tab) == told_its_playing

  tab.click("Watch the spider play")
  wait(100ms)
  expect message(tab) == told_to_wait
  won = "Cleared in 1 roll. That's par."
  expect becomes_true(3s, () => message(tab) == won)

  press_cell(tab, 220, 70)
  always(
    () => message(tab) == won,
    () => {
      expect rolls_made(tab) == 2
      settle(tab)
    },
  )
}
