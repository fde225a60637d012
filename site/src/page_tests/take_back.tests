// Taking back rolls, and the marks that show where they began.
import test_tabs { becomes_true, wait }
import ./helpers {
  hollows, is_watching, ledger, listing, message, numbers, open_at, open_page, pins, press_cell,
  reload, roll_from, rolling_grains, rolls_line, rolls_made, score, stones_line, strike,
  told_to_press, told_to_wait,
}

with test_tabs

test "a miss can be taken back and adjusted, and then a win can, which leaves its record" {
  set_time_limit(10m)
  tab = open_page()
  expect tab.is_disabled("Take back")
  roll_from(tab, 93, 27)
  roll_from(tab, 180, 20)
  expect score(tab) == ["1. First Slip", "3 of 4 bare", "2 rolls · par 2"]
  expect numbers(tab) == ["1", "2"] and pins(tab) == [(93, 27), (180, 20)] and hollows(tab) == []
  strike(tab, "z")
  expect score(tab) == ["1. First Slip", "2 of 4 bare", "1 roll · par 2"]
  expect numbers(tab) == ["1"] and hollows(tab) == [(180, 20)]

  for key in ["left", "space"] { tab.press(key) }
  won = "Cleared in 2 rolls. That's par."
  expect becomes_true(20s, () => message(tab) == won)
  expect listing(tab, :first_slip) == "4 stones · par 2 · best 2"
  expect pins(tab) == [(93, 27), (178, 20)] and hollows(tab) == [(180, 20)]

  roll_from(tab, 220, 70)
  tab.click("Take back")
  wait(100ms)
  expect rolls_line(tab) == "2 rolls · par 2" and message(tab) == won
  strike(tab, "z")
  expect score(tab) == ["1. First Slip", "2 of 4 bare", "1 roll · par 2"]
    and not tab.is_visible("Next dune")
  expect listing(tab, :first_slip) == "4 stones · par 2 · best 2"
  strike(tab, "z")
  expect score(tab) == ["1. First Slip", "0 of 4 bare", "0 rolls · par 2"]
    and tab.is_disabled("Take back")
  expect numbers(tab) == [] and hollows(tab) == [(180, 20), (220, 70), (178, 20), (93, 27)]
  strike(tab, "r")
  expect hollows(tab) == []
}

test "Z works at once during a slide, and Space repeats the roll, though a button had the focus" {
  set_time_limit(10m)
  tab = open_at(:one_blow)
  press_cell(tab, 77, 22)
  wait(6s)
  tab.hover("Start over")
  tab.focus("Start over")
  expect rolling_grains(tab) > 0
  strike(tab, "z")
  expect rolls_line(tab) == "0 rolls · par 1" and ledger(tab) == [4_946_318, 0, 4_946_318]

  tab.press("space")
  expect becomes_true(25s, () => message(tab) == "Cleared in 1 roll. That's par.")
}

test "taking back a roll that was made during the wait for a win gives a better win" {
  set_time_limit(20m)
  tab = open_at(:seven_sleepers)
  roll_from(tab, 118, 25)
  roll_from(tab, 214, 20)
  press_cell(tab, 64, 25)
  wait(7s)
  expect message(tab) == told_to_wait
  roll_from(tab, 220, 70)
  expect message(tab) == "Cleared in 4 rolls. Par is 3."
  expect listing(tab, :seven_sleepers) == "7 stones · par 3 · best 4"

  strike(tab, "z")
  expect rolls_line(tab) == "3 rolls · par 3"
    and rolling_grains(tab) > 0
    and message(tab) == told_to_wait
  expect becomes_true(10s, () => message(tab) == "Cleared in 3 rolls. That's par.")
  expect listing(tab, :seven_sleepers) == "7 stones · par 3 · best 3"
}

test "Z cancels a press, or ends the watching, before it takes back any roll" {
  set_time_limit(10m)
  tab = open_page()
  roll_from(tab, 93, 27)
  press_cell(tab, 220, 70)
  wait(200ms)
  tab.press("z")
  expect rolls_made(tab) == 1 and stones_line(tab) == "2 of 4 bare" and hollows(tab) == []

  tab.press("w")
  expect becomes_true(10s, () => rolls_line(tab) == "2 rolls · par 2")
  expect numbers(tab) == [] and hollows(tab) == []
  strike(tab, "z")
  expect score(tab) == ["1. First Slip", "2 of 4 bare", "1 roll · par 2"] and numbers(tab) == ["1"]
  expect not is_watching(tab)
  strike(tab, "z")
  expect rolls_line(tab) == "0 rolls · par 2"
}

test "Take back can cancel a first press, and end the watching of a game with no rolls" {
  set_time_limit(10m)
  tab = open_page()
  if each(true, false) { press_cell(tab, 220, 70) } else { tab.press("w") }
  wait(100ms)
  tab.click("Take back")
  expect rolls_made(tab) == 0 and tab.is_disabled("Take back")
  expect message(tab) == told_to_press
}

test "of 31 rolls from one cell, 30 can be taken back, which leaves one hollow mark" {
  set_time_limit(20m)
  tab = open_page()
  tab.press("f")
  for _ in 0..31 { roll_from(tab, 220, 70) }
  expect numbers(tab) == ["31"]
  for _ in 0..30 { tab.press("z") }
  wait(100ms)
  expect rolls_line(tab) == "1 roll · par 2" and tab.is_disabled("Take back")
  expect numbers(tab) == [] and hollows(tab) == [(220, 70)]
}

test "holding Z takes back only one roll" {
  set_time_limit(10m)
  tab = open_page()
  for _ in 0..2 { roll_from(tab, 220, 70) }
  tab.key_down("z")
  for _ in 0..3 { tab.key_repeat("z") }
  tab.key_up("z")
  expect rolls_made(tab) == 1
}

test "a press goes through a mark without snapping to it, and marks turn with a phone" {
  set_time_limit(10m)
  tab = open_page()
  roll_from(tab, 220, 70)
  roll_from(tab, 221, 74)
  expect pins(tab) == [(220, 70), (221, 74)]
  strike(tab, "z")
  roll_from(tab, 221, 75)
  expect pins(tab) == [(220, 70), (221, 75)] and hollows(tab) == [(221, 74)]

  tab.resize(432, 768)
  wait(200ms)
  expect pins(tab) == [(70, 220), (75, 221)] and hollows(tab) == [(74, 221)]
  reload(tab)
  expect pins(tab) == [] and hollows(tab) == [] and tab.is_disabled("Take back")
}
