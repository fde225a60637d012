// Watching the spider play, and playing on from where it has got to.
import test_tabs { becomes_true, css, wait }
import ./helpers {
  Way, click_at, dune_line, hollows, is_hurried, is_watching, ledger, listing, message, numbers,
  open_at, open_page, pins, play_on, point_at_cell, roll_from, rolling_grains, rolls_line,
  rolls_made, score, settle, stones_line, strike, told_its_playing, told_to_press, watch_a_roll,
  work,
}

with test_tabs

test "the spider doesn't take over from someone who is reading the help" {
  set_time_limit(10m)
  tab = open_page()
  if each(true, false) { tab.tap("How to play") } else { tab.press("?") }
  wait(11s)
  tab.click("Close")
  expect message(tab) == told_to_press
}

test "Hurry and a moving mouse don't end the watching, and an arrow gives the game back" {
  set_time_limit(10m)
  tab = open_page()
  roll_from(tab, 93, 27)
  watch_a_roll(tab)
  expect rolls_line(tab) == "2 rolls · par 2"
  tab.press("f")
  point_at_cell(tab, 220, 70)
  wait(200ms)
  expect is_watching(tab) and is_hurried(tab)

  strike(tab, "left")
  expect score(tab) == ["1. First Slip", "2 of 4 bare", "1 roll · par 2"]
  expect not is_watching(tab) and pins(tab) == [(93, 27)]
  roll_from(tab, 178, 20)
  expect listing(tab, :first_slip) == "4 stones · par 2 · best 2"
}

test "the spider helps with a game of 12 rolls, and the hint says how to get that game back" {
  set_time_limit(10m)
  tab = open_page()
  tab.press("f")
  roll_from(tab, 93, 27)
  for _ in 0..11 { roll_from(tab, 220, 70) }

  theirs: List<Text> = ["1. First Slip", "2 of 4 bare", "12 rolls · par 2"]
  expect score(tab) == theirs
  tab.press("f")
  watch_a_roll(tab)
  expect (dune_line(tab), rolls_line(tab)) == ("1. First Slip", "13 rolls · par 2")
  expect message(tab) == told_its_playing

  click_at(tab, 384.0, 216.0)
  expect rolls_made(tab) == 12 and score(tab) == theirs and not is_watching(tab)
}

test "P keeps the spider's work, and Take back then goes no further than that" {
  set_time_limit(10m)
  tab = open_at(:great_fall)
  roll_from(tab, 118, 31)
  expect stones_line(tab) == "6 of 8 bare"
  watch_a_roll(tab)
  settle(tab)
  shown = score(tab)
  strike(tab, "p")
  expect not is_watching(tab) and score(tab) == shown and rolls_line(tab) == "2 rolls · par 3"
  expect pins(tab) == [] and hollows(tab) == [] and tab.is_disabled("Take back")
  wait(20s)
  expect score(tab) == shown

  roll_from(tab, 20, 80)
  expect rolls_line(tab) == "3 rolls · par 3" and numbers(tab) == ["3"] and pins(tab) == [(20, 80)]
  strike(tab, "z")
  expect score(tab) == shown and tab.is_disabled("Take back")
  expect pins(tab) == [] and hollows(tab) == [(20, 80)]
}

test "Play on from here lets the spider's wheel roll on, and no way of working it adds a roll" {
  set_time_limit(10m)
  tab = open_at(:great_fall)
  watch_a_roll(tab)
  expect rolling_grains(tab) > 0
  work(tab, play_on, each(Way.double_click, :double_tap, :space, :held_enter))
  wait(200ms)
  expect not is_watching(tab) and not tab.is_visible(play_on) and rolling_grains(tab) > 0
  wait(35s)
  expect rolls_line(tab) == "1 roll · par 3" and ledger(tab) == [5_104_420, 0, 5_104_420]

  tab.press("space")
  expect rolls_made(tab) == 2
}

test "P while the spider is still aiming makes no roll, and keeps the earlier one and its mark" {
  set_time_limit(10m)
  tab = open_page()
  roll_from(tab, 93, 27)
  tab.press("w")
  wait(1s)
  tab.press("p")
  wait(10s)
  expect score(tab) == ["1. First Slip", "2 of 4 bare", "1 roll · par 2"] and numbers(tab) == ["1"]
  strike(tab, "z")
  expect rolls_line(tab) == "0 rolls · par 2"
}

test "P works when the spider began by itself, and makes its later dune the person's" {
  set_time_limit(10m)
  tab = open_page()
  expect becomes_true(90s, () => rolls_line(tab) == "1 roll · par 3")
  strike(tab, "p")
  expect dune_line(tab) == "2. The Gullies" and rolls_line(tab) == "1 roll · par 3"
  expect not is_watching(tab)
  tab.click("Start over")
  wait(200ms)
  expect score(tab) == ["2. The Gullies", "0 of 4 bare", "0 rolls · par 3"]
}

test "Play on from here shows only while watching, and a press on the slope gives the game back" {
  set_time_limit(10m)
  tab = open_at(:great_fall)
  roll_from(tab, 118, 31)
  theirs = tab.screen()
  strike(tab, "p")
  expect not tab.is_visible(play_on) and tab.screen() == theirs

  watch_a_roll(tab)
  hint = tab.bounding_box(css(".message .panel"))
  click_at(tab, 384.0, hint.y - 5.0)
  wait(1s)
  expect is_watching(tab) and tab.is_visible(play_on)
  click_at(tab, 384.0, 216.0)
  expect rolls_made(tab) == 1 and stones_line(tab) == "6 of 8 bare" and numbers(tab) == ["1"]
  expect not tab.is_visible(play_on) and tab.screen() == theirs
}
