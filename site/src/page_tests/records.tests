// Which wins set a best score.
import test_tabs { BrowserTab, becomes_true, css, wait }
import ./helpers {
  dune_line, is_watching, listing, message, open_at, open_page, play_on, press_cell, reload,
  roll_from, rolling_grains, rolls_line, score, settle, stones_line, strike, told_its_playing,
  told_to_wait, watch_a_roll,
}

with test_tabs

// Watches until the spider has rolled, and plays on while its wheel is still rolling.
fn play_on_from_a_roll(tab: BrowserTab) {
  watch_a_roll(tab)
  strike(tab, "p")
}

fn expect_a_result_but_no_record(tab: BrowserTab, words: Str) {
  expect becomes_true(30s, () => tab.is_visible("Next dune"))
  expect listing(tab, :first_slip) == "4 stones · par 2"
  expect message(tab) == "{words} The spider helped, so it sets no record."
}

test "the spider's own win sets no record, and a press takes over" {
  set_time_limit(10m)
  tab = open_page()
  tab.click("Watch the spider play")
  wait(200ms)
  expect message(tab) == told_its_playing
  expect is_watching(tab)
  expect becomes_true(3m, () => dune_line(tab) == "2. The Gullies")

  press_cell(tab, 93, 27)
  wait(2s)
  expect score(tab) == ["1. First Slip", "0 of 4 bare", "0 rolls · par 2"]
  expect listing(tab, :first_slip) == "4 stones · par 2"
}

test "a slide that the spider finishes sets no record, until the person has finished it too" {
  set_time_limit(10m)
  tab = open_at(:one_blow)
  press_cell(tab, 77, 22)
  wait(20s)
  tab.press("w")
  wait(3s)
  expect rolling_grains(tab) == 0
    and stones_line(tab) == "5 of 5 bare"
    and not tab.is_visible("Next dune")
  expect listing(tab, :one_blow) == "5 stones · par 1"

  tab.press("w")
  expect rolling_grains(tab) > 0
  wait(3s)
  expect tab.texts(css(".won p")) == ["Cleared in 1 roll. That's par."]
  expect listing(tab, :soft_pillows) == "5 stones · par 3"
  expect listing(tab, :one_blow) == "5 stones · par 1 · best 1"
}

test "playing on into the spider's win gives the result and Next dune, but no record" {
  set_time_limit(10m)
  tab = open_page()
  tab.press("w")
  expect becomes_true(90s, () => stones_line(tab) == "4 of 4 bare" and rolling_grains(tab) == 0)
  wait(200ms)
  tab.double_click(play_on)
  wait(200ms)
  expect message(tab).starts_with("Cleared in") and message(tab).ends_with("sets no record.")
  expect listing(tab, :first_slip) == "4 stones · par 2"
  tab.click("Next dune")
  wait(200ms)
  expect dune_line(tab) == "2. The Gullies"
}

test "a win that builds on the spider's roll sets no record, and one after starting over does" {
  set_time_limit(10m)
  tab = open_page()
  play_on_from_a_roll(tab)
  settle(tab)
  roll_from(tab, 93, 27)
  expect_a_result_but_no_record(tab, "Cleared in 2 rolls. That's par.")
  if each(false, true) {
    reload(tab)
    expect listing(tab, :first_slip) == "4 stones · par 2"
  }

  strike(tab, "r")
  roll_from(tab, 93, 27)
  roll_from(tab, 178, 20)
  expect message(tab) == "Cleared in 2 rolls. That's par."
  expect listing(tab, :first_slip) == "4 stones · par 2 · best 2"
}

test "a roll far from any stone doesn't turn the spider's winning slide into a record" {
  set_time_limit(10m)
  tab = open_page()
  roll_from(tab, 93, 27)
  play_on_from_a_roll(tab)
  wait(4s)
  press_cell(tab, 4, 100)
  expect_a_result_but_no_record(tab, "Cleared in 3 rolls. Par is 2.")
}

test "playing on before the spider has rolled still lets a win set a record" {
  set_time_limit(10m)
  tab = open_page()
  roll_from(tab, 93, 27)
  tab.press("w")
  wait(1s)
  strike(tab, "p")
  roll_from(tab, 178, 20)
  expect message(tab) == "Cleared in 2 rolls. That's par."
  expect listing(tab, :first_slip) == "4 stones · par 2 · best 2"
}

test "a press that watching overtakes becomes the spider's roll, so its win sets no record" {
  set_time_limit(10m)
  tab = open_at(:one_blow)
  press_cell(tab, 77, 22)
  tab.press("w")
  wait(3s)
  expect rolls_line(tab) == "1 roll · par 1"
  strike(tab, "p")
  settle(tab)
  expect message(tab) == "Cleared in 1 roll. That's par. The spider helped, so it sets no record."
  expect listing(tab, :one_blow) == "5 stones · par 1"
}

test "playing on keeps a win that settled while watching, unless the spider has left its dune" {
  set_time_limit(10m)
  tab = open_at(:one_blow)
  tab.press("f")
  press_cell(tab, 77, 22)
  expect becomes_true(10s, () => message(tab) == told_to_wait)
  tab.press("w")
  is_in_time = each(true, false)
  wait(if is_in_time { 2s } else { 6s })
  strike(tab, "p")
  if is_in_time {
    expect message(tab) == "Cleared in 1 roll. That's par."
    expect listing(tab, :one_blow) == "5 stones · par 1 · best 1"
  } else {
    expect dune_line(tab) == "5. The Long Wall" and not is_watching(tab)
    expect listing(tab, :one_blow) == "5 stones · par 1"
  }
}
