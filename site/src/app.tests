// The page as a whole, and its keys. page_tests/ has the rest of its tests, by subject.
import test_tabs { becomes_true, css, role, wait }
import ./page_tests/helpers {
  choose_dune, dune_line, is_hurried, is_on, ledger, listing, message, open_at, open_page, pins,
  point_at_cell, press_cell, reload, roll_from, rolls_line, rolls_made, score, stones_line, strike,
  told_its_playing, told_to_press,
}

with test_tabs

test "README.md's example clears One Blow, by the mouse or by the keys" {
  set_time_limit(10m)
  tab = open_at(:one_blow)

  // The lowest ring is in column 79, and the crest above it is near row 19.
  if each((79, 20), (77, 24), (82, 27), none) is some((column, row)) {
    press_cell(tab, column, row)
  } else {
    tab.press("r")
    for _ in 0..24 { tab.press("left") }
    tab.press("space")
  }

  expect becomes_true(25s, () => message(tab) == "Cleared in 1 roll. That's par.")
}

test "the page keeps the score and the count of grains through a whole dune" {
  set_time_limit(10m)
  tab = open_page()
  total = ledger(tab)[2]
  expect score(tab) == ["1. First Slip", "0 of 4 bare", "0 rolls · par 2"]
  expect ledger(tab) == [total, 0, total] and total > 4_000_000
  expect message(tab) == told_to_press

  press_cell(tab, 93, 27)
  wait(4s)
  [resting, rolling, sum] = ledger(tab) else panic("the ledger has three lines")
  expect rolling > 10_000 and resting + rolling == total and sum == total

  wait(12s)
  expect score(tab) == ["1. First Slip", "2 of 4 bare", "1 roll · par 2"]
  expect tab.count(css(".pip.bare")) == 2 and not tab.is_visible("Next dune")

  press_cell(tab, 178, 20)
  wait(18s)
  expect tab.texts(css(".won p")) == ["Cleared in 2 rolls. That's par."]
  expect ledger(tab) == [total, 0, total]

  tab.click("Next dune")
  wait(200ms)
  expect score(tab) == ["2. The Gullies", "0 of 4 bare", "0 rolls · par 3"]

  // The record is kept, and play picks up after it.
  reload(tab)
  expect dune_line(tab) == "2. The Gullies"
  expect listing(tab, :first_slip) == "4 stones · par 2 · best 2"
  expect listing(tab, :gullies) == "4 stones · par 3"
  tab.click("Choose a dune")
  expect tab.count(css(".dunes .parred")) == 1
}

test "the last dune leads back to the first, and keeps its best score" {
  set_time_limit(10m)
  tab = open_at(:great_fall)
  for (column, row) in [(118, 31), (218, 25), (98, 28)] { roll_from(tab, column, row) }
  expect message(tab) == "Cleared in 3 rolls. That's par."
  tab.click("Next dune")
  wait(200ms)
  expect score(tab) == ["1. First Slip", "0 of 4 bare", "0 rolls · par 2"]
  expect listing(tab, :great_fall) == "8 stones · par 3 · best 3"
}

test "the keys aim, roll, start over and choose a dune" {
  set_time_limit(10m)
  tab = open_page()
  point_at_cell(tab, 91, 29)
  for key in ["right", "up", "space"] { tab.press(key) }
  wait(16s)
  expect score(tab) == ["1. First Slip", "2 of 4 bare", "1 roll · par 2"]

  tab.press("r")
  wait(200ms)
  expect score(tab) == ["1. First Slip", "0 of 4 bare", "0 rolls · par 2"]

  choose_dune(tab, :one_blow)
  wait(200ms)
  expect score(tab) == ["4. One Blow", "0 of 5 bare", "0 rolls · par 1"]

  tab.click("How to play")
  expect tab.has_text(role(:dialog), "Pale, rippled drifts are deep")
  expect tab.has_text(role(:dialog), "A dune is cleared only once the sand has settled")
  for words in [
    "Take back undoes",
    "A numbered mark",
    "A hollow mark",
    "Hurry moves",
    "Play on from here makes",
    "If the spider rolled before the win, that game sets no record",
  ] {
    expect tab.has_text(role(:dialog), words)
  }

  tab.click("Close")
  expect tab.count(role(:dialog)) == 0
}

test "starting over forgets the aim, so Space rolls from where the spider stands" {
  set_time_limit(10m)
  tab = open_page()
  roll_from(tab, 93, 27)
  for key in ["r", "space"] { tab.press(key) }
  expect rolls_made(tab) == 1 and pins(tab) == [(128, 32)]
}

test "a key that's held down acts once, unless it's an arrow" {
  set_time_limit(10m)
  tab = open_page()
  point_at_cell(tab, 87, 27)
  for key in ["right", "space"] {
    tab.key_down(key)
    for _ in 0..2 {
      if key == "space" { wait(7s) }
      tab.key_repeat(key)
    }

    tab.key_up(key)
  }

  expect rolls_made(tab) == 1 and stones_line(tab) == "2 of 4 bare"
}

// No test can hear it, but this one does run every part of it.
test "sound is off until it's asked for, and the game goes on with it" {
  set_time_limit(10m)
  tab = open_page()
  expect not is_on(tab, "Sound")
  tab.click("Sound")
  expect is_on(tab, "Sound")

  press_cell(tab, 93, 27)
  wait(14s)
  expect stones_line(tab) == "2 of 4 bare"
  tab.press("s")
  expect not is_on(tab, "Sound")
}

test "Hurry starts off, shortens the wait for a win, and lasts until a reload" {
  set_time_limit(10m)
  tab = open_at(:one_blow)
  expect not is_hurried(tab)
  strike(tab, "f")
  expect is_hurried(tab)

  press_cell(tab, 77, 22)
  expect becomes_true(2s, () => rolls_line(tab) == "1 roll · par 1")
  wait(5s)
  expect not tab.is_visible("Next dune")
  wait(400ms)
  expect message(tab) == "Cleared in 1 roll. That's par."

  tab.click("Next dune")
  strike(tab, "w")
  expect dune_line(tab) == "5. The Long Wall" and is_hurried(tab)
  for hurries in [false, true] {
    tab.click("Hurry")
    wait(100ms)
    expect is_hurried(tab) == hurries and message(tab) == told_its_playing
  }

  reload(tab)
  expect not is_hurried(tab)
}
