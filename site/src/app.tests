import sim { always }
import test_tabs { BoundingBox, BrowserTab, becomes_true, css, role, wait }
import ./dunes { Dune }
import ./framing { Framing }
import ./stones { Stone }
import ./page_tests/colors { color_of, is_golden, is_turquoise }
import ./page_tests/helpers {
  Way, choose_dune, click_at, draw_after, dune_line, hollows, is_hurried, is_on, is_watching,
  ledger, listing, message, numbers, open_at, open_page, pins, pixels_per_cell, play_on,
  point_at_cell, press_cell, reload, roll_from, rolling_grains, rolls_line, rolls_made, score,
  settle, stones_line, strike, tap_at, told_its_playing, told_to_press, told_to_wait, watch_a_roll,
  work,
}

with test_tabs

test "the page keeps the score and the count of grains through a whole dune" {
  set_time_limit(10m)
  tab = open_page()
  total = ledger(tab)[2]
  expect score(tab) == ["1. First Slip", "0 of 4 bare", "0 rolls · par 2"]
  expect ledger(tab) == [total, 0, total] and total > 4_000_000
  expect message(tab) == told_to_press

  press_cell(tab, 93, 27)
  wait(4s)
  [resting, rolling, sum] = ledger(tab) else panic("the ledger has three lines")
  expect rolling > 10_000 and resting + rolling == total and sum == total

  wait(12s)
  expect score(tab) == ["1. First Slip", "2 of 4 bare", "1 roll · par 2"]
  expect tab.count(css(".pip.bare")) == 2 and not tab.is_visible("Next dune")

  press_cell(tab, 178, 20)
  wait(18s)
  expect tab.texts(css(".won p")) == ["Cleared in 2 rolls. That's par."]
  expect ledger(tab) == [total, 0, total]

  tab.click("Next dune")
  wait(200ms)
  expect score(tab) == ["2. The Gullies", "0 of 4 bare", "0 rolls · par 3"]

  // The record is kept, and play picks up after it.
  reload(tab)
  expect dune_line(tab) == "2. The Gullies"
  expect listing(tab, :first_slip) == "4 stones · par 2 · best 2"
  expect listing(tab, :gullies) == "4 stones · par 3"
  tab.click("Choose a dune")
  expect tab.count(css(".dunes .parred")) == 1
}

test "the keys aim, roll, start over and choose a dune" {
  set_time_limit(10m)
  tab = open_page()
  point_at_cell(tab, 91, 29)
  for key in ["right", "up", "space"] { tab.press(key) }
  wait(16s)
  expect score(tab) == ["1. First Slip", "2 of 4 bare", "1 roll · par 2"]

  tab.press("r")
  wait(200ms)
  expect score(tab) == ["1. First Slip", "0 of 4 bare", "0 rolls · par 2"]

  choose_dune(tab, :one_blow)
  wait(200ms)
  expect score(tab) == ["4. One Blow", "0 of 5 bare", "0 rolls · par 1"]

  tab.click("How to play")
  expect tab.has_text(role(:dialog), "Pale, rippled drifts are deep")
  expect tab.has_text(role(:dialog), "A dune is cleared only once the sand has settled")
  for words in [
    "Take back undoes",
    "A numbered mark",
    "A hollow mark",
    "Hurry moves",
    "Play on from here makes",
    "If the spider rolled before the win, that game sets no record",
  ] {
    expect tab.has_text(role(:dialog), words)
  }

  tab.click("Close")
  expect tab.count(role(:dialog)) == 0
}

test "a key that's held down acts once, unless it's an arrow" {
  set_time_limit(10m)
  tab = open_page()
  point_at_cell(tab, 87, 27)
  for key in ["right", "space"] {
    tab.key_down(key)
    for _ in 0..2 {
      if key == "space" { wait(7s) }
      tab.key_repeat(key)
    }

    tab.key_up(key)
  }

  expect rolls_made(tab) == 1 and stones_line(tab) == "2 of 4 bare"
}

test "a dune that looks won says to wait, until the result takes its place" {
  set_time_limit(20m)
  tab = open_at(:seven_sleepers)
  for (column, row) in [(118, 25), (214, 20)] {
    press_cell(tab, column, row)
    expect becomes_true(2s, () => message(tab) == "")
    expect becomes_true(30s, () => message(tab) != "")
  }

  press_cell(tab, 64, 25)
  wait(9s)
  expect score(tab) == ["7. Seven Sleepers", "7 of 7 bare", "3 rolls · par 3"]
  expect message(tab) == told_to_wait

  expect becomes_true(7s, () => message(tab) != told_to_wait)
  expect message(tab) == "Cleared in 3 rolls. That's par."
  expect listing(tab, :seven_sleepers) == "7 stones · par 3 · best 3"
}

test "the hint to wait gives way to watching, and doesn't come back once the dune is won" {
  set_time_limit(10m)
  tab = open_at(:one_blow)
  press_cell(tab, 77, 22)
  expect becomes_true(30s, () => message(tab) == told_to_wait)

  tab.click("Watch the spider play")
  wait(1s)
  expect message(tab) == told_its_playing
  click_at(tab, 614.0, 45.0)
  wait(1s)
  expect message(tab) == told_its_playing

  tab.click("Watch the spider play")
  wait(100ms)
  expect message(tab) == told_to_wait
  won = "Cleared in 1 roll. That's par."
  expect becomes_true(3s, () => message(tab) == won)

  press_cell(tab, 220, 70)
  always(
    () => message(tab) == won,
    () => {
      expect rolls_made(tab) == 2
      settle(tab)
    },
  )
}

test "on a phone, the dune lies on its side, and a finger rolls the spider" {
  set_time_limit(10m)
  tab = open_page(width: 432, height: 768)
  tab.finger_down(css("canvas"), 200.0, 400.0)
  tab.finger_move(css("canvas"), 27.5 * pixels_per_cell, 93.5 * pixels_per_cell)
  tab.finger_up()
  draw_after(tab, 14s)
  expect score(tab) == ["1. First Slip", "2 of 4 bare", "1 roll · par 2"]
  expect is_turquoise(color_of(tab, 57.5, 68.0))

  (board, tools) = (tab.bounding_box(css(".scoreboard")), tab.bounding_box(css(".toolbar")))
  expect board.x + board.width < tools.x and tools.x + tools.width < 432
}

// No test can hear it, but this one does run every part of it.
test "sound is off until it's asked for, and the game goes on with it" {
  set_time_limit(10m)
  tab = open_page()
  expect not is_on(tab, "Sound")
  tab.click("Sound")
  expect is_on(tab, "Sound")

  press_cell(tab, 93, 27)
  wait(14s)
  expect stones_line(tab) == "2 of 4 bare"
  tab.press("s")
  expect not is_on(tab, "Sound")
}

test "the spider doesn't take over from someone who is reading the help" {
  set_time_limit(10m)
  tab = open_page()
  if each(true, false) { tab.tap("How to play") } else { tab.press("?") }
  wait(11s)
  tab.click("Close")
  expect message(tab) == told_to_press
}

const small_screens = [
  (375, 553), (360, 640), (390, 844), (667, 331), (568, 320), (768, 432), (844, 330),
]

test "on a small screen, no stone lies under the score, the buttons or the hint, nor do they meet" {
  set_time_limit(20m)
  tab = open_page(has_touch_screen: each(false, true))
  watches = each(false, true)
  for dune in Dune.all {
    choose_dune(tab, dune)
    if watches { tab.press("w") }
    stones = dune.new_game().stones
    for (width, height) in small_screens {
      tab.resize(width, height)
      wait(200ms)
      expect tab.is_visible(play_on) == watches
      panels = tab.bounding_boxes(css(".panel"))
      hidden = stones.filter(stone => {
        box = box_of(stone, width, height)
        panels.any(panel => panel.overlaps(box))
      })

      expect (dune, width, hidden) == (dune, width, [])
      expect panels.all(panel => panels.count(other => other.overlaps(panel)) == 1)
      for button in tab.bounding_boxes(css(".panel button")) {
        expect button.y + button.height < F64(height) and min(button.width, button.height) >= 32.0
      }
    }
  }
}

fn box_of(stone: Stone, width: Int, height: Int) -> BoundingBox {
  framing = Framing(F32(width) / F32(height))
  scale = F32(min(width, height)) / framing.camera.size.y
  corner = framing.turn(stone.center() - F32(stone.radius) - framing.camera.top_left) * scale
  size = F64(F32(2 * stone.radius) * scale)
  BoundingBox { x: F64(corner.x), y: F64(corner.y), width: size, height: size }
}

test "on a small screen, each dialog opens at its top" {
  set_time_limit(10m)
  tab = open_page()
  tab.resize(667, 331)
  for key in ["d", "?"] {
    tab.press(key)
    wait(500ms)
    expect tab.bounding_box(css("dialog h2")).y >= tab.bounding_box(css("dialog")).y
    tab.press("escape")
  }
}

test "Hurry starts off, shortens the wait for a win, and lasts until a reload" {
  set_time_limit(10m)
  tab = open_at(:one_blow)
  expect not is_hurried(tab)
  strike(tab, "f")
  expect is_hurried(tab)

  press_cell(tab, 77, 22)
  expect becomes_true(2s, () => rolls_line(tab) == "1 roll · par 1")
  wait(5s)
  expect not tab.is_visible("Next dune")
  wait(400ms)
  expect message(tab) == "Cleared in 1 roll. That's par."

  tab.click("Next dune")
  strike(tab, "w")
  expect dune_line(tab) == "5. The Long Wall" and is_hurried(tab)
  for hurries in [false, true] {
    tab.click("Hurry")
    wait(100ms)
    expect is_hurried(tab) == hurries and message(tab) == told_its_playing
  }

  reload(tab)
  expect not is_hurried(tab)
}

fn is_score_faded(tab: BrowserTab) -> Bool { tab.count(css(".scoreboard.faded")) == 1 }

test "the score fades for the aim and the aiming spider, and a mark lies over it" {
  set_time_limit(10m)
  tab = open_at(:one_blow)
  tab.resize(844, 330)
  wait(200ms)
  expect not is_score_faded(tab)

  // This is the cell (77, 22). A finger leaves no aim behind, but only its press.
  (x, y) = (289.7, 35.4)
  board = tab.bounding_box(css(".scoreboard"))
  spot = BoundingBox { x, y, width: 1.0, height: 1.0 }
  expect board.overlaps(spot)
  if each(true, false) {
    tab.point_at(css("canvas"), x, y)
    draw_after(tab, 3s)
    expect is_score_faded(tab) and is_golden(tab.color_at(css("canvas"), x, y))
    tab.set_gpu_drawing(false)
    tab.press("space")
  } else {
    tap_at(tab, x, y)
  }

  wait(200ms)
  expect is_score_faded(tab)
  wait(3s)
  expect not is_score_faded(tab) and numbers(tab) == ["1"]
  expect tab.bounding_box(css(".numbered")).overlaps(spot)
  expect tab.count(css(".scoreboard ~ .marks")) == 1
}

test "the score stays faded until the spider has left it for a new aim" {
  set_time_limit(10m)
  tab = open_page()
  tab.resize(375, 553)
  tab.point_at(css("canvas"), 120.0, 40.0)
  wait(4s)
  tab.point_at(css("canvas"), 120.0, 300.0)
  wait(200ms)
  expect is_score_faded(tab)
  wait(2s)
  expect not is_score_faded(tab)
}

test "P keeps the spider's work, and Take back then goes no further than that" {
  set_time_limit(10m)
  tab = open_at(:great_fall)
  roll_from(tab, 118, 31)
  expect stones_line(tab) == "6 of 8 bare"
  watch_a_roll(tab)
  settle(tab)
  shown = score(tab)
  strike(tab, "p")
  expect not is_watching(tab) and score(tab) == shown and rolls_line(tab) == "2 rolls · par 3"
  expect pins(tab) == [] and hollows(tab) == [] and tab.is_disabled("Take back")
  wait(20s)
  expect score(tab) == shown

  roll_from(tab, 20, 80)
  expect rolls_line(tab) == "3 rolls · par 3" and numbers(tab) == ["3"] and pins(tab) == [(20, 80)]
  strike(tab, "z")
  expect score(tab) == shown and tab.is_disabled("Take back")
  expect pins(tab) == [] and hollows(tab) == [(20, 80)]
}

test "the button lets the spider's wheel roll on, and no way of working it adds a roll" {
  set_time_limit(10m)
  tab = open_at(:great_fall)
  watch_a_roll(tab)
  expect rolling_grains(tab) > 0
  work(tab, play_on, each(Way.double_click, :double_tap, :space, :held_enter))
  wait(200ms)
  expect not is_watching(tab) and not tab.is_visible(play_on) and rolling_grains(tab) > 0
  wait(35s)
  expect rolls_line(tab) == "1 roll · par 3" and ledger(tab) == [5_104_420, 0, 5_104_420]

  tab.press("space")
  expect rolls_made(tab) == 2
}

test "P while the spider is still aiming makes no roll, and keeps the earlier one and its mark" {
  set_time_limit(10m)
  tab = open_page()
  roll_from(tab, 93, 27)
  tab.press("w")
  wait(1s)
  tab.press("p")
  wait(10s)
  expect score(tab) == ["1. First Slip", "2 of 4 bare", "1 roll · par 2"] and numbers(tab) == ["1"]
  strike(tab, "z")
  expect rolls_line(tab) == "0 rolls · par 2"
}

test "P works when the spider began by itself, and makes its later dune the person's" {
  set_time_limit(10m)
  tab = open_page()
  expect becomes_true(90s, () => rolls_line(tab) == "1 roll · par 3")
  strike(tab, "p")
  expect dune_line(tab) == "2. The Gullies" and rolls_line(tab) == "1 roll · par 3"
  expect not is_watching(tab)
  tab.click("Start over")
  wait(200ms)
  expect score(tab) == ["2. The Gullies", "0 of 4 bare", "0 rolls · par 3"]
}

test "the button is only there while watching, and a press on the slope still gives the game back" {
  set_time_limit(10m)
  tab = open_at(:great_fall)
  roll_from(tab, 118, 31)
  theirs = tab.screen()
  strike(tab, "p")
  expect not tab.is_visible(play_on) and tab.screen() == theirs

  watch_a_roll(tab)
  hint = tab.bounding_box(css(".message .panel"))
  click_at(tab, 384.0, hint.y - 5.0)
  wait(1s)
  expect is_watching(tab) and tab.is_visible(play_on)
  click_at(tab, 384.0, 216.0)
  expect rolls_made(tab) == 1 and stones_line(tab) == "6 of 8 bare" and numbers(tab) == ["1"]
  expect not tab.is_visible(play_on) and tab.screen() == theirs
}

test "a mark's number keeps off the stone that was rolled at, and off its ring, in any window" {
  set_time_limit(10m)
  tab = open_page()
  roll_from(tab, 179, 29)
  stone = Dune.first_slip.new_game().stones[3]
  expect (stone.column, stone.row) == (179, 37)

  // The last is the shape of the one before it, and has room for the number to hang downhill.
  for (width, height) in small_screens[..] + [(768, 432), (2560, 1440)] {
    tab.resize(width, height)
    wait(200ms)
    (number, mark) = (tab.bounding_box(css(".marks b")), tab.bounding_box(css(".numbered")))
    expect numbers(tab) == ["1"] and not number.overlaps(ring_of(stone, width, height))
    expect (number.x - mark.x).abs() + (number.y - mark.y).abs() < 25.0
    expect (number.y > mark.y) == (width == 2560)
    expect not tab.bounding_boxes(css(".toolbar, .message .panel")).any(it => it.overlaps(number))
  }
}

fn ring_of(stone: Stone, width: Int, height: Int) -> BoundingBox {
  box = box_of(stone, width, height)
  gap = 2.2 * box.width / F64(2 * stone.radius)
  size = box.width + 2.0 * gap
  BoundingBox { x: box.x - gap, y: box.y - gap, width: size, height: size }
}

test "the spider helps with a game of 12 rolls, and the hint says how to get that game back" {
  set_time_limit(10m)
  tab = open_page()
  tab.press("f")
  roll_from(tab, 93, 27)
  for _ in 0..11 { roll_from(tab, 220, 70) }

  theirs: List<Text> = ["1. First Slip", "2 of 4 bare", "12 rolls · par 2"]
  expect score(tab) == theirs
  tab.press("f")
  watch_a_roll(tab)
  expect (dune_line(tab), rolls_line(tab)) == ("1. First Slip", "13 rolls · par 2")
  expect message(tab) == told_its_playing

  click_at(tab, 384.0, 216.0)
  expect rolls_made(tab) == 12 and score(tab) == theirs and not is_watching(tab)
}
