// Which presses are rolls, and what a pointer does on or near a panel with buttons.
import test_tabs { BoundingBox, BrowserTab, becomes_true, css, role, wait }
import ./helpers {
  Way, button_for, click_at, dune_line, hollows, is_watching, message, open_at, open_page, pins,
  point_at_cell, press_cell, roll_from, rolls_line, rolls_made, tap_at, told_its_playing,
  told_to_press, toolbar_buttons, work,
}

with test_tabs

fn has_crosshair(tab: BrowserTab) -> Bool { tab.count(css("canvas.near-buttons")) == 0 }

fn win_one_blow() -> BrowserTab {
  tab = open_at(:one_blow)
  press_cell(tab, 77, 22)
  expect becomes_true(30s, () => tab.is_visible("Next dune"))
  tab
}

// The points that are `gap` pixels out from each corner of a box, and from the middle of each side.
fn points_around(box: BoundingBox, gap: F64) -> List<(F64, F64)> {
  var points = List<(F64, F64)>()
  for (across, down) in [-1.0, 0.0, 1.0].flat_map(x => [-1.0, 0.0, 1.0].map(y => (x, y))) {
    length = (across * across + down * down).sqrt()
    if length == 0.0 { continue }
    x = box.x + box.width * (1.0 + across) / 2.0 + gap * across / length
    y = box.y + box.height * (1.0 + down) / 2.0 + gap * down / length
    points.push((x, y))
  }

  points
}

type Miss = click | tap | drag_away | slide_away

fn miss(tab: BrowserTab, x: F64, y: F64, how: Miss) {
  match how {
    :click => click_at(tab, x, y)
    :tap => tap_at(tab, x, y)
    :drag_away => {
      tab.point_at(css("canvas"), x, y)
      tab.pointer_down()
      tab.point_at(css("canvas"), 200.0, 200.0)
      tab.pointer_up()
    }

    :slide_away => {
      tab.finger_down(css("canvas"), x, y)
      tab.finger_move(css("canvas"), 200.0, 200.0)
      tab.finger_up()
    }
  }
}

// ## On the slope

test "a press goes through the score, the counts of grains and the hint" {
  set_time_limit(10m)
  tab = open_page()
  grains = tab.bounding_box(css(".ledger"))
  hint = tab.bounding_box(css(".message .panel"))
  for (x, y) in [(200.0, 27.0), (grains.x + 20.0, grains.y + 20.0), (384.0, hint.y + 20.0)] {
    click_at(tab, x, y)
    expect rolls_made(tab) == 1
    tab.press("r")
    expect rolls_made(tab) == 0
  }
}

test "a touch that's interrupted isn't a roll, and doesn't spoil the next one" {
  set_time_limit(10m)
  tab = open_page()
  tab.finger_down(css("canvas"), 200.0, 100.0)
  tab.cancel_touch()
  expect rolls_made(tab) == 0
  tab.tap(css("canvas"))
  expect rolls_made(tab) == 1
}

test "a finger and a mouse that are on the slope together make no roll, and the next click does" {
  set_time_limit(10m)
  tab = open_page()
  point_at_cell(tab, 93, 27)
  tab.pointer_down()
  tap_at(tab, 600.0, 210.0)
  tab.pointer_up()
  wait(3s)
  expect rolls_line(tab) == "0 rolls · par 2"
  roll_from(tab, 93, 27)
  expect rolls_line(tab) == "1 roll · par 2" and pins(tab) == [(93, 27)]
}

test "a right click is no roll, and a press that's dragged to the toolbar rolls from its last aim" {
  set_time_limit(10m)
  tab = open_page()
  tab.right_click(css("canvas"))
  expect rolls_made(tab) == 0

  point_at_cell(tab, 200, 60)
  tab.pointer_down()
  point_at_cell(tab, 220, 70)
  tab.point_at(css("canvas"), 614.0, 50.0)
  tab.pointer_up()
  expect rolls_made(tab) == 1 and pins(tab) == [(220, 70)]
}

// ## On a button

test "letting go of a button over the slope isn't a roll" {
  set_time_limit(10m)
  tab = open_page()
  tab.hover("Start over")
  tab.pointer_down()
  point_at_cell(tab, 200, 40)
  tab.pointer_up()
  expect rolls_made(tab) == 0
}

test "the second half of a double click on a dune's name isn't a roll" {
  set_time_limit(10m)
  tab = open_page()
  tab.press("d")
  tab.double_click(button_for(:one_blow))
  expect rolls_made(tab) == 0 and dune_line(tab) == "4. One Blow"
}

test "a press on Take back while it's disabled does nothing, and doesn't reach the slope" {
  set_time_limit(10m)
  tab = open_page()
  before = tab.screen()

  // A hover would wait for the button to be enabled.
  tab.point_at(css(".toolbar"), 19.0, 19.0)
  tab.pointer_down()
  if each(true, false) { point_at_cell(tab, 200, 40) }
  tab.pointer_up()
  wait(2s)
  expect tab.screen() == before
}

test "no way of working a button costs a roll" {
  set_time_limit(20m)
  tab = open_page()
  tab.resize(1000, 1200)
  point_at_cell(tab, 93, 27)
  tools = toolbar_buttons(tab).map(button => ("", button))
  in_dialogs = [("d", css(".dunes button:first-child")), ("d", "Close"), ("?", "Close")]
  for (opener, button) in tools + in_dialogs {
    for way in Way.all {
      if opener != "" { tab.press(opener) }

      // Take back needs a roll to work on, which is still there if the press is backed out of.
      needs_roll = tab.is_disabled(button)
      if needs_roll {
        tab.press("space")
        expect rolls_made(tab) == 1
      }

      work(tab, button, way)
      if needs_roll and way == :back_out { tab.press("z") }
      wait(200ms)
      if tab.count(role(:dialog)) > 0 { tab.press_in("Close", "enter") }
      if is_watching(tab) { tab.press("w") }
      expect (button, way, rolls_made(tab)) == (button, way, 0)
    }
  }
}

// ## Near a button

test "a click on the toolbar's rim or just below it isn't a roll, but one further down is" {
  set_time_limit(10m)
  tab = open_page()
  click_at(tab, 614.0, 45.0)
  wait(1s)
  click_at(tab, 614.0, 52.0)
  expect rolls_made(tab) == 0
  click_at(tab, 614.0, 60.0)
  expect rolls_made(tab) == 1
}

test "on a phone, a finger that lands beside Start over makes no roll, wherever it lifts" {
  set_time_limit(10m)
  tab = open_page()
  tab.resize(390, 844)
  y = tab.bounding_box("Start over").y + 17.0
  tap_at(tab, 386.0, y)
  wait(1s)
  tab.finger_down(css("canvas"), 386.0, y)
  tab.finger_move(css("canvas"), 200.0, 400.0)
  tab.finger_up()
  expect rolls_made(tab) == 0
}

test "a near miss shows that somebody is there, and doesn't end the watching" {
  set_time_limit(10m)
  tab = open_page()
  tap_at(tab, 614.0, 45.0)
  wait(11s)
  expect message(tab) == told_to_press

  tab.press("w")
  click_at(tab, 614.0, 45.0)
  wait(1s)
  expect message(tab) == told_its_playing
}

test "a click beside Next dune isn't a roll, until the result has gone" {
  set_time_limit(10m)
  tab = win_one_blow()
  button = tab.bounding_box("Next dune")
  (x, y) = (button.x - 5.0, button.y + button.height / 2.0)
  click_at(tab, x, y)
  expect rolls_made(tab) == 1 and dune_line(tab) == "4. One Blow"

  tab.click("Next dune")
  expect rolls_made(tab) == 0
  click_at(tab, x, y)
  expect rolls_made(tab) == 1 and dune_line(tab) == "5. The Long Wall"
}

// The panels are found from the page's buttons, so one that's added later is tried too.
test "no press on or near a panel with buttons does anything, unless it's on a button" {
  set_time_limit(20m)
  (width, height) = each((768, 432), (390, 844))
  tab = win_one_blow()
  tab.resize(width, height)
  wait(200ms)
  buttons = tab.bounding_boxes(css("button"))
  panels =
    tab.bounding_boxes(css(".panel")).filter(it => buttons.any(button => it.overlaps(button)))
  expect buttons.all(button => panels.any(panel => panel.overlaps(button)))

  before = tab.screen()
  for panel in panels {
    for how in Miss.all {
      for (x, y) in points_around(panel, -2.0) + points_around(panel, 7.0) {
        miss(tab, x, y, how)

        // Any sooner, and the next one could be ignored as half of a double click.
        wait(500ms)
      }

      wait(2s)
      expect (panel, how, tab.screen()) == (panel, how, before)
    }
  }
}

test "no press on or near the hint ends the watching, unless it's on Play on from here" {
  set_time_limit(10m)
  tab = open_page()
  tab.resize(390, 844)
  tab.press("w")
  wait(200ms)
  hint = tab.bounding_box(css(".message .panel"))
  for how in Miss.all {
    for (x, y) in points_around(hint, -2.0) + points_around(hint, 7.0) {
      miss(tab, x, y, how)
      wait(500ms)
      expect (how, x, y, is_watching(tab)) == (how, x, y, true)
    }
  }
}

// ## The crosshair and the aim

test "a pointer on or near a panel with buttons has no crosshair, and leaves the aim alone" {
  set_time_limit(10m)
  tab = open_page()
  tools = tab.bounding_box(css(".toolbar"))
  (gap, is_near) = each((-2.0, true), (5.0, true), (9.0, false))
  point_at_cell(tab, 220, 70)
  expect has_crosshair(tab)
  tab.point_at(css("canvas"), 614.0, tools.y + tools.height + gap)
  expect has_crosshair(tab) == not is_near

  tab.press("space")
  expect rolls_made(tab) == 1 and (pins(tab) == [(220, 70)]) == is_near
  point_at_cell(tab, 93, 27)
  expect has_crosshair(tab)
}

test "the aim that Take back gives outlasts a pointer that wanders about the toolbar" {
  set_time_limit(10m)
  tab = open_page()
  roll_from(tab, 220, 70)
  tab.click("Take back")
  tab.point_at(css("canvas"), 614.0, 50.0)
  tab.hover("Hurry")
  tap_at(tab, 614.0, 50.0)
  tab.press("space")
  expect rolls_made(tab) == 1 and pins(tab) == [(220, 70)] and hollows(tab) == []
}

test "the crosshair goes and comes with the result, under a pointer that keeps still" {
  set_time_limit(10m)
  tab = open_at(:one_blow)
  tab.press("f")
  press_cell(tab, 77, 22)
  tab.point_at(css("canvas"), 300.0, 400.0)
  expect has_crosshair(tab)
  expect becomes_true(10s, () => tab.is_visible("Next dune"))
  wait(200ms)
  expect not has_crosshair(tab)
  tab.press("z")
  wait(300ms)
  expect has_crosshair(tab)
}

test "the crosshair goes and comes with Play on from here, under a pointer that keeps still" {
  set_time_limit(10m)
  tab = open_page()
  tab.point_at(css("canvas"), 300.0, 400.0)
  for (key, has_button) in [("w", true), ("p", false)] {
    tab.press(key)
    wait(300ms)
    expect has_crosshair(tab) != has_button
  }
}
