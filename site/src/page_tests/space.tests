// Whether Space rolls, or presses a button.
import test_tabs { BrowserTab, becomes_true, css, role, wait }
import ./helpers {
  button_for, dune_line, is_hurried, is_watching, message, open_at, open_page, play_on,
  point_at_cell, roll_from, rolls_line, rolls_made, strike, tab_to, toolbar_buttons, watch_a_roll,
  work,
}

with test_tabs

// Ways of coming to a button that don't entitle it to the next Space.
type Approach = tab_and_point | tab_and_slide | tab_and_nudge | back_out_nearby | right_click

fn approach(tab: BrowserTab, button: Str, how: Approach) {
  if how is :tab_and_point | :tab_and_slide | :tab_and_nudge { tab_to(tab, button) }
  match how {
    :tab_and_point => for column in [219, 220] { point_at_cell(tab, column, 70) }
    :tab_and_slide => {
      tab.finger_down(css("canvas"), 600.0, 210.0)
      tab.finger_move(css("canvas"), 660.0, 210.0)
      tab.cancel_touch()
    }

    :tab_and_nudge => tab.press("left")
    :back_out_nearby => {
      box = tab.bounding_box(button)
      tab.hover(button)
      tab.pointer_down()
      tab.point_at(css("canvas"), box.x + box.width / 2.0, box.y - 2.0)
      tab.pointer_up()
    }

    :right_click => tab.right_click(button)
  }
}

test "Space presses a button that has the focus, and doesn't roll" {
  set_time_limit(10m)
  tab = open_page()
  tab.press_in("Choose a dune", "space")
  expect rolls_made(tab) == 0 and tab.count(role(:dialog)) == 1
}

test "Space rolls after a button has been clicked, or once the arrows have aimed" {
  set_time_limit(10m)
  tab = open_page()
  tab.click("Start over")
  tab.press("space")
  expect rolls_made(tab) == 1

  tab.press_in("Start over", "enter")
  expect rolls_made(tab) == 0
  for key in ["left", "space"] { tab.press(key) }
  expect rolls_made(tab) == 1

  tab.click("Choose a dune")
  tab.click(button_for(:one_blow))
  tab.press("space")
  expect rolls_made(tab) == 1 and dune_line(tab) == "4. One Blow"
}

test "Space rolls after a dialog that was opened when nothing had the focus" {
  set_time_limit(10m)
  tab = open_at(:one_blow)
  tab.press("space")
  expect rolls_made(tab) == 1
}

test "Space rolls once the mouse has aimed, and presses a tabbed button if the mouse keeps still" {
  set_time_limit(10m)
  tab = open_page()
  roll_from(tab, 93, 27)
  tab_to(tab, "Start over")
  has_aimed = each(true, false)
  if has_aimed { point_at_cell(tab, 178, 20) }
  wait(3s)
  tab.press("space")
  expect rolls_made(tab) == if has_aimed { 2 } else { 0 }
  if has_aimed {
    expect becomes_true(20s, () => message(tab) == "Cleared in 2 rolls. That's par.")
  }
}

test "Space rolls after backing out of Next dune and aiming" {
  set_time_limit(10m)
  tab = open_page()
  roll_from(tab, 93, 27)
  roll_from(tab, 178, 20)
  work(tab, "Next dune", :back_out)
  point_at_cell(tab, 220, 70)
  wait(3s)
  tab.press("space")
  expect rolls_made(tab) == 3 and dune_line(tab) == "1. First Slip"
}

test "backing out of Play on from here doesn't play on, and nor does a Space after that" {
  set_time_limit(10m)
  tab = open_page()
  watch_a_roll(tab)
  work(tab, play_on, :back_out)
  wait(200ms)
  expect is_watching(tab)
  tab.press("space")
  expect rolls_made(tab) == 0 and not is_watching(tab)
}

test "Space presses no button that a pointer came to, nor any once the person has aimed" {
  set_time_limit(20m)
  tab = open_at(:one_blow)
  tab.press("f")
  roll_from(tab, 77, 22)
  point_at_cell(tab, 220, 70)
  wait(3s)
  before = tab.screen()
  how = each(Approach.all)
  for button in toolbar_buttons(tab) + [css(".message button")] {
    approach(tab, button, how)
    tab.press("space")
    has_rolled = becomes_true(2s, () => rolls_line(tab) == "2 rolls · par 1")
    expect (how, button, has_rolled) == (how, button, true)
    strike(tab, "z")
    expect tab.screen() == before
  }
}

test "Space gives the game back, and doesn't play on, after a pointer's press or any aiming" {
  set_time_limit(10m)
  tab = open_page()
  watch_a_roll(tab)
  approach(tab, play_on, each(Approach.all))
  strike(tab, "space")
  expect rolls_line(tab) == "0 rolls · par 2" and not is_watching(tab)
}

test "a pointer that's still, or is on or near a panel with buttons, leaves Space to the button" {
  set_time_limit(10m)
  tab = open_page()
  tools = tab.bounding_box(css(".toolbar"))
  point_at_cell(tab, 220, 70)
  tab_to(tab, "Hurry")

  // A browser may report a move for a pointer that hasn't moved.
  point_at_cell(tab, 220, 70)
  for gap in [7.0, -2.0] {
    tab.point_at(css("canvas"), 730.0, tools.y + tools.height + gap)
  }

  tab.hover("Start over")
  tab.press("space")
  expect rolls_made(tab) == 0 and is_hurried(tab)

  // Nor does a pointer aim when a dialog opens and closes over it.
  point_at_cell(tab, 220, 70)
  tab_to(tab, "Hurry")
  for key in ["?", "escape", "space"] { strike(tab, key) }
  expect rolls_made(tab) == 0 and not is_hurried(tab)
}
