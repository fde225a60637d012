// Two fingers that are down together make no roll. test/zoom.py tries the zoom that they can make.
import test_tabs { BrowserTab, css, role, wait }
import ./helpers { is_hurried, open_page, rolls_made, score, strike, tab_to, tap_at }

with test_tabs

fn open_on_a_phone() -> BrowserTab { open_page(width: 390, height: 844, has_touch_screen: true) }

// Puts a finger on whatever is at a pixel of the window, which has to be part of `target`.
fn put_finger(tab: BrowserTab, finger: Int, target: Str, x: F64, y: F64) {
  box = tab.bounding_box(target)
  tab.finger_down(target, x - box.x, y - box.y, finger: finger)
}

// What a finger can come down on. The rim is that of a panel with buttons.
type Spot = slope | score | rim | button | disabled_button | tooltip | dialog

fn land_on(tab: BrowserTab, spot: Spot, finger: Int) {
  (target, x, y) = match spot {
    :slope => (css("canvas"), 100.0 * F64(finger), 500.0)
    :score => (css("canvas"), 40.0, 30.0)
    :rim => (css("canvas"), 386.0, 121.0)
    :button => (css(".toolbar [aria-label=Hurry]"), 22.0, 22.0)
    :disabled_button => (css(".toolbar"), 25.0, 25.0)
    :tooltip => (role(:tooltip), 10.0, 10.0)
    :dialog => (css("dialog h2"), 10.0, 10.0)
  }

  if spot == :tooltip { tab_to(tab, "Sound") }
  if spot == :dialog { tab.press("?") }
  wait(if spot is :tooltip | :dialog { 500ms } else { 100ms })
  tab.finger_down(target, x, y, finger: finger)
  if spot == :dialog { tab.press("escape") }
}

test "a pinch on the slope isn't a roll" {
  set_time_limit(10m)
  tab = open_page()
  tab.finger_down(css("canvas"), 200.0, 100.0)
  tab.finger_down(css("canvas"), 600.0, 300.0, finger: 2)
  tab.finger_up(finger: 2)
  tab.finger_up()
  expect rolls_made(tab) == 0
}

test "a pinch with one finger on Start over is no roll, and the next tap is" {
  set_time_limit(10m)
  tab = open_on_a_phone()
  for finger in each([1, 2], [2, 1]) {
    if finger == 1 { put_finger(tab, 1, "Start over", 357.0, 121.0) }
    if finger == 2 { put_finger(tab, 2, css("canvas"), 150.0, 330.0) }
  }

  tab.finger_move(css("canvas"), 297.0, 181.0, finger: 1)
  tab.finger_move(css("canvas"), 210.0, 270.0, finger: 2)
  for finger in each([1, 2], [2, 1]) { tab.finger_up(finger: finger) }
  expect rolls_made(tab) == 0
  tap_at(tab, 150.0, 330.0)
  expect rolls_made(tab) == 1
}

test "two fingers make no roll, wherever the other is and in any order, and the next tap does" {
  set_time_limit(20m)
  tab = open_on_a_phone()
  for spots in Spot.all.flat_map(other => [(Spot.slope, other), (other, Spot.slope)]) {
    for lifts in [[1, 2], [2, 1]] {
      land_on(tab, spots.0, 1)
      land_on(tab, spots.1, 2)
      for finger in lifts { tab.finger_up(finger: finger) }

      // Take back is enabled by a press, even before the spider has carried it out.
      wait(100ms)
      expect (spots, lifts, tab.is_disabled("Take back")) == (spots, lifts, true)
      expect not is_hurried(tab)

      // This is where the second finger was on the slope, and is soon enough for a double tap.
      tap_at(tab, 200.0, 500.0)
      wait(100ms)
      expect (spots, lifts, tab.is_enabled("Take back")) == (spots, lifts, true)
      strike(tab, "r")
      wait(500ms)
    }
  }
}

test "no tap is a roll, for as long as a finger rests elsewhere" {
  set_time_limit(20m)
  tab = open_on_a_phone()
  for spot in Spot.all {
    land_on(tab, :slope, 1)
    land_on(tab, spot, 2)
    for _ in 0..2 {
      tab.finger_up(finger: 1)
      wait(600ms)
      land_on(tab, :slope, 1)
    }

    for finger in [1, 2] { tab.finger_up(finger: finger) }
    expect (spot, rolls_made(tab)) == (spot, 0)
  }
}
