// What the tests of the page share: opening it, reading it and playing it.
import test_tabs { BrowserTab, becomes_true, css, open_blank_tab, role, wait }
import ../dunes { Dune }

// A cell is this wide in the usual window, of 768 by 432.
pub const pixels_per_cell = 3.0

pub const play_on = "Play on from here"

pub const told_to_press = "Press the slope to roll the spider from there. Bare every ringed stone."

pub const told_its_playing =
  "The spider is playing by itself. Press the slope to get your own game back."

pub const told_to_wait = "Every stone is bare. Wait for the sand to settle to clear the dune."

// ## Opening the page

// Drawing in software is slow, so the page draws nothing until `draw_after` asks it to.
fn visit(width: Int, height: Int, has_touch_screen: Bool) -> BrowserTab {
  tab = open_blank_tab()
  tab.add_gpu()
  if has_touch_screen { tab.add_touch_screen() }
  tab.resize(width, height)
  tab.set_frame_rate(10)
  tab.set_gpu_drawing(false)
  tab.visit("/")
  tab
}

pub fn open_page(
  width: Int = 768,
  height: Int = 432,
  has_touch_screen: Bool = false,
) -> BrowserTab {
  tab = visit(width, height, has_touch_screen)
  wait(300ms)
  tab
}

pub fn open_at(dune: Dune) -> BrowserTab {
  tab = open_page()
  choose_dune(tab, dune)
  wait(500ms)
  tab
}

pub fn open_and_draw() -> BrowserTab {
  tab = visit(768, 432, false)
  draw_after(tab, 200ms)
  tab
}

// Waits without drawing, and then draws two frames.
pub fn draw_after(tab: BrowserTab, time: Duration) {
  tab.set_gpu_drawing(false)
  wait(time)
  tab.set_gpu_drawing(true)
  wait(200ms)
}

pub fn reload(tab: BrowserTab) {
  tab.reload()
  wait(300ms)
}

// ## Reading it

// The three lines of the score: the dune, its stones and the rolls.
pub fn score(tab: BrowserTab) -> List<Text> { tab.texts(css(".scoreboard > *")) }
pub fn dune_line(tab: BrowserTab) -> Text { score(tab)[0] }
pub fn stones_line(tab: BrowserTab) -> Text { score(tab)[1] }
pub fn rolls_line(tab: BrowserTab) -> Text { score(tab)[2] }

// The count of rolls after two seconds, which is time for the spider to carry out any press.
pub fn rolls_made(tab: BrowserTab) -> Int {
  wait(2s)
  rolls_line(tab).cut(' ').0.to_int() else panic("the score has no count of rolls")
}

// The counts of resting grains, of rolling grains and of both.
pub fn ledger(tab: BrowserTab) -> List<Int> {
  tab.texts(css(".ledger dd")).map(text => text.replace(",", "").to_int() else panic("{text}"))
}

pub fn rolling_grains(tab: BrowserTab) -> Int { ledger(tab)[1] }

// The hint or the result, or "" if there's neither.
pub fn message(tab: BrowserTab) -> Text { tab.texts(css(".message[role=status] p")).join(" ") }

// What the list of dunes says under a dune's name, which ends with any best score.
pub fn listing(tab: BrowserTab, dune: Dune) -> Text {
  tab.click("Choose a dune")
  lines = tab.texts(css(".dunes small"))
  tab.click("Close")
  lines[Int(dune)]
}

// The cell that each mark of a kind is on, going by where it is in the window.
fn marked(tab: BrowserTab, kind: Str) -> List<(Int, Int)> {
  if tab.count(css(kind)) == 0 { return [] }
  tab.bounding_boxes(css(kind)).map(box => {
    (x, y) = (box.x + box.width / 2.0, box.y + box.height / 2.0)
    ((x / pixels_per_cell).to_int_clamped(), (y / pixels_per_cell).to_int_clamped())
  })
}

pub fn hollows(tab: BrowserTab) -> List<(Int, Int)> { marked(tab, ".hollow") }
pub fn pins(tab: BrowserTab) -> List<(Int, Int)> { marked(tab, ".numbered") }
pub fn numbers(tab: BrowserTab) -> List<Text> { tab.texts(css(".marks b")) }

pub fn is_on(tab: BrowserTab, button: Str) -> Bool {
  state = tab.attribute(button, "aria-pressed")
  expect state == "true" or state == "false"
  state == "true"
}

pub fn is_watching(tab: BrowserTab) -> Bool { is_on(tab, "Watch the spider play") }
pub fn is_hurried(tab: BrowserTab) -> Bool { is_on(tab, "Hurry") }

// ## Pointers

pub fn click_at(tab: BrowserTab, x: F64, y: F64) {
  tab.point_at(css("canvas"), x, y)
  tab.pointer_down()
  tab.pointer_up()
}

pub fn tap_at(tab: BrowserTab, x: F64, y: F64) {
  tab.finger_down(css("canvas"), x, y)
  tab.finger_up()
}

// The pixel in the middle of a column or a row.
fn middle_of(line: Int) -> F64 { (F64(line) + 0.5) * pixels_per_cell }

pub fn point_at_cell(tab: BrowserTab, column: Int, row: Int) {
  tab.point_at(css("canvas"), middle_of(column), middle_of(row))
}

pub fn press_cell(tab: BrowserTab, column: Int, row: Int) {
  click_at(tab, middle_of(column), middle_of(row))
}

// ## Keys and buttons

// Presses a key, and waits for the next frame.
pub fn strike(tab: BrowserTab, key: Str) {
  tab.press(key)
  wait(100ms)
}

// The button has to come after the one that has the focus, if any has.
pub fn tab_to(tab: BrowserTab, button: Str) {
  for _ in 0..tab.count(css("button")) {
    tab.press("tab")
    if tab.is_focused(button) { return }
  }

  panic("Tab didn't reach {button}")
}

// They're read from the page, so one that's added later is tried too.
pub fn toolbar_buttons(tab: BrowserTab) -> List<Text> {
  List.filled_by(tab.count(css(".toolbar button")), k => css(".toolbar button:nth-child({k + 1})"))
}

// A dune's button in the list of dunes.
pub fn button_for(dune: Dune) -> Text { css(".dunes button", showing: dune.title) }

pub fn choose_dune(tab: BrowserTab, dune: Dune) {
  tab.press("d")
  tab.click(button_for(dune))
}

// The ways of working a button that could be mistaken for a press on the slope.
pub type Way = double_click | double_tap | back_out | space | held_enter

pub fn work(tab: BrowserTab, button: Str, way: Way) {
  box = tab.bounding_box(button)
  match way {
    :double_click => tab.double_click(button)
    :double_tap => {
      tab.tap(button)
      wait(200ms)
      if tab.count(button) > 0 { return }
      tap_at(tab, box.x + box.width / 2.0 + 5.0, box.y + box.height / 2.0)
    }

    :back_out => {
      tab.hover(button)
      tab.pointer_down()
      tab.point_at(if tab.count(role(:dialog)) > 0 { button } else { css("canvas") }, 2.0, 2.0)
      tab.pointer_up()
    }

    :space => tab.press_in(button, "space")
    :held_enter => {
      tab.focus(button)
      tab.key_down("enter")
      tab.key_repeat("enter")
      tab.key_up("enter")
    }
  }
}

// ## Playing

// Waits until the wheel has stopped and the sand is at rest.
pub fn settle(tab: BrowserTab) {
  expect becomes_true(30s, () => tab.attribute(css(".ledger"), "data-still") == "true")
  expect rolling_grains(tab) == 0
}

// Presses a cell, and waits for the spider to get there and for its roll to end.
pub fn roll_from(tab: BrowserTab, column: Int, row: Int) {
  before = rolls_line(tab)
  press_cell(tab, column, row)
  expect becomes_true(2s, () => rolls_line(tab) != before)
  settle(tab)
}

// Watches until the spider's next wheel is rolling.
pub fn watch_a_roll(tab: BrowserTab) {
  before = rolls_line(tab)
  tab.press("w")
  expect becomes_true(10s, () => rolls_line(tab) != before)
  wait(200ms)
}
