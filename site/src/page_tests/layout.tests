// Where the panels and the marks' numbers lie, in windows of all sizes. The geometry here is the
// tests' own, so that it checks the page's.
import test_tabs { BoundingBox, BrowserTab, css, wait }
import ../dunes { Dune }
import ../framing { Framing }
import ../stones { Stone }
import ./colors { color_of, is_golden, is_turquoise }
import ./helpers {
  choose_dune, draw_after, numbers, open_at, open_page, pixels_per_cell, play_on, roll_from, score,
  tap_at,
}

with test_tabs

const small_screens = [
  (375, 553), (360, 640), (390, 844), (667, 331), (568, 320), (768, 432), (844, 330),
]

fn box_of(stone: Stone, width: Int, height: Int) -> BoundingBox {
  framing = Framing(F32(width) / F32(height))
  scale = F32(min(width, height)) / framing.camera.size.y
  corner = framing.turn(stone.center() - F32(stone.radius) - framing.camera.top_left) * scale
  size = F64(F32(2 * stone.radius) * scale)
  BoundingBox { x: F64(corner.x), y: F64(corner.y), width: size, height: size }
}

fn ring_of(stone: Stone, width: Int, height: Int) -> BoundingBox {
  box = box_of(stone, width, height)
  gap = 2.2 * box.width / F64(2 * stone.radius)
  size = box.width + 2.0 * gap
  BoundingBox { x: box.x - gap, y: box.y - gap, width: size, height: size }
}

fn is_score_faded(tab: BrowserTab) -> Bool { tab.count(css(".scoreboard.faded")) == 1 }

test "on a phone, the dune lies on its side, and a finger rolls the spider" {
  set_time_limit(10m)
  tab = open_page(width: 432, height: 768)
  tab.finger_down(css("canvas"), 200.0, 400.0)
  tab.finger_move(css("canvas"), 27.5 * pixels_per_cell, 93.5 * pixels_per_cell)
  tab.finger_up()
  draw_after(tab, 14s)
  expect score(tab) == ["1. First Slip", "2 of 4 bare", "1 roll · par 2"]
  expect is_turquoise(color_of(tab, 57.5, 68.0))

  (board, tools) = (tab.bounding_box(css(".scoreboard")), tab.bounding_box(css(".toolbar")))
  expect board.x + board.width < tools.x and tools.x + tools.width < 432
}

test "on a small screen, no stone lies under the score, the buttons or the hint, nor do they meet" {
  set_time_limit(20m)
  tab = open_page(has_touch_screen: each(false, true))
  watches = each(false, true)
  for dune in Dune.all {
    choose_dune(tab, dune)
    if watches { tab.press("w") }
    stones = dune.new_game().stones
    for (width, height) in small_screens {
      tab.resize(width, height)
      wait(200ms)
      expect tab.is_visible(play_on) == watches
      panels = tab.bounding_boxes(css(".panel"))
      hidden = stones.filter(stone => {
        box = box_of(stone, width, height)
        panels.any(panel => panel.overlaps(box))
      })

      expect (dune, width, hidden) == (dune, width, [])
      expect panels.all(panel => panels.count(other => other.overlaps(panel)) == 1)
      for button in tab.bounding_boxes(css(".panel button")) {
        expect button.y + button.height < F64(height) and min(button.width, button.height) >= 32.0
      }
    }
  }
}

test "on a small screen, each dialog opens at its top" {
  set_time_limit(10m)
  tab = open_page()
  tab.resize(667, 331)
  for key in ["d", "?"] {
    tab.press(key)
    wait(500ms)
    expect tab.bounding_box(css("dialog h2")).y >= tab.bounding_box(css("dialog")).y
    tab.press("escape")
  }
}

test "the score fades for the aim and the aiming spider, and a mark lies over it" {
  set_time_limit(10m)
  tab = open_at(:one_blow)
  tab.resize(844, 330)
  wait(200ms)
  expect not is_score_faded(tab)

  // This is the cell (77, 22). A finger leaves no aim behind, but only its press.
  (x, y) = (289.7, 35.4)
  board = tab.bounding_box(css(".scoreboard"))
  spot = BoundingBox { x, y, width: 1.0, height: 1.0 }
  expect board.overlaps(spot)
  if each(true, false) {
    tab.point_at(css("canvas"), x, y)
    draw_after(tab, 3s)
    expect is_score_faded(tab) and is_golden(tab.color_at(css("canvas"), x, y))
    tab.set_gpu_drawing(false)
    tab.press("space")
  } else {
    tap_at(tab, x, y)
  }

  wait(200ms)
  expect is_score_faded(tab)
  wait(3s)
  expect not is_score_faded(tab) and numbers(tab) == ["1"]
  expect tab.bounding_box(css(".numbered")).overlaps(spot)
  expect tab.count(css(".scoreboard ~ .marks")) == 1
}

test "the score stays faded until the spider has left it for a new aim" {
  set_time_limit(10m)
  tab = open_page()
  tab.resize(375, 553)
  tab.point_at(css("canvas"), 120.0, 40.0)
  wait(4s)
  tab.point_at(css("canvas"), 120.0, 300.0)
  wait(200ms)
  expect is_score_faded(tab)
  wait(2s)
  expect not is_score_faded(tab)
}

test "a mark's number keeps off the stone that was rolled at, and off its ring, in any window" {
  set_time_limit(10m)
  tab = open_page()
  roll_from(tab, 179, 29)
  stone = Dune.first_slip.new_game().stones[3]
  expect (stone.column, stone.row) == (179, 37)

  // The last is the shape of the one before it, and has room for the number to hang downhill.
  for (width, height) in small_screens[..] + [(768, 432), (2560, 1440)] {
    tab.resize(width, height)
    wait(200ms)
    (number, mark) = (tab.bounding_box(css(".marks b")), tab.bounding_box(css(".numbered")))
    expect numbers(tab) == ["1"] and not number.overlaps(ring_of(stone, width, height))
    expect (number.x - mark.x).abs() + (number.y - mark.y).abs() < 25.0
    expect (number.y > mark.y) == (width == 2560)
    expect not tab.bounding_boxes(css(".toolbar, .message .panel")).any(it => it.overlaps(number))
  }
}
