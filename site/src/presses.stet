// Tells a press on the slope from the other reasons that a pointer lifts there. A roll mustn't come
// from a pinch, from a button that the person slid off or just missed, or from a double click on
// something that went away at the first click.
import page { Rect }

const double_click_ms = 500.0
const double_click_pixels = 24.0
const near_miss_pixels = 8.0

// Where in the window a pointer came down, in pixels, and when.
pub data Landing { x: F64, y: F64, ms: F64 }

fn Landing.repeats(self, first: Landing) -> Bool {
  @ms - first.ms < double_click_ms
    and (@x - first.x).abs() < double_click_pixels
    and (@y - first.y).abs() < double_click_pixels
}

pub fn Landing.is_near(self, panel: Rect) -> Bool {
  across = max(0.0, max(panel.x - @x, @x - (panel.x + panel.width)))
  down = max(0.0, max(panel.y - @y, @y - (panel.y + panel.height)))
  across * across + down * down <= near_miss_pixels * near_miss_pixels
}

// `held` has the pointers that are down on the slope, and `presser` is the one whose lift would be
// a press. `first_click` is the landing that the next one could make a double click of.
// `is_pinch` says that the latest pointer to come down, on anything, joined another finger.
pub type Presses {
  held: Set<Int> = Set(),
  presser: Int? = none,
  first_click: Landing? = none,
  is_pinch: Bool = false,
}
  // A press comes only from a pointer that came down on the slope, and has had it to itself.
  claim every pointer: Int {
    if @presser == pointer {
      @held.has(pointer) and every other in @held { other == pointer }
    }
  }
  claim every pub method except [land_on_slope] { @presser is none or @presser == old @presser }
  // No finger of a pinch makes a press, or turns the tap that follows into half of a double click.
  claim if @is_pinch { @presser is none and @first_click is none }
  claim every pub method except [note_landing] { @is_pinch == old @is_pinch }

pub fn Presses.new() -> Presses {
  claim result.presser is none

  Presses {}
}

// This comes first whenever a pointer comes down, whatever it's on.
pub fn Presses.note_landing(edit self, is_pinch: Bool) {
  claim @is_pinch == is_pinch

  @is_pinch = is_pinch
  if is_pinch { (@presser, @first_click) = (none, none) }
}

// `panels` are the ones with buttons, which lie over the slope.
pub fn Presses.land_on_slope(edit self, pointer: Int, landing: Landing, panels: [Rect]) {
  // A pointer that was reaching for a button makes no press, wherever it lifts.
  claim every panel in panels {
    if landing.is_near(panel) { @presser is none }
  }

  // Anywhere else a single click is a press.
  claim if old @held.size == 0
      and not @is_pinch
      and not (old @first_click is some(first) and landing.repeats(first)) {
    @presser == pointer or any panel in panels { landing.is_near(panel) }
  }

  _ = @held.add(pointer)
  if @is_pinch { return }

  is_near_miss = panels.any(panel => landing.is_near(panel))
  is_second_click = @first_click is some(first) and landing.repeats(first)
  is_alone = @held.size == 1
  @presser = if is_alone and not is_second_click and not is_near_miss { pointer } else { none }
  @first_click = if is_second_click and not is_near_miss { none } else { landing }
}

pub fn Presses.land_on_control(edit self, landing: Landing) {
  if not @is_pinch { @first_click = landing }
}

// Returns whether it was a press. Each landing makes at most one.
pub fn Presses.lift(edit self, pointer: Int) -> Bool {
  claim result == (old @presser == pointer)
  claim @presser != pointer

  is_press = @presser == pointer
  if is_press { @presser = none }
  _ = @held.swap_remove(pointer)
  is_press
}
