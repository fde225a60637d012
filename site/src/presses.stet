// Tells a press on the slope from the other reasons that a pointer lifts there. A roll mustn't come
// from a pinch, from a button that the person slid off or just missed, or from a double click on
// something that went away at the first click.
import page { Rect }

const double_click_ms = 500.0
const double_click_pixels = 24.0
const near_miss_pixels = 8.0

// Where in the window a pointer came down, in pixels, and when. `is_pinch` says that another finger
// was down already, anywhere on the page.
pub data Landing { x: F64, y: F64, ms: F64, is_pinch: Bool = false }

fn Landing.repeats(self, first: Landing) -> Bool {
  @ms - first.ms < double_click_ms
    and (@x - first.x).abs() < double_click_pixels
    and (@y - first.y).abs() < double_click_pixels
}

pub fn Landing.is_near(self, panel: Rect) -> Bool {
  across = max(0.0, max(panel.x - @x, @x - (panel.x + panel.width)))
  down = max(0.0, max(panel.y - @y, @y - (panel.y + panel.height)))
  across * across + down * down <= near_miss_pixels * near_miss_pixels
}

// `held` has the pointers that are down on the slope, and `presser` is the one whose lift would be
// a press. `first_click` is the landing that the next one could make a double click of.
pub type Presses { held: Set<Int> = Set(), presser: Int? = none, first_click: Landing? = none }
  // A press comes only from a pointer that came down on the slope, and has had it to itself.
  claim every pointer: Int {
    if @presser == pointer {
      @held.has(pointer) and every other in @held { other == pointer }
    }
  }
  claim every pub method except [land_on_slope] { @presser is none or @presser == old @presser }
  // The tap that follows a pinch isn't taken for the second half of a double click.
  claim if @first_click is some(first) { not first.is_pinch }

pub fn Presses.new() -> Presses {
  claim result.presser is none

  Presses {}
}

// `panels` are the ones with buttons, which lie over the slope.
pub fn Presses.land_on_slope(edit self, pointer: Int, landing: Landing, panels: [Rect]) {
  // A pointer that was reaching for a button makes no press, wherever it lifts.
  claim every panel in panels {
    if landing.is_near(panel) { @presser is none }
  }

  // Neither finger of a pinch makes one.
  claim if landing.is_pinch { @presser is none }

  // Anywhere else a single click is a press.
  claim if old @held.size == 0
      and not landing.is_pinch
      and not (old @first_click is some(first) and landing.repeats(first)) {
    @presser == pointer or any panel in panels { landing.is_near(panel) }
  }

  is_near_miss = panels.any(panel => landing.is_near(panel))
  is_second_click = @first_click is some(first) and landing.repeats(first)
  is_alone = not landing.is_pinch and @held.size == (if @held.has(pointer) { 1 } else { 0 })
  @presser = if is_alone and not is_second_click and not is_near_miss { pointer } else { none }
  @first_click = if landing.is_pinch or (is_second_click and not is_near_miss) {
    none
  } else {
    landing
  }

  _ = @held.add(pointer)
}

// A control is anything that isn't the slope, such as a button, a tooltip or a dialog.
pub fn Presses.land_on_control(edit self, landing: Landing) {
  // A finger that's on the slope makes no press once another has come down here.
  claim @presser is none

  @presser = none
  @first_click = if landing.is_pinch { none } else { landing }
}

// Returns whether it was a press. Each landing makes at most one.
pub fn Presses.lift(edit self, pointer: Int) -> Bool {
  claim result == (old @presser == pointer)
  claim @presser != pointer

  is_press = @presser == pointer
  if is_press { @presser = none }
  _ = @held.swap_remove(pointer)
  is_press
}
