// Tells a press on the slope from the other reasons that a pointer lifts there. A roll mustn't come
// from a pinch, from a button that the person slid off or just missed, or from a double click on
// something that went away at the first click.
import page { Rect }

const double_click_ms = 500.0
const double_click_pixels = 24.0
const near_miss_pixels = 8.0

// A place in the window, from its top left corner.
pub data Pixel { x: F64, y: F64 }

pub fn Pixel.is_near(self, panel: Rect) -> Bool {
  across = max(0.0, max(panel.x - @x, @x - (panel.x + panel.width)))
  down = max(0.0, max(panel.y - @y, @y - (panel.y + panel.height)))
  across * across + down * down <= near_miss_pixels * near_miss_pixels
}

// Where and when a pointer came down. `is_pinch` is the browser's word that it's a finger, and that
// another was down already, on anything.
pub data Landing { at: Pixel, ms: F64, is_pinch: Bool = false }

fn Landing.repeats(self, first: Landing) -> Bool {
  @ms - first.ms < double_click_ms
    and (@at.x - first.at.x).abs() < double_click_pixels
    and (@at.y - first.at.y).abs() < double_click_pixels
}

// `held` has the pointers that are down on the slope. A landing's `is_pinch` can't stand in for it,
// since a mouse and a finger aren't a pinch, nor it for `is_pinch`, since a finger can be down
// elsewhere. `presser` is the pointer whose lift would be a press, and `first_click` is the landing
// that the next one could make a double click of.
pub type Presses { held: Set<Int> = Set(), presser: Int? = none, first_click: Landing? = none }
  // A press comes only from a pointer that came down on the slope, and has had it to itself.
  claim every pointer: Int {
    if @presser == pointer {
      @held.has(pointer) and every other in @held { other == pointer }
    }
  }
  claim every pub method except [land_on_slope] { @presser is none or @presser == old @presser }
  // Only a landing begins a double click.
  claim every pub method except [land_on_slope, land_on_control] {
    @first_click is none or identical(@first_click, old @first_click)
  }

pub fn Presses.new() -> Presses {
  claim result.presser is none

  Presses {}
}

// No finger of a pinch makes a press, or turns the tap that follows into half of a double click.
// It makes no difference whether one of the `land_` methods hears of that finger too.
pub fn Presses.note_pinch(edit self) {
  claim @presser is none and @first_click is none

  (@presser, @first_click) = (none, none)
}

// `panels` are the ones with buttons, which lie over the slope.
pub fn Presses.land_on_slope(edit self, pointer: Int, landing: Landing, panels: [Rect]) {
  claim if landing.is_pinch { @presser is none and @first_click is none }

  // A pointer that was reaching for a button makes no press, wherever it lifts.
  claim every panel in panels {
    if landing.at.is_near(panel) { @presser is none }
  }

  // Anywhere else a single click is a press.
  claim if old @held.size == 0
      and not landing.is_pinch
      and not (old @first_click is some(first) and landing.repeats(first)) {
    @presser == pointer or any panel in panels { landing.at.is_near(panel) }
  }

  // Any press that had begun no longer has the slope to itself.
  @presser = none
  _ = @held.add(pointer)
  if landing.is_pinch { return @note_pinch() }

  is_near_miss = panels.any(panel => landing.at.is_near(panel))
  is_second_click = @first_click is some(first) and landing.repeats(first)
  is_alone = @held.size == 1
  if is_alone and not is_second_click and not is_near_miss { @presser = pointer }
  @first_click = if is_second_click and not is_near_miss { none } else { landing }
}

pub fn Presses.land_on_control(edit self, landing: Landing) {
  claim if landing.is_pinch { @presser is none and @first_click is none }

  if landing.is_pinch { @note_pinch() } else { @first_click = landing }
}

// Returns whether it was a press. Each landing makes at most one.
pub fn Presses.lift(edit self, pointer: Int) -> Bool {
  claim result == (old @presser == pointer)
  claim @presser != pointer

  is_press = @presser == pointer
  if is_press { @presser = none }
  _ = @held.swap_remove(pointer)
  is_press
}
