// Turns what a mouse, a pen or a finger does into input for the game.
import browser
import page { Rect }
import shading { Vec2, vec2 }
import ./presses { Landing, Pixel, Presses }
import ./session { Input }
import ./space
import ./stage

var presses = Presses()

// Where a pointer was last seen over the slope, and whether that's too near a button to roll from.
var last_seen: Pixel? = none
pub var is_near_buttons = false

// Where the pointer is, from (0, 0) to (1, 1) across the window.
fn point_of(event: PointerEvent) -> Vec2 {
  vec2(F32(event.x / max(event.width, 1.0)), F32(event.y / max(event.height, 1.0)))
}

fn pixel_of(event: PointerEvent) -> Pixel { Pixel { x: event.client_x, y: event.client_y } }

// A finger is the primary one only if no other was down.
fn is_pinch(event: Event) -> Bool { event.as<browser.PointerEvent>()?.is_primary == false }

fn landing_of(event: PointerEvent) -> Landing {
  Landing {
    at: pixel_of(event),
    ms: event.time_stamp,
    is_pinch: browser.event_of(event.handle) is some(landed) and is_pinch(landed),
  }
}

// They're measured each time, since they come and go, and the window changes size.
fn panels_with_buttons() -> List<Rect> {
  document.query_selector_all(".panel:has(button)").map(panel => {
    box = panel.get_bounding_client_rect()
    Rect { x: box.x, y: box.y, width: box.width, height: box.height }
  })
}

fn look_for_buttons() {
  @is_near_buttons =
    @last_seen is some(at) and panels_with_buttons().any(panel => at.is_near(panel))
}

// The result, or the hint's button, can come or go under a pointer that's keeping still.
task follow_message {
  restart on stage.status?.score, stage.status?.is_watching

  _ = await Window.next_frame()
  look_for_buttons()
}

// On or near a panel with buttons, a pointer leaves the aim as it is.
fn steer(event: PointerEvent, input: Input) {
  @last_seen = pixel_of(event)
  look_for_buttons()
  stage.send(if @is_near_buttons { :touch } else { input })
}

// A browser may also report a move for a pointer that's keeping still, which isn't aiming.
pub fn aim(event: PointerEvent) {
  is_still = @last_seen == pixel_of(event)
  steer(event, :point(point_of(event)))
  if not is_still and not @is_near_buttons { space.note_aim(:pointer) }
}

// A second finger can come down where no handler hears it, as on a tooltip or a notice.
pub fn listen_for_pinches() {
  document.on_pointerdown(event => if is_pinch(event) { @presses.note_pinch() }, capture: true)
}

pub fn land_on_control(event: PointerEvent) {
  @presses.land_on_control(landing_of(event))
  stage.send(:touch)
}

pub fn land_on_slope(event: PointerEvent) {
  @presses.land_on_slope(event.id, landing_of(event), panels_with_buttons())
  aim(event)
}

// The roll comes as the pointer lifts, so that a finger can slide to adjust its aim.
pub fn lift(event: PointerEvent) {
  if not @presses.lift(event.id) or event.button != 0 { return }
  aim(event)
  stage.send(:roll)
}

// A touch that the browser cancels ends here too, without a lift.
pub fn leave(event: PointerEvent) {
  _ = @presses.lift(event.id)
  steer(event, :leave)
}
