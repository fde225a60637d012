// Turns what a mouse, a pen or a finger does into input for the game.
import browser
import page { Rect }
import shading { Vec2, vec2 }
import ./presses { Landing, Presses }
import ./stage

var presses = Presses()

// Where the pointer is, from (0, 0) to (1, 1) across the window.
fn point_of(event: PointerEvent) -> Vec2 {
  vec2(F32(event.x / max(event.width, 1.0)), F32(event.y / max(event.height, 1.0)))
}

fn landing_of(event: PointerEvent) -> Landing {
  Landing { x: event.client_x, y: event.client_y, ms: event.time_stamp }
}

// They're measured for each press, since the result comes and goes, and the window changes size.
fn panels_with_buttons() -> List<Rect> {
  document.query_selector_all(".panel:has(button)").map(panel => {
    box = panel.get_bounding_client_rect()
    Rect { x: box.x, y: box.y, width: box.width, height: box.height }
  })
}

pub fn aim(event: PointerEvent) { stage.send(:point(point_of(event))) }

pub fn land_on_control(event: PointerEvent) {
  @presses.land_on_control(landing_of(event))
  stage.send(:touch)
}

pub fn land_on_slope(event: PointerEvent) {
  @presses.land_on_slope(event.id, landing_of(event), panels_with_buttons())
  aim(event)
}

// The roll comes as the pointer lifts, so that a finger can slide to adjust its aim.
pub fn lift(event: PointerEvent) {
  if not @presses.lift(event.id) or event.button != 0 { return }
  aim(event)
  stage.send(:roll)
}

// A touch that the browser cancels ends here too, without a lift.
pub fn leave(event: PointerEvent) {
  _ = @presses.lift(event.id)
  stage.send(:leave)
}
