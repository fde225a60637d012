// The page: a canvas that fills the window, with the score and the controls over it.
import browser
import shading { Vec2, vec2 }
import widgets/tooltips
import ./controls
import ./hud
import ./records { Records }
import ./stage
import ./status { Status }

// A score is noted only if the person won it, in their own game, and under that game's dune.
claim before Records.note(_, dune, rolls) {
  any Status.new(session) returned _ {
    session.own_dune() == dune and session.own_game().won_in == rolls
  }
}

// Nothing else on the page saves anything.
claim never uses Storage.set except [stage.report]

// Where the pointer is, from (0, 0) to (1, 1) across the window.
fn point_of(event: PointerEvent) -> Vec2 {
  vec2(F32(event.x / max(event.width, 1.0)), F32(event.y / max(event.height, 1.0)))
}

// The roll comes as the pointer lifts, so that a finger can slide to adjust its aim.
fn lift(event: PointerEvent) {
  if event.button != 0 { return }
  stage.send(:point(point_of(event)))
  stage.send(:roll)
}

view Page() {
  <main class="dark" on.keydown={controls.press(event)}>
    <h1 class="sr-only">"Cartwheel Down the Dune"</h1>
    <canvas
      role="img"
      aria-label="A steep dune, seen from above"
      on.mount={await stage.play(element)}
      on.pointerdown={stage.send(:point(point_of(event)))}
      on.pointermove={stage.send(:point(point_of(event)))}
      on.pointerup={lift(event)}
      on.pointerleave={stage.send(:leave)}
    ></canvas>
    if stage.has_gpu == false {
      <div class="message"><p class="panel" role="alert">"This page needs WebGPU."</p></div>
    } else if stage.status is some(status) {
      <hud.Scoreboard status={status}/>
      <controls.Toolbar/>
      <hud.Ledger status={status}/>
      <hud.Message status={status}/>
    }
    <tooltips.Tooltips/>
  </main>
}
