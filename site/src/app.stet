// The page: a canvas that fills the window, with the score and the controls over it.
import browser
import widgets/tooltips
import ./controls
import ./hud
import ./pointer
import ./records { Records }
import ./space
import ./stage
import ./status { Status }
import ./zoom

// A score is noted only if the person won it, in their own game, with no roll of the spider's
// before the win, and under that game's dune.
claim before Records.note(_, dune, rolls) {
  any Status.new(session) returned _ {
    session.own_dune() == dune
      and session.own_game().won_in == rolls
      and session.own_history().is_unaided(rolls)
  }
}

// Nothing else on the page saves anything.
claim never uses Storage.set except [stage.report]

view Page() {
  <main class="dark" on.mount={pointer.listen_for_pinches()} on.keydown={controls.press(event)}>
    <h1 class="sr-only">"Cartwheel Down the Dune"</h1>
    <canvas
      id="slope"
      class.near-buttons={pointer.is_near_buttons}
      class.zoomed-in={zoom.is_zoomed_in}
      tabindex="-1"
      role="img"
      aria-label="A steep dune, seen from above"
      on.mount={await stage.play(element)}
      on.pointerdown={pointer.land_on_slope(event)}
      on.pointermove={pointer.aim(event)}
      on.pointerup={pointer.lift(event)}
      on.pointerleave={pointer.leave(event)}
    ></canvas>
    if stage.has_gpu == false {
      <div class="message"><p class="panel" role="alert">"This page needs WebGPU."</p></div>
    } else if stage.status is some(status) {
      <div
        on.pointerdown={pointer.land_on_control(event)}
        on.keydown={space.leave_to_focused_button(event)}
      >
        <hud.Scoreboard status={status}/>
        <hud.Marks status={status}/>
        <controls.Toolbar/>
        <hud.Ledger status={status}/>
        <hud.Message status={status}/>
      </div>
    }
    <tooltips.Tooltips/>
  </main>
}
