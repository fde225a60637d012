// The words and figures that float over the dune.
import page { Rect }
import ./labels { Label, rings_from }
import ./space
import ./stage
import ./status { Status, verdict }
import ./terrain { center_of }

// How many cells the spider's legs reach from its middle.
const reach = 7.0

fn is_score_in_the_way() -> Bool {
  status = stage.status else return false
  board = page.rect(".scoreboard") else return false
  (width, height) = Window.size()
  radius = reach * status.framing.pixels_per_cell(min(width, height))
  status.sights.any(place => {
    point = status.framing.point(place).to_f64()
    (x, y) = (point.x * F64(width), point.y * F64(height))
    board.overlaps(Rect { x: x - radius, y: y - radius, width: 2.0 * radius, height: 2.0 * radius })
  })
}

pub view Scoreboard(status: Status) {
  var is_faded = false

  // It's measured for each frame, since the spider, the window and the score's own words all move.
  task make_way {
    loop {
      _ = await Window.next_frame()
      @is_faded = is_score_in_the_way()
    }
  }

  <section class="panel scoreboard" class.faded={@is_faded} aria-label="Score">
    <h2>"{status.dune.number()}. {status.dune.title}"</h2>
    <p class="stones">
      for k, is_bare in status.stones key k {
        <span class="pip" class.bare={is_bare}></span>
      }
      "{status.bare_stones()} of {status.stones.size} bare"
    </p>
    <p class="rolls">"{status.rolls.with_noun("roll", "rolls")} · par {status.dune.par}"</p>
  </section>
}

fn window_short_side() -> Int {
  (width, height) = Window.size()
  min(width, height)
}

pub view Marks(status: Status) {
  var short_side = window_short_side()

  task follow_window {
    loop {
      await Window.wait_for(["resize"])
      @short_side = window_short_side()
    }
  }

  <div class="marks" aria-hidden="true">
    for k, mark in status.marks key k {
      point = status.framing.point(center_of(mark.cell)).to_f64()
      <div
        class={if mark.number is none { "hollow" } else { "numbered" }}
        style.left="{point.x * 100.0}%"
        style.top="{point.y * 100.0}%"
      >
        if mark.number is some(number) {
          rings = rings_from(mark.cell, status.stone_places, status.framing, @short_side)
          <Number number={number} label={Label(number, rings, status.framing.is_turned)}/>
        }
      </div>
    }
  </div>
}

view Number(number: Int, label: Label) {
  <span
    style.left="{label.thread.x}px"
    style.top="{label.thread.y}px"
    style.width="{label.thread.width}px"
    style.height="{label.thread.height}px"
  ></span>
  <b
    style.left="{label.number.x}px"
    style.top="{label.number.y}px"
    style.width="{label.number.width}px"
    style.height="{label.number.height}px"
  >
    "{number}"
  </b>
}

pub view Ledger(status: Status) {
  // `data-still` is for tests, since the counts don't show a wheel that's rolling over bare ground.
  <dl class="panel ledger" aria-label="Grains" data-still="{status.is_still}">
    <dt>"resting"</dt><dd>{status.resting.with_commas()}</dd>
    <dt>"rolling"</dt><dd>{status.rolling.with_commas()}</dd>
    <dt>"grains"</dt><dd>{(status.resting + status.rolling).with_commas()}</dd>
  </dl>
}

pub view Message(status: Status) {
  <div class="message" role="status" on.mousedown={space.keep_focus_off_button(event)}>
    if status.score is some(rolls) {
      <div class="panel won">
        <p>
          <strong>"Cleared in {rolls.with_noun("roll", "rolls")}."</strong>
          " {verdict(rolls, status.dune.par)}"
          if status.unaided_score is none {
            <small>" The spider helped, so it sets no record."</small>
          }
        </p>
        <button class="primary" on.click={stage.send(:start(status.dune.next()))}>
          "Next dune"
        </button>
      </div>
    } else if status.hint() is some(hint) {
      <div class="panel" class.watching={status.is_watching}>
        <p>{hint}</p>
        if status.is_watching { <PlayOn/> }
      </div>
    }
  </div>
}

view PlayOn() {
  <button
    class="primary"
    data-tip="Keep this dune in place of your game"
    data-tip-keys="P"
    on.click={stage.send(:play_on)}
  >
    "Play on from here"
  </button>
}
