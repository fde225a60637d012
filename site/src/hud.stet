// The words and figures that float over the dune.
import ./stage
import ./status { Status, verdict }
import ./terrain { center_of }

pub view Scoreboard(status: Status) {
  <section class="panel scoreboard" aria-label="Score">
    <h2>"{status.dune.number()}. {status.dune.title}"</h2>
    <p class="stones">
      for k, is_bare in status.stones key k {
        <span class="pip" class.bare={is_bare}></span>
      }
      "{status.bare_stones()} of {status.stones.size} bare"
    </p>
    <p class="rolls">"{status.rolls.with_noun("roll", "rolls")} · par {status.dune.par}"</p>
  </section>
}

pub view Marks(status: Status) {
  <div class="marks" aria-hidden="true">
    for k, mark in status.marks key k {
      point = status.framing.point(center_of(mark.cell)).to_f64()
      <div
        class={if mark.number is none { "hollow" } else { "numbered" }}
        style.left="{point.x * 100.0}%"
        style.top="{point.y * 100.0}%"
      >
        if mark.number is some(number) { <b>"{number}"</b> }
      </div>
    }
  </div>
}

pub view Ledger(status: Status) {
  <dl class="panel ledger" aria-label="Grains">
    <dt>"resting"</dt><dd>{status.resting.with_commas()}</dd>
    <dt>"rolling"</dt><dd>{status.rolling.with_commas()}</dd>
    <dt>"grains"</dt><dd>{(status.resting + status.rolling).with_commas()}</dd>
  </dl>
}

pub view Message(status: Status) {
  <div class="message" role="status">
    if status.score is some(rolls) {
      <div class="panel won">
        <p>
          <strong>"Cleared in {rolls.with_noun("roll", "rolls")}."</strong>
          " {verdict(rolls, status.dune.par)}"
        </p>
        <button class="primary" on.click={stage.send(:start(status.dune.next()))}>
          "Next dune"
        </button>
      </div>
    } else if status.hint() is some(hint) {
      <p class="panel">{hint}</p>
    }
  </div>
}
