// The buttons, the keys and the dialogs that they open.
import icons { Icon }
import shading { Vec2, vec2 }
import widgets/dialog
import widgets/shortcuts { Command }
import ./dunes { Dune }
import ./pointer
import ./sound
import ./space
import ./stage

type Action =
  | roll
  | left
  | right
  | up
  | down
  | take_back
  | hurry
  | start_over
  | watch
  | play_on
  | choose_dune
  | sound
  | help

type Popup = dunes | help

const commands: List<Command<Action>> = [
  Command { id: :left, label: "Aim left", keys: "left" },
  Command { id: :right, label: "Aim right", keys: "right" },
  Command { id: :up, label: "Aim up", keys: "up" },
  Command { id: :down, label: "Aim down", keys: "down" },
  Command { id: :roll, label: "Roll", keys: "space" },
  Command { id: :take_back, label: "Take back", keys: "z" },
  Command { id: :hurry, label: "Hurry", keys: "f" },
  Command { id: :start_over, label: "Start over", keys: "r" },
  Command { id: :watch, label: "Watch the spider play", keys: "w" },
  Command { id: :play_on, label: "Play on from here", keys: "p" },
  Command { id: :choose_dune, label: "Choose a dune", keys: "d" },
  Command { id: :sound, label: "Sound", keys: "s" },
  Command { id: :help, label: "How to play", keys: "?" },
]

// How many cells an arrow key moves the aim.
const nudge: F32 = 2

var listener = shortcuts.Listener()
var popup: Popup? = none

pub fn press(key: KeyEvent) {
  stage.send(:touch)
  action = @listener.press(key, commands) else return
  if not key.repeat or action is :left | :right | :up | :down { run(action) }
}

fn run(action: Action) {
  match action {
    :left => aim(vec2(-nudge, 0))
    :right => aim(vec2(nudge, 0))
    :up => aim(vec2(0, -nudge))
    :down => aim(vec2(0, nudge))
    :roll => stage.send(:roll)
    :take_back => take_back()
    :hurry => stage.send(:hurry)
    :start_over => stage.send(:start_over)
    :watch => stage.send(:watch)
    :play_on => stage.send(:play_on)
    :choose_dune => @popup = :dunes
    :sound => sound.toggle()
    :help => @popup = :help
  }
}

fn aim(by: Vec2) {
  space.note_aim(:arrow)
  stage.send(:nudge(by))
}

fn take_back() {
  space.note_aim(:take_back)
  stage.send(:take_back)
}

pub view Toolbar() {
  <nav class="panel toolbar" aria-label="Game">
    <Tool action={:take_back} is_disabled={not stage.can_take_back}>
      <Icon name={icons.undo_2}/>
    </Tool>
    <Tool action={:hurry} is_on={stage.status?.is_hurried}><Icon name={icons.fast_forward}/></Tool>
    <Tool action={:start_over}><Icon name={icons.rotate_ccw}/></Tool>
    <Tool action={:watch} is_on={stage.status?.is_watching}><Icon name={icons.eye}/></Tool>
    <Tool action={:choose_dune}><Icon name={icons.map}/></Tool>
    <Tool action={:sound} is_on={sound.is_on}>
      <Icon name={if sound.is_on { icons.volume_2 } else { icons.volume_x }}/>
    </Tool>
    <Tool action={:help}><Icon name={icons.info}/></Tool>
  </nav>
  if @popup == :dunes { <DuneDialog/> }
  if @popup == :help { <HelpDialog/> }
}

view Tool(action: Action, is_on: Bool? = none, is_disabled: Bool = false, children: view()) {
  command = commands.first_where(it => it.id == action) else return

  <button
    class="ghost icon"
    aria-label={command.label}
    aria-pressed={is_on}
    disabled={is_disabled}
    data-tip={command.label}
    data-tip-keys={command.keys.upper_ascii()}
    on.mousedown={space.keep_focus_off_button(event)}
    on.click={run(action)}
  >
    children()
  </button>
}

fn choose(dune: Dune) {
  stage.send(:start(dune))
  @popup = none
}

// A dialog keeps its events from the page around it, so it reports its own presses.
view Modal(label: Str, children: view()) {
  <dialog.Dialog
    aria-label={label}
    on.close={@popup = none}
    on.pointerdown={pointer.land_on_control(event)}
  >
    children()
    <footer><button on.click={@popup = none}>"Close"</button></footer>
  </dialog.Dialog>
}

view DuneDialog() {
  <Modal label="Dunes">
    <h2>"Choose a dune"</h2>
    <div class="dunes">
      for dune in Dune.all {
        best = stage.records.value.best(dune)
        <button class.parred={best is some(rolls) and rolls <= dune.par} on.click={choose(dune)}>
          <strong>"{dune.number()}. {dune.title}"</strong>
          <small>
            "{dune.stones} stones · par {dune.par}"
            if best is some(rolls) { " · best {rolls}" }
          </small>
        </button>
      }
    </div>
  </Modal>
}

view HelpDialog() {
  <Modal label="How to play">
    // The focus would otherwise start at Close, and scroll a small screen past the instructions.
    <h2 tabindex="-1" autofocus>"Cartwheel Down the Dune"</h2>
    <p>
      "The golden wheel spider escapes by folding its legs and rolling. Press the slope to choose "
      "where it starts, and try to uncover every stone in as few rolls as you can."
    </p>
    <ul>
      <li>"A slide widens as it runs, so start well above a stone."</li>
      <li>"Pale, rippled drifts are deep. A slide eats uphill through them, and spreads."</li>
      <li>"Sand heaps up on ledges and at the foot, and can bury a stone again."</li>
      <li>"A stone counts only while there isn't a grain on it."</li>
      <li>"A dune is cleared only once the sand has settled, with every stone bare."</li>
      <li>
        "Take back undoes your latest roll, even during its slide, and aims there again. You can "
        "take back the latest 30, one at a time."
      </li>
      <li>
        "A numbered mark shows where each of those rolls began. A hollow mark shows where you "
        "lately took one back."
      </li>
      <li>"Hurry moves the wheel and the sand four times as fast. It changes no outcome."</li>
      <li>
        "While you watch the spider, Play on from here makes the dune on the screen yours, with "
        "its count of rolls, and discards the game that you'd put aside. If the spider has rolled, "
        "Take back goes no further than that."
      </li>
      <li>
        "A best score has to be all your own rolls. If the spider rolled before the win, that game "
        "sets no record, whatever you do in it afterward."
      </li>
    </ul>
    <shortcuts.Sheet commands={commands}/>
  </Modal>
}
