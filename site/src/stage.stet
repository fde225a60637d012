// Runs the world: it passes on input, steps it 60 times a second, and has it painted.
import browser
import gpu
import graphics
import storage
import ./painter { Painter }
import ./records { Records }
import ./session { Input, Session }
import ./sound
import ./status { Status }
import ./world { step_seconds }

// At 60 or 120 frames a second, frames would fall right on the ends of steps, and a little jitter
// would give one frame no step and the next two. Starting a quarter of a step in keeps them clear.
const head_start = step_seconds / 4.0

// A hidden tab gets no frames, so a longer gap counts as this many seconds.
const longest_frame = 6.0 * step_seconds

// Hurrying stops once steps have used this share of a frame's time, or on a slow machine it would
// hold up the day.
const hurrying_share = 0.5

pub var has_gpu: Bool? = none
pub var status: Status? = none
pub live can_take_back = @status?.can_take_back == true
pub live records = storage.slot("records", Records())

// Handlers leave these for the next frame, which is what has the world.
var inputs: List<Input> = []

// How many times the GPU has been lost. A Painter doesn't outlive the one that it was made on.
var gpus_lost = 0

pub fn send(input: Input) {
  if @has_gpu == true { @inputs.push(input) }
}

// A browser may take its GPU away, as after a long sleep, and then have none for a while.
task find_gpu {
  loop {
    @has_gpu = await gpu.start()
    if @has_gpu == true {
      await gpu.lost()
      @has_gpu = none
      @gpus_lost += 1
    }

    await sleep(2s)
  }
}

pub fn play(canvas: HTMLCanvasElement) {
  var session = Session(@records.value.first_uncleared(), Random.below(1_000_000))
  loop {
    while @has_gpu != true { _ = await Window.next_frame() }
    await play_while_gpu_lasts(edit session, canvas)
  }
}

fn play_while_gpu_lasts(edit session: Session, canvas: HTMLCanvasElement) {
  lost_before = @gpus_lost
  var painter = Painter(session.world)
  var last_frame = await Window.next_frame(), unspent = head_start
  loop {
    now = await Window.next_frame()
    if @gpus_lost != lost_before { return }

    seconds = min((now - last_frame) / 1000.0, longest_frame)
    last_frame = now
    graphics.resize_to_display(canvas, most_pixels: 2_500_000)
    session.resize(F32(max(canvas.width, 1)) / F32(max(canvas.height, 1)))
    for input in replace(edit @inputs, []) { session.apply(input) }

    // Steps are all the same length, so a roll ends the same way on any screen.
    unspent += seconds
    began = Clock.monotonic()
    while unspent >= step_seconds {
      spent_ms = F64((Clock.monotonic() - began).ms())
      session.step(has_time: spent_ms < hurrying_share * seconds * 1000.0)
      unspent -= step_seconds
    }

    painter.draw(session.world, canvas, F32(seconds))
    report(session)
  }
}

fn report(session: Session) {
  latest = Status(session)
  if latest.new_score(@status) is some(rolls) {
    dune = latest.dune
    @records.change(it => it.note(dune, rolls))
  }

  if @status is some(before) { sound.follow(before, latest) }
  @status = latest
}
