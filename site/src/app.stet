// The page: it passes input to the world, steps it 60 times a second, and has it painted.
import browser
import gpu
import graphics
import shading { Vec2, vec2 }
import ./painter { Painter }
import ./world { World, step_seconds }

var screen: HTMLCanvasElement? = none
var has_gpu: Bool? = none
var inputs: List<Input> = []

// Handlers leave these for the next frame, which is what has the world.
type Input = point(Vec2) | nudge(Vec2) | leave | roll

fn apply(edit world: World, input: Input) {
  match input {
    :point(point) => world.point_at(point)
    :nudge(by) => world.nudge_aim(by)
    :leave => world.stop_aiming()
    :roll => world.roll()
  }
}

// A browser may take its GPU away, as after a long sleep, and then have none for a while.
task find_gpu {
  loop {
    @has_gpu = await gpu.start()
    if @has_gpu == true {
      await gpu.lost()
      @has_gpu = none
    }

    await sleep(2s)
  }
}

task play {
  run while @has_gpu == true and @screen is some(canvas)

  var world = World()
  var painter = Painter(world)
  var last_frame = await Window.next_frame(), unspent = step_seconds / 4.0
  loop {
    now = await Window.next_frame()

    // Steps are all the same length. A hidden tab gets no frames, so the gap is limited.
    seconds = min((now - last_frame) / 1000.0, 6.0 * step_seconds)
    last_frame = now
    graphics.resize_to_display(canvas, most_pixels: 2_500_000)
    world.resize(F32(max(canvas.width, 1)) / F32(max(canvas.height, 1)))
    for input in replace(edit @inputs, []) { apply(edit world, input) }

    unspent += seconds
    while unspent >= step_seconds {
      world.step()
      unspent -= step_seconds
    }

    painter.draw(world, canvas, F32(seconds))
  }
}

// Where the pointer is, from (0, 0) to (1, 1) across the window.
fn point_of(event: PointerEvent) -> Vec2 {
  vec2(F32(event.x / max(event.width, 1.0)), F32(event.y / max(event.height, 1.0)))
}

view Page() {
  <main>
    <canvas
      role="img"
      aria-label="A steep dune, seen from above"
      on.mount={@screen = element}
      on.pointerdown={@inputs.push(:point(point_of(event)))}
      on.pointermove={@inputs.push(:point(point_of(event)))}
      on.pointerup={if event.button == 0 { @inputs += [:point(point_of(event)), :roll] }}
      on.pointerleave={@inputs.push(:leave)}
    ></canvas>
    if @has_gpu == false { <p>"This page needs WebGPU."</p> }
  </main>
}
