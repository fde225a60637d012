// Draws the world. Everything that lives on the GPU is here, so it can all be made again if the
// browser takes the GPU away.
import browser
import gpu
import graphics { Frame, RenderPass, Texture }
import shading { black, exp, gray, transparent }
import ./film
import ./gems
import ./ground
import ./guide
import ./relief { Relief, Survey }
import ./sky { Sky }
import ./spray
import ./strokes { Stroke }
import ./world { World }

// `games_shown` is the world's count when the relief was made, which is done afresh for each game
// that's shown. `rolls` is that game's count at the last frame.
pub type Painter { relief: Relief, games_shown: Int, rolls: Int, motes: gpu.Buffer<spray.Mote> }

pub fn Painter.new(world: World) -> Painter {
  rolls = world.game.rolls
  Painter {
    relief: Relief(world.game.sand, rolls),
    games_shown: world.games_shown,
    rolls,
    motes: spray.new(),
  }
}

// `seconds` is the time since the last frame.
pub fn Painter.draw(edit self, world: World, canvas: HTMLCanvasElement, seconds: F32) {
  if @games_shown != world.games_shown { self = Painter(world) }

  (sky, framing, age) = (world.sky(), world.framing, world.age)

  // A roll that's taken back goes at once.
  share = if world.game.rolls < @rolls { 1 } else { 1 - exp(-seconds * 22) }
  @rolls = world.game.rolls
  @relief.follow(world.game.sand, @rolls, share)
  spray.step(edit @motes, @relief, sky, seconds)

  var frame = Frame.new(canvas)
  scene = @draw_scene(edit frame, world, sky)
  frame.render_to_screen(black, (edit pass) => pass.fill(pixel => {
    uv = framing.turn(pixel.uv)
    film.develop(pixel.sample(scene, uv).rgb(), uv, age, sky)
  }))
}

// The scene is always drawn with its long side across, whichever way up the window is.
fn Painter.draw_scene(self, edit frame: Frame, world: World, sky: Sky) -> Texture {
  (long, short) = (max(frame.width, frame.height), min(frame.width, frame.height))
  camera = world.framing.camera
  survey = @relief.survey(edit frame, sky)
  standing = gpu.Buffer.of(world.strokes())
  shadows = frame.render_to_texture(long, short, transparent, format: :r8, (edit pass) => {
    pass.camera = camera
    draw_shadows(edit pass, standing, sky)
  })

  frame.render_to_texture(long, short, transparent, (edit pass) => {
    pass.camera = camera
    draw_ground(edit pass, shadows, survey, sky)
    draw_tracks(edit pass, world)
    draw_stones(edit pass, world, survey, sky)
    draw_spray(edit pass, @motes, sky)
    draw_aim(edit pass, world)
    draw_strokes(edit pass, standing, camera.size.y / F32(short), survey, sky)
  })
}

fn draw_shadows(edit pass: RenderPass, standing: gpu.Buffer<Stroke>, sky: Sky) {
  pass.draw_quads(
    standing,
    :max,
    stroke => stroke.shadow(sky).quad(),
    (pixel, stroke) => gray(stroke.shadow(sky).darkness(pixel.position_2d())).opaque(),
  )
}

fn draw_ground(edit pass: RenderPass, shadows: Texture, survey: Survey, sky: Sky) {
  pass.fill(pixel => {
    ground.color(survey.spot(pixel.position_2d()), pixel.sample(shadows, pixel.uv).r, sky)
  })
}

fn draw_tracks(edit pass: RenderPass, world: World) {
  prints = gpu.Buffer.of(world.tracks.prints)
  pass.draw_quads(
    prints,
    :multiply,
    print => print.quad(),
    (pixel, print) => print.tint_at(pixel.uv),
  )
}

fn draw_stones(edit pass: RenderPass, world: World, survey: Survey, sky: Sky) {
  stones = gpu.Buffer.of(gems.of_game(world.game, world.cheers))
  pass.draw_quads(
    stones,
    :alpha,
    gem => gem.quad(),
    (pixel, gem) => gem.stone_color(pixel.position_2d(), survey, sky),
  )
  pass.draw_quads(
    stones,
    :alpha,
    gem => gem.quad(),
    (pixel, gem) => gem.ring_color(pixel.position_2d(), sky),
  )
}

fn draw_spray(edit pass: RenderPass, motes: gpu.Buffer<spray.Mote>, sky: Sky) {
  pass.draw_quads(motes, :alpha, mote => mote.quad(), (pixel, mote) => mote.color_at(pixel.uv, sky))
}

fn draw_aim(edit pass: RenderPass, world: World) {
  pass.draw_quads(
    gpu.Buffer.of(guide.dots(world)),
    :alpha,
    dot => dot.quad(),
    (pixel, dot) => dot.color_at(pixel.position_2d()),
  )
}

fn draw_strokes(
  edit pass: RenderPass,
  standing: gpu.Buffer<Stroke>,
  pixel_size: F32,
  survey: Survey,
  sky: Sky,
) {
  pass.draw_quads(
    standing,
    :alpha,
    stroke => stroke.quad(),
    (pixel, stroke) => stroke.color_at(pixel.position_2d(), pixel_size, survey, sky),
  )
}
