// Draws the world. Everything that lives on the GPU is here, so it can all be made again if the
// browser takes the GPU away.
import browser
import gpu
import graphics { Frame, RenderPass }
import shading { Rgb, Vec2, black, exp, transparent }
import ./gems
import ./ground
import ./relief { Relief, Survey }
import ./sky { Sky }
import ./world { World }

pub type Painter { relief: Relief }

pub fn Painter.new(world: World) -> Painter { Painter { relief: Relief(world.game.sand) } }

// `seconds` is the time since the last frame.
pub fn Painter.draw(edit self, world: World, canvas: HTMLCanvasElement, seconds: F32) {
  @relief.follow(world.game.sand, 1 - exp(-seconds * 22))

  var frame = Frame.new(canvas)
  (sky, framing) = (world.sky(), world.framing)
  survey = @relief.survey(edit frame, sky)
  (long, short) = (max(frame.width, frame.height), min(frame.width, frame.height))
  scene = frame.render_to_texture(long, short, transparent, (edit pass) => {
    pass.camera = framing.camera
    draw_scene(edit pass, world, survey, sky)
  })

  frame.render_to_screen(black, (edit pass) => {
    pass.fill(pixel => develop(pixel.sample(scene, framing.turn(pixel.uv)).rgb(), pixel.uv))
  })
}

fn draw_scene(edit pass: RenderPass, world: World, survey: Survey, sky: Sky) {
  pass.fill(pixel => ground.color(survey.spot(pixel.position_2d()), sky))
  draw_stones(edit pass, world, survey, sky)
}

fn draw_stones(edit pass: RenderPass, world: World, survey: Survey, sky: Sky) {
  stones = gpu.Buffer.of(gems.of_game(world.game, world.cheers))
  pass.draw_quads(
    stones,
    :alpha,
    gem => gem.quad(),
    (pixel, gem) => gem.stone_color(pixel.position_2d(), survey, sky),
  )
  pass.draw_quads(
    stones,
    :alpha,
    gem => gem.quad(),
    (pixel, gem) => gem.ring_color(pixel.position_2d(), sky),
  )
}

// Darkens the corners, and lets bright colors fade gently to white, as film does.
fn develop(light: Rgb, uv: Vec2) -> Rgb {
  vignette = 1.08 - (uv - 0.5).length_squared() * 0.7
  (light * vignette).map(amount => (1 - exp(-max(amount, 0) * 1.7)).pow(1.25))
}
