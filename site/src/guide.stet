// The ring that shows where the player is aiming, and the dots that show where the wheel would go.
import shading { Quad, Rgba, Vec2, rgb, saturate, smoothstep }
import ./wheel
import ./world { World }

const chalk = rgb(1.9, 1.8, 1.6)
const gap: F32 = 3

// A dot that's wider than a cell is drawn as a ring.
pub data Dot { at: Vec2, radius: F32, opacity: F32 }

pub fn dots(world: World) -> List<Dot> {
  claim never panics

  aim = world.aim else return []
  if not world.can_roll() { return [] }

  places = wheel.path(world.game.sand, aim)
  var found: List<Dot> = [Dot { at: places[0], radius: 2.6, opacity: 0.9 }]

  // The dots creep downhill, which shows the way that the wheel will go.
  var distance: F32 = 0, next = gap * (1 + shading.fract(world.sky().time * 1.2))
  for k in 1..places.size {
    stretch = places[k] - places[k - 1]
    distance += stretch.length()
    if distance < next { continue }
    at = places[k] - stretch.normalize_or_zero() * (distance - next)
    found.push(Dot { at, radius: 0.42, opacity: 0.3 + 0.6 * saturate(1 - next / 110) })
    next += gap
  }

  found
}

pub fn Dot.quad(self) -> Quad { Quad.square(@at, @radius + 0.3) }

pub fn Dot.color_at(self, at: Vec2) -> Rgba {
  outside = (at - @at).length() - @radius
  hollow = if @radius > 1 { smoothstep(-0.55, -0.3, outside) } else { 1 }
  chalk.with_alpha(smoothstep(0.12, -0.12, outside) * hollow * @opacity)
}
