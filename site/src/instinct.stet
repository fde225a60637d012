// How the spider plays when it's left to itself. It goes for one stone at a time, and doesn't
// foresee the slides, so it rarely makes par.
import random { Rng }
import shading { Vec2, vec2 }
import ./game { Game, steps_per_second }
import ./grid { Cell }
import ./tally { one_more }
import ./terrain { center_of }
import ./wheel
import ./world { World }

// The spider takes this many steps to aim, and the same to admire a dune that it has finished.
const aiming_time = 3 * steps_per_second

// It gives up on a dune after making this many rolls there in one watching.
const most_rolls = 12

// It compares this many places to roll from.
const tries = 80

// Does what comes next, after a step of the world: it aims, rolls or moves on to the next dune.
// `rolls_made` are its own there in this watching, and `waited` is how long the dune has been
// still.
pub fn move_spider(edit world: World, rolls_made: Int, edit waited: Int, edit rng: Rng) {
  is_idle = world.game.is_still() and world.can_roll()
  waited = if is_idle { one_more(waited) } else { 0 }
  if world.game.won_in is not none or rolls_made >= most_rolls {
    if waited >= aiming_time { world.start(world.dune.next()) }
  } else if waited > 0 and world.aim is none {
    if choose(world.game, edit rng) is some(cell) { world.aim_at(cell) }
  } else if waited >= aiming_time and world.has_reached_aim() {
    world.roll()
    world.stop_aiming()
  }
}

// Where to release the wheel next, or none if every stone is bare.
fn choose(game: Game, edit rng: Rng) -> Cell? {
  target = try sand_to_clear(game, edit rng)
  var best: Cell? = none, least_cost: F32 = 1000
  for _ in 0..tries {
    run_up = F32(3.0 + rng.float() * 70.0)
    aside = F32(rng.float() - 0.5) * run_up * 1.4
    start = game.terrain.nearest_on_face(target + vec2(aside, -run_up))

    // A longer run makes a wider slide, which is worth a slight miss.
    cost = miss(wheel.path(game.sand, start), target) - (target.y - center_of(start).y) * 0.02
    if cost < least_cost { (best, least_cost) = (start, cost) }
  }

  best
}

// A covered part of the highest stone that has one. Going from the top down keeps a slide from
// burying a stone that has been bared already.
fn sand_to_clear(game: Game, edit rng: Rng) -> Vec2? {
  buried = game.stones.filter(stone => not stone.is_bare(game.sand))
  highest = try buried.min_by(stone => stone.row)
  if highest.bare_share(game.sand) == 0 { return highest.center() }

  covered = highest.cells().filter(cell => not game.sand.is_bare(cell))
  center_of(try rng.choice(covered))
}

fn miss(places: [Vec2], target: Vec2) -> F32 {
  places.map(at => (at - target).length()).min() else 1000
}
