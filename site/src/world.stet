// The game and all that surrounds it. It needs no GPU, so a plain test can play it.
import shading { Vec2 }
import ./cheers { Cheers }
import ./framing { Framing }
import ./game { Game, steps_per_second }
import ./sky { Sky }
import ./terrain { Terrain, cell_under }

pub const step_seconds = 1.0 / F64(steps_per_second)

pub type World {
  pub readonly game: Game,
  pub readonly framing: Framing = Framing(16.0 / 9.0),
  pub readonly cheers: Cheers,
  seconds: F64 = 0.0,
}

pub fn World.new() -> World {
  game = Game(Terrain { seed: 2, ribs: 12, ledges: 180, drifts: 10 }, 5)
  World { cheers: Cheers(game), game }
}

pub fn World.sky(self) -> Sky { Sky(@seconds) }

// `aspect` is the window's width over its height.
pub fn World.resize(edit self, aspect: F32) { @framing = Framing(aspect) }

// `point` runs from (0, 0) to (1, 1) across the window.
pub fn World.release_at(edit self, point: Vec2) { @game.release(cell_under(@framing.place(point))) }

pub fn World.step(edit self) {
  @seconds += step_seconds
  @game.step()
  @cheers.step(@game)
}
