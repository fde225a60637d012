// What a person can ask of the world.
import shading { Vec2 }
import ./dunes { Dune }
import ./world { World }

pub type Input = point(Vec2) | nudge(Vec2) | leave | roll | start(Dune) | start_over

pub fn apply(edit world: World, input: Input) {
  match input {
    :point(point) => world.point_at(point)
    :nudge(by) => world.nudge_aim(by)
    :leave => world.stop_aiming()
    :roll => world.roll()
    :start(dune) => world.start(dune)
    :start_over => world.start(copy world.dune)
  }
}
