const sample = Terrain { seed: 2, ribs: 12, ledges: 180, drifts: 10 }

fn slopes_along(heights: Heights, row: Int) -> List<Int> {
  List.filled_by(columns, column => slope.steepness(heights, cell_at(column, row)))
}

test "a new dune is at rest, and has sand on every cell" {
  var sand = Terrain { ..sample, seed: each(0, 1, 2, 3, 65_535) }.sand()
  expect sand.resting.all(grains => grains >= 80)
  expect not sand.step()
}

test "most of the face lies between the stopping angle and the starting angle" {
  heights = sample.sand().heights()
  slopes = slopes_along(heights, each(35, 60, 90))
  expect slopes.count(steepness => 580 < steepness <= slope.starting) > columns * 2 / 3
}

test "the back and the pan are too gentle to slide" {
  heights = sample.sand().heights()
  expect slopes_along(heights, each(2, 142)).all(steepness => steepness < slope.stopping)
}

test "drifts are several times as deep as the skin, and cover a small part of the dune" {
  deep = sample.sand().resting.count(grains => grains > 300)
  expect cell_count / 50 < deep < cell_count / 8
  expect Terrain { ..sample, drifts: 0 }.sand().resting.all(grains => grains == 80)
}

test "the seed alone decides a dune's shape" {
  expect sample.sand() == sample.sand()
  expect sample.sand().bed != Terrain { ..sample, seed: 3 }.sand().bed
}

// Trimming too much at a time once dug a trench across this dune.
test "trimming leaves no trenches in the face" {
  terrain = Terrain { seed: 12, ribs: 12, ledges: 40, drifts: 10 }
  heights = terrain.sand().heights()
  for row in 30..95 {
    for column in 0..columns {
      expect heights[cell_at(column, row)] - heights[cell_at(column, row + 1)] > 250
    }
  }
}
