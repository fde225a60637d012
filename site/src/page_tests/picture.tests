// What the GPU draws.
import test_tabs { TestColor, css, open_tab, wait }
import ../grass
import ../grid
import ../insects
import ../wheel
import ../world { World }
import ./colors {
  brightness, color_around, color_of, colors_along, darkest, is_black, is_blue, is_golden, is_pale,
  is_sandy, is_turquoise,
}
import ./helpers {
  choose_dune, draw_after, open_and_draw, open_page, point_at_cell, press_cell, roll_from, score,
  stones_line,
}

with test_tabs

test "a press starts a slide, which lays the dark bed bare, and two stones, whose rings light up" {
  set_time_limit(10m)
  tab = open_and_draw()
  before = color_of(tab, 80.0, 75.0)
  expect is_sandy(before) and is_sandy(color_of(tab, 68.0, 57.5))
  expect colors_along(tab, (74.4, 57.0), (74.4, 60.0), 7).any(is_pale)

  press_cell(tab, 93, 27)
  draw_after(tab, 14s)
  expect brightness(color_of(tab, 80.0, 75.0)) < brightness(before) - 80
  expect is_turquoise(color_of(tab, 68.0, 57.5)) and is_blue(color_of(tab, 107.0, 48.0))
  expect is_turquoise(color_of(tab, 74.4, 58.5))

  // The sand has gone to a heap at the foot, and the stones on the right are still buried.
  expect is_sandy(color_of(tab, 75.0, 104.0)) and is_sandy(color_of(tab, 143.0, 58.0))
}

test "a stone that's only partly bare shows through the sand, but its ring doesn't light" {
  set_time_limit(10m)
  tab = open_page()
  press_cell(tab, 179, 29)
  point_at_cell(tab, 220, 70)
  draw_after(tab, 14s)

  // The slide spreads to the third stone, and leaves a quarter of the fourth covered.
  expect stones_line(tab) == "1 of 4 bare" and tab.count(css(".pip.bare:nth-child(3)")) == 1
  expect is_blue(color_of(tab, 179.0, 38.5))

  // The ring fills clockwise from its top, in chalk.
  arc = [color_of(tab, 183.0, 34.0), color_of(tab, 184.4, 37.5), color_of(tab, 183.1, 40.8)]
  expect arc.all(color => is_pale(color) and not is_turquoise(color))
}

test "the wheel runs ahead of a bright, seething slide, and wind lifts dust off the crest" {
  set_time_limit(10m)
  tab = open_and_draw()
  calm = colors_along(tab, (89.0, 58.0), (96.0, 58.0), 15)
  lee = colors_along(tab, (140.0, 25.0), (220.0, 25.0), 21)

  press_cell(tab, 93, 27)
  draw_after(tab, 2s)
  expect colors_along(tab, (88.0, 76.5), (93.0, 76.5), 11).count(is_pale) >= 2

  sliding = colors_along(tab, (89.0, 58.0), (96.0, 58.0), 15)
  expect sliding.sum(brightness) > calm.sum(brightness) + 15 * 80

  // Skipping grains are brighter than the stream under them ever is.
  stream = [56.0, 61.0, 64.0].flat_map(y => colors_along(tab, (89.0, y), (95.0, y), 19))
  expect stream.count(color => brightness(color) > 570) >= 2

  dusty = colors_along(tab, (140.0, 25.0), (220.0, 25.0), 21)
  expect dusty.sum(brightness) > lee.sum(brightness) + 200
}

test "a drift, the back and the pan can be told from the face, and dust hides a change of dune" {
  set_time_limit(10m)
  tab = open_and_draw()
  face = color_around(tab, 50.0, 90.0)
  expect color_around(tab, 68.0, 76.0).g > face.g + 25
  expect brightness(color_around(tab, 66.0, 18.0)) > brightness(face) + 40
  expect color_around(tab, 100.0, 123.0).b > face.b + 60

  clear = color_around(tab, 230.0, 90.0)
  pan = color_around(tab, 47.0, 121.0)
  choose_dune(tab, :gullies)
  wait(200ms)
  expect color_around(tab, 230.0, 90.0).g > clear.g + 40

  // The second dune has a rib where the first had its pan.
  draw_after(tab, 1s)
  expect color_around(tab, 47.0, 121.0).b < pan.b - 40
}

test "the spider comes to the pointer, with its shadow, and dots show where it would roll" {
  set_time_limit(10m)
  places = wheel.path(World().game.sand, grid.cell_at(220, 70)).map(at => at.to_f64())
  near = (places[36].x, places[36].y)
  far = (places[43].x, places[43].y)

  // It arrives from the upper left, so the morning sun throws its abdomen's shadow clear of it.
  shadow_from = (214.5, 70.3)
  shadow_to = (216.5, 70.3)
  tab = open_and_draw()
  unshaded = darkest(colors_along(tab, shadow_from, shadow_to, 5))
  expect is_sandy(color_of(tab, 220.5, 70.5)) and not is_golden(color_of(tab, 220.5, 70.5))
  expect not colors_along(tab, near, far, 8).any(is_pale)

  point_at_cell(tab, 220, 70)
  draw_after(tab, 3s)
  expect is_golden(color_of(tab, 220.5, 70.5))
  expect darkest(colors_along(tab, shadow_from, shadow_to, 5)) < unshaded - 40
  expect colors_along(tab, near, far, 8).any(is_pale)
}

test "the spider leaves footprints" {
  set_time_limit(10m)
  var world = World()
  world.aim_at(grid.cell_at(128, 90))
  for _ in 0..120 { world.step() }
  prints = world.tracks.prints.filter(print => print.at.y > 74)[..4].map(print => print.at.to_f64())

  tab = open_and_draw()
  before = prints.sum(at => brightness(color_of(tab, at.x, at.y)))
  point_at_cell(tab, 128, 90)
  draw_after(tab, 2s)
  expect prints.sum(at => brightness(color_of(tab, at.x, at.y))) < before - 4 * 25
}

test "the wasp, a beetle and the grass are drawn where the world has them" {
  set_time_limit(10m)
  tab = open_and_draw()

  // The page has been open for about a third of a second.
  var world = World(), wasp = List<TestColor>()
  for step in 0..25 {
    if step >= 12 and step % 2 == 0 { wasp.push(color_of(tab, world.wasp.at.x, world.wasp.at.y)) }
    world.step()
  }

  expect wasp.any(is_black)

  beetle = insects.beetle_at(world.game.terrain, 0, 0.3)
  expect is_black(color_of(tab, beetle.x - 0.4, beetle.y))

  tuft = grass.tuft_at(world.game.terrain, 10).to_f64()
  leaves = colors_along(tab, (tuft.x - 1.5, tuft.y), (tuft.x + 1.5, tuft.y), 7)
  expect leaves.any(color => color.g > color.r - 25 and color.g > color.b + 25)
}

test "night comes, and turns the sand blue" {
  set_time_limit(20m)
  tab = open_page()
  point_at_cell(tab, 93, 27)
  draw_after(tab, 250s)
  sand = color_of(tab, 80.0, 85.0)
  expect sand.b > sand.r + 30 and 100 < brightness(sand) < 350
}

// Sand that has moved is paler, by about 35 in green. The light shifts a little meanwhile.
test "Take back puts the picture back, and only the slide that remains has left paler sand" {
  set_time_limit(10m)
  tab = open_page()
  roll_from(tab, 93, 27)

  // The slide's dust is still clearing, so the heap's color depends on just when it's read.
  draw_after(tab, 300ms)
  (heap, untouched) = (color_around(tab, 75.0, 104.0), color_around(tab, 175.0, 104.0))
  expect heap.g > untouched.g + 30

  press_cell(tab, 178, 20)
  draw_after(tab, 6s)
  expect color_around(tab, 175.0, 104.0).g > untouched.g + 30
  tab.press("z")
  draw_after(tab, 1s)
  expect (color_around(tab, 75.0, 104.0).g - heap.g).abs() < 15
  expect (color_around(tab, 175.0, 104.0).g - untouched.g).abs() < 15
}

test "the game and its picture outlast the loss of the GPU" {
  set_time_limit(10m)
  tab = open_page()
  press_cell(tab, 93, 27)
  wait(14s)
  tab.lose_gpu(missing_for: 3s)
  draw_after(tab, 5s)
  expect score(tab) == ["1. First Slip", "2 of 4 bare", "1 roll · par 2"]
  expect is_turquoise(color_of(tab, 68.0, 57.5))
}

test "without a GPU, the page says what it needs" {
  tab = open_tab("/")
  expect tab.is_visible("This page needs WebGPU.")
}
