import ./dunes { Dune }

test "the wasp stays over the dune, and dives at the spider when it shows itself" {
  var wasp = Wasp {}
  for step in 0..6000 {
    wasp.step(none, F32(step) / 60, 1.0 / 60.0)
    expect 0 < wasp.at.x < 256 and 0 < wasp.at.y < 144 and wasp.at.z > 8
  }

  for _ in 0..240 { wasp.step(vec2(30, 100), 0, 1.0 / 60.0) }
  expect (wasp.at.xy() - vec2(30, 100)).length() < 12 and wasp.at.z < 4
}

test "beetles keep to the pan" {
  terrain = Dune.bare_ribs.new_game().terrain
  for second in 0..400 {
    at = beetle_at(terrain, second % beetle_count, F32(second))
    expect terrain.foot(at.x) < at.y < 140
  }
}
