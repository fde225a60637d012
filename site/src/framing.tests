fn is_near(a: Vec2, b: Vec2) -> Bool { (a - b).length() < 0.01 }

test "a window of the dune's own shape shows just the dune" {
  expect is_near(Framing(16.0 / 9.0).place(vec2(0, 0)), vec2(0, 0))
  expect is_near(Framing(16.0 / 9.0).place(vec2(1, 1)), vec2(256, 144))
}

test "in a tall window, downhill is to the right" {
  expect is_near(Framing(9.0 / 16.0).place(vec2(1, 0.25)), vec2(64, 144))
}

test "any window shows the middle of the dune, unstretched" (width: u16, height: u16) {
  aspect = (F32(width) + 1) / (F32(height) + 1)
  framing = Framing(aspect)
  (first, last) = (framing.place(vec2(0, 0)), framing.place(vec2(1, 1)))
  expect first.x < 31 and first.y < 10 and last.x > 225 and last.y > 134

  expect is_near(framing.point(framing.place(vec2(0.25, 0.75))), vec2(0.25, 0.75))

  shown = framing.turn(framing.camera.size)
  expect (shown.x / shown.y / aspect - 1).abs() < 0.001
}
