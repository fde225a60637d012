const first = Landing { x: 100.0, y: 100.0, ms: 1000.0 }

fn click(edit presses: Presses, landing: Landing) -> Bool {
  presses.land_on_slope(1, landing)
  presses.lift(1)
}

test "a click that follows one on a control is a press, unless it's both near and soon" {
  (landing, is_press) = each(
    (Landing { x: 77.0, y: 123.0, ms: 1499.0 }, false),
    (Landing { ..first, ms: 1500.0 }, true),
    (Landing { ..first, x: 76.0 }, true),
    (Landing { ..first, y: 124.0 }, true),
  )

  var presses = Presses()
  presses.land_on_control(first)
  expect click(edit presses, landing) == is_press
}

test "someone who keeps on tapping isn't ignored" {
  var presses = Presses()
  for k in 0..6 {
    expect click(edit presses, Landing { ..first, ms: F64(k) * 200.0 }) == (k % 2 == 0)
  }
}

test "no finger of several is a press, and the next one on its own is" {
  var presses = Presses()
  for finger in 1..=3 {
    presses.land_on_slope(finger, Landing { ..first, x: F64(finger) * 50.0 })
  }

  for finger in each([1, 2, 3], [3, 2, 1]) { expect not presses.lift(finger) }
  expect click(edit presses, Landing { ..first, ms: 2000.0 })
}

test "a mouse whose lift was never heard can still press" {
  var presses = Presses()
  presses.land_on_slope(1, first)
  expect click(edit presses, Landing { ..first, ms: 2000.0 })
}
