const first = Landing { x: 100.0, y: 100.0, ms: 1000.0 }

const panels: List<Rect> = [
  Rect { x: 600.0, y: 10.0, width: 160.0, height: 40.0 },
  Rect { x: 200.0, y: 370.0, width: 350.0, height: 50.0 },
]

fn click(edit presses: Presses, landing: Landing) -> Bool {
  presses.land_on_slope(1, landing, panels)
  presses.lift(1)
}

test "a click that follows one on a control is a press, unless it's both near and soon" {
  (landing, is_press) = each(
    (Landing { x: 77.0, y: 123.0, ms: 1499.0 }, false),
    (Landing { ..first, ms: 1500.0 }, true),
    (Landing { ..first, x: 76.0 }, true),
    (Landing { ..first, y: 124.0 }, true),
  )

  var presses = Presses()
  presses.land_on_control(first)
  expect click(edit presses, landing) == is_press
}

test "someone who keeps on tapping isn't ignored" {
  var presses = Presses()
  for k in 0..6 {
    expect click(edit presses, Landing { ..first, ms: F64(k) * 200.0 }) == (k % 2 == 0)
  }
}

test "no finger of several is a press, and the next one on its own is" {
  var presses = Presses()
  for finger in 1..=3 {
    presses.land_on_slope(finger, Landing { ..first, x: F64(finger) * 50.0 }, panels)
  }

  for finger in each([1, 2, 3], [3, 2, 1]) { expect not presses.lift(finger) }
  expect click(edit presses, Landing { ..first, ms: 2000.0 })
}

test "a mouse whose lift was never heard can still press" {
  var presses = Presses()
  presses.land_on_slope(1, first, panels)
  expect click(edit presses, Landing { ..first, ms: 2000.0 })
}

test "a click is a press only if it's more than 8 pixels from every panel with buttons" {
  (x, y, is_press) = each(
    (700.0, 30.0, false),
    (592.0, 30.0, false),
    (591.9, 30.0, true),
    (768.0, 30.0, false),
    (768.1, 30.0, true),
    (300.0, 362.0, false),
    (300.0, 361.9, true),
    (300.0, 428.0, false),
    (300.0, 428.1, true),
    (595.0, 56.0, false),
    (594.0, 56.0, true),
  )

  var presses = Presses()
  expect click(edit presses, Landing { ..first, x, y }) == is_press
}

test "hurried stabs at a button make no press, even if the last one strays further" {
  var presses = Presses()
  misses = each(1, 2, 3)
  for k in 0..=misses {
    y = if k < misses { 55.0 } else { 65.0 }
    expect not click(edit presses, Landing { x: 700.0, y, ms: F64(k) * 200.0 })
  }
}

test "a pinch is no press when one of its fingers is beside a button" {
  beside = Landing { ..first, x: 700.0, y: 55.0 }
  var presses = Presses()
  for finger, landing in each([first, beside], [beside, first]) {
    presses.land_on_slope(finger, landing, panels)
  }

  expect not presses.lift(0) and not presses.lift(1)
}
