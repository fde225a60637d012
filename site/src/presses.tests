fn landing_at(x: F64, y: F64, ms: F64 = 1000.0) -> Landing { Landing { at: Pixel { x, y }, ms } }

const first = landing_at(100.0, 100.0)

const panels: List<Rect> = [
  Rect { x: 600.0, y: 10.0, width: 160.0, height: 40.0 },
  Rect { x: 200.0, y: 370.0, width: 350.0, height: 50.0 },
]

// Puts a pointer on the slope, or else on a control. As on the page, a pinch is heard twice.
fn land(edit presses: Presses, pointer: Int, landing: Landing, is_on_slope: Bool = true) {
  if landing.is_pinch { presses.note_pinch() }
  if is_on_slope {
    presses.land_on_slope(pointer, landing, panels)
  } else {
    presses.land_on_control(landing)
  }
}

fn click(edit presses: Presses, landing: Landing) -> Bool {
  land(edit presses, 1, landing)
  presses.lift(1)
}

test "a click that follows one on a control is a press, unless it's both near and soon" {
  (landing, is_press) = each(
    (landing_at(77.0, 123.0, ms: 1499.0), false),
    (Landing { ..first, ms: 1500.0 }, true),
    (landing_at(76.0, 100.0), true),
    (landing_at(100.0, 124.0), true),
  )

  var presses = Presses()
  land(edit presses, 1, first, is_on_slope: false)
  expect click(edit presses, landing) == is_press
}

test "someone who keeps on tapping isn't ignored" {
  var presses = Presses()
  for k in 0..6 {
    expect click(edit presses, Landing { ..first, ms: F64(k) * 200.0 }) == (k % 2 == 0)
  }
}

// A mouse, a pen and a finger aren't a pinch, as three fingers are.
test "no pointer of several is a press, and the next one on its own is" {
  are_fingers = each(true, false)
  var presses = Presses()
  for pointer in 1..=3 {
    landing = landing_at(F64(pointer) * 50.0, 100.0)
    land(edit presses, pointer, Landing { ..landing, is_pinch: are_fingers and pointer > 1 })
  }

  for pointer in each([1, 2, 3], [3, 2, 1]) { expect not presses.lift(pointer) }
  expect click(edit presses, Landing { ..first, ms: 2000.0 })
}

test "a mouse whose lift was never heard can still press" {
  var presses = Presses()
  land(edit presses, 1, first)
  expect click(edit presses, Landing { ..first, ms: 2000.0 })
}

test "a click is a press only if it's more than 8 pixels from every panel with buttons" {
  (x, y, is_press) = each(
    (700.0, 30.0, false),
    (592.0, 30.0, false),
    (591.9, 30.0, true),
    (768.0, 30.0, false),
    (768.1, 30.0, true),
    (300.0, 362.0, false),
    (300.0, 361.9, true),
    (300.0, 428.0, false),
    (300.0, 428.1, true),
    (595.0, 56.0, false),
    (594.0, 56.0, true),
  )

  var presses = Presses()
  expect click(edit presses, landing_at(x, y)) == is_press
}

test "hurried stabs at a button make no press, even if the last one strays further" {
  var presses = Presses()
  misses = each(1, 2, 3)
  for k in 0..=misses {
    y = if k < misses { 55.0 } else { 65.0 }
    expect not click(edit presses, landing_at(700.0, y, ms: F64(k) * 200.0))
  }
}

test "two pointers make no press when one of them is beside a button" {
  beside = landing_at(700.0, 55.0)
  (earlier, later) = each((first, beside), (beside, first))
  var presses = Presses()
  land(edit presses, 0, earlier)
  land(edit presses, 1, Landing { ..later, is_pinch: each(true, false) })
  expect not presses.lift(0) and not presses.lift(1)
}

test "a pinch is no press with either finger on a control, and a quick tap after it is" {
  is_first_on_slope = each(true, false)
  var presses = Presses()
  land(edit presses, 1, first, is_on_slope: is_first_on_slope)
  land(edit presses, 2, Landing { ..first, is_pinch: true }, is_on_slope: not is_first_on_slope)
  expect not presses.lift(1) and not presses.lift(2)
  expect click(edit presses, first)
}
