// As the eye weighs it.
fn brightness(seconds: F64) -> F32 {
  light = Sky(seconds).light(vec3(0, 0.53, 0.85), 1)
  3 * (0.21 * light.r + 0.72 * light.g + 0.07 * light.b)
}

test "night is darker than day, but the face can always be seen" {
  expect Sky(86.0).night == 0 and Sky(266.0).night == 1
  expect brightness(266.0) < brightness(86.0) / 2
  for second in 0..360 { expect brightness(F64(second)) > 0.5 }
}

test "the light never jumps, even between the sun and the moon" {
  for tenth in 0..3700 {
    seconds = F64(tenth) / 10.0
    expect (brightness(seconds + 0.1) - brightness(seconds)).abs() < 0.03
  }
}

test "shadows fall away from the sun" {
  expect Sky(0.0).sun.x > 0 and Sky(0.0).shadow_offset(1).x < 0
  expect Sky(170.0).sun.x < 0 and Sky(170.0).shadow_offset(1).x > 0
}
