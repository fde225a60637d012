// The last pass, which turns the light of the scene into the colors of the screen.
import shading { Rgb, Vec2, exp, noise, rgb, smoothstep, vec2, vec3 }
import ./ground
import ./sky { Sky }

// Darkens the corners, and lets bright colors fade gently to white. `age` is the game's.
pub fn develop(scene: Rgb, uv: Vec2, age: F32, sky: Sky) -> Rgb {
  vignette = 1.08 - (uv - 0.5).length_squared() * 0.7
  light = night_vision(sandstorm(scene, uv, age, sky), sky) * vignette
  light.map(amount => (1 - exp(-max(amount, 0) * 1.7)).pow(1.25))
}

// By moonlight the eye sees everything in blue, apart from what's bright enough to keep its color.
fn night_vision(light: Rgb, sky: Sky) -> Rgb {
  blue = rgb(0.42, 0.62, 1.7) * (light.r * 0.3 + light.g * 0.6 + light.b * 0.1)
  light.mix(blue, sky.night * 0.94 * smoothstep(1.3, 0.55, max(light.r, max(light.g, light.b))))
}

// A new dune appears out of a cloud of dust, which blows away in its first second.
fn sandstorm(light: Rgb, uv: Vec2, age: F32, sky: Sky) -> Rgb {
  if age >= 1 { return light }

  billows = noise(uv * vec2(3, 9) - vec2(age * 6, age * 3))
  dust = ground.rolling_sand * sky.light(vec3(0, 0, 1), 0.3 + billows * 0.3)
  light.mix(dust, smoothstep(0, 0.6, uv.x * 0.7 + billows * 0.4 + 0.6 - age * 1.7))
}
