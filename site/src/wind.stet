// The wind, which bends the grass and lifts dust off the crest.
import shading { noise, vec2 }

// In cells a second.
pub const velocity = vec2(13, 6.5)

// How hard it's gusting at a column, from 0.0 to 1.0. Gusts travel across the dune.
pub fn gust(x: F32, time: F32) -> F32 { noise(vec2(x / 30 - time * 0.3, time * 0.12)) }
