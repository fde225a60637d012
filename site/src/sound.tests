test "still sand is silent, and the biggest slide is no louder than full" {
  expect loudness(0) == 0.0 and loudness(150_000) == 0.5 and loudness(5_000_000) == 1.0
}

test "each stone's chime is higher than the last" {
  for bare in 1..8 { expect note_for(bare + 1) > note_for(bare) }
}
