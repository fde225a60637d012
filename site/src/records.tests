test "only a better score replaces a record" {
  var records = Records {}
  for rolls in [5, 3, 4] { records.note(:gullies, rolls) }
  expect records.best(:gullies) == 3 and records.best(:first_slip) is none
}

test "play picks up at the first dune that hasn't been cleared, or else at the start" {
  var records = Records {}
  records.note(:first_slip, 2)
  records.note(:one_blow, 2)
  expect records.first_uncleared() == :gullies

  for dune in Dune.all { records.note(dune, 9) }
  expect records.first_uncleared() == :first_slip
}
