test "a stall ends once the failures have fallen by over a twentieth, however slowly" {
  var stall = Stall(100)
  for failures in [120, 98, 95] { stall.add_round(failures, effort: 7) }
  expect stall.rounds == 3 and stall.effort == 21

  stall.add_round(94, effort: 7)
  expect stall == Stall(94)
}
