const minute = 60_000

test "real time passes in whole ticks, and the minutes left over aren't lost" {
  var sill = Sill()
  for minutes in [1000, 1010, 1020, 1030] { sill.catch_up(minutes * minute) }
  expect sill.now == first_morning + 2
  expect not sill.is_behind(1044 * minute) and sill.is_behind(1045 * minute)
}

test "a clock that's set back neither rewinds the sill nor stops it" {
  var sill = Sill()
  for minutes in [1000, 100, 115] { sill.catch_up(minutes * minute) }
  expect sill.now == first_morning + 1
}

test "after a century, a watered plant has had one cycle and the others are untouched" {
  var sill = Sill()
  sill.catch_up(0)
  sill.tend(:iwahiba, :pour)
  sill.catch_up(100 * 365 * 24 * 60 * minute)
  expect sill.pots.map(pot => pot.plant.cycles.size) == [0, 1, 0]
  expect sill.pot(:jericho) == Pot(:jericho)
}
