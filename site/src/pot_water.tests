test "one tick moves water from the saucer to the plant" {
  var pot = tended([:saucer(:tin), :pour])
  pot.pass(0, 1)

  // Two wicks carry 380 drops. The night's draft would take 135, and a ball loses 30% of that.
  expect (pot.water, pot.plant.moisture()) == (10_000 - 380 - 25, 380 - 40)
}

test "the same water scars a plant in the open, and grows a whorl under glass" {
  full_pan: List<Care> = [:saucer(:tin), :pour, :pour, :pour, :pour, :pour, :pour]
  var open = tended(full_pan), covered = tended(full_pan + [:cover(:ajar)])
  open.pass(36, longest_goodbye)
  covered.pass(36, longest_goodbye)
  expect (open.plant.whorls.size, open.plant.scars.size) == (2, 13)
  expect (covered.plant.whorls.size, covered.plant.scars.size) == (3, 0)
}
