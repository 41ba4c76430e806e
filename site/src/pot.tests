fn tended(steps: [Care]) -> Pot {
  var pot = Pot(:jericho)
  pot.tend(:cover(:off))
  for care in steps { pot.tend(care) }
  pot
}

test "water wakes a plant only through a wick" {
  expect tended([:wicks(0), :pour]).plant.is_dormant()
  expect tended([:wicks(0), :pour, :wicks(1)]).plant.sugar == 7000
  expect tended([:pour, :tip_out, :pour]).plant.sugar == 7000
}

test "a smaller saucer spills what it can't hold" {
  pot = tended([:pour, :pour, :pour, :pour, :saucer(:clay), :saucer(:tin)])
  expect pot.water == 150 * drops_per_ml
}
