fn tended(steps: [Care]) -> Pot {
  var pot = Pot(:jericho)
  pot.tend(:cover(:off))
  for care in steps { pot.tend(care) }
  pot
}

test "water wakes a plant only through a wick" {
  expect tended([:wicks(0), :pour]).plant.is_dormant()
  expect tended([:wicks(0), :pour, :wicks(1)]).plant.sugar == 7000
  expect tended([:pour, :tip_out, :pour]).plant.sugar == 7000
}

test "a smaller saucer spills what it can't hold" {
  pot = tended([:pour, :pour, :pour, :pour, :saucer(:clay), :saucer(:tin)])
  expect pot.water == 150 * drops_per_ml
}

test "one tick moves water from the saucer to the plant" {
  var pot = tended([:saucer(:tin), :pour])
  pot.pass(0, 1)

  // Two wicks carry 380 drops. The night's draft would take 135, and a ball loses 30% of that.
  expect (pot.water, pot.plant.moisture()) == (10_000 - 380 - 25, 380 - 40)
}

test "the same water scars a plant in the open, and grows a whorl under glass" {
  full_pan: List<Care> = [:saucer(:tin), :pour, :pour, :pour, :pour, :pour, :pour]
  var open = tended(full_pan), covered = tended(full_pan + [:cover(:ajar)])
  open.pass(36, longest_goodbye)
  covered.pass(36, longest_goodbye)
  expect (open.plant.whorls.size, open.plant.scars.size) == (2, 13)
  expect (covered.plant.whorls.size, covered.plant.scars.size) == (3, 0)
}

fn left_ajar(pot: Pot, now: Ticks) -> Pot {
  var left = copy pot
  left.tend(:cover(:ajar))
  left.pass(now, longest_goodbye)
  left
}

// No cover saves an old plant that curls at a sunny noon, so a keeper has to choose when to leave.
test "with good timing, every species can keep growing without a scar" {
  var pot = Pot(each(Species.jericho, Species.iwahiba, Species.sanjeevani)), now = 0
  pot.tend(:saucer(:clay))
  for _ in 0..14 {
    deadline = now + 14 * ticks_per_day
    pot.tend(:cover(:off))
    while pot.plant.bud() < full or not left_ajar(pot, now).plant.scars.is_empty() {
      pot.tend(:pour)
      pot.pass(now, 16)
      now += 16
      expect now < deadline
    }

    pot = left_ajar(pot, now)
    now += longest_goodbye
  }

  expect (pot.plant.whorls.size, pot.plant.scars.size) == (16, 0)
}

test "time does the same, whether it passes in one piece or two" (steps: List<Care>, a: u8, b: u8) {
  var whole = tended(steps), split = tended(steps)
  whole.pass(0, Int(a) + b)
  split.pass(0, a)
  split.pass(a, b)
  expect whole == split
}
