test "time does the same, whether it passes in one piece or two" (steps: List<Care>, a: u8, b: u8) {
  var whole = tended(steps), split = tended(steps)
  whole.pass(0, Int(a) + b)
  split.pass(0, a)
  split.pass(a, b)
  expect whole == split
}

fn left_ajar(pot: Pot, now: Ticks) -> Pot {
  var left = copy pot
  left.tend(:cover(:ajar))
  left.pass(now, longest_goodbye)
  left
}

// No cover saves an old plant that curls at a sunny noon, so a keeper has to choose when to leave.
test "with good timing, every species can keep growing without a scar" {
  var pot = Pot(each(Species.jericho, Species.iwahiba, Species.sanjeevani)), now = 0
  pot.tend(:saucer(:clay))
  for _ in 0..14 {
    deadline = now + 14 * ticks_per_day
    pot.tend(:cover(:off))
    while pot.plant.bud() < full or not left_ajar(pot, now).plant.scars.is_empty() {
      pot.tend(:pour)
      pot.pass(now, 16)
      now += 16
      expect now < deadline
    }

    pot = left_ajar(pot, now)
    now += longest_goodbye
  }

  expect (pot.plant.whorls.size, pot.plant.scars.size) == (16, 0)
}
