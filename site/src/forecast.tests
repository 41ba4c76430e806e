import ./pot { Care, longest_goodbye }
import ./species { Species }

test "a forecast is just what leaving does" (species: Species, steps: List<(Care, u8)>) {
  var pot = Pot(species), now = 0
  for (care, ticks) in steps {
    for step in [Care.pour, Care.pour, care] { pot.tend(step) }
    pot.pass(now, ticks)
    now += ticks
  }

  (told, before) = (of(pot, now), copy pot.plant)
  pot.pass(now, longest_goodbye)
  expect told.scars == pot.plant.scars.size - before.scars.size
  expect told.scars == 0 or not told.strained.is_empty()
  if before.spell is some(spell) {
    cycle = pot.plant.cycles[before.cycles.size]
    expect told.green_ticks() == cycle.green_ticks - spell.green_ticks
    expect told.whorl == (if cycle.bud >= 5000 { some(cycle.bud) } else { none })
  } else {
    expect told.ticks() == 0 and told.whorl is none
  }
}

test "days are cut at midnight" {
  expect days(2 * 96 + 90, 110) == [
    Day { number: 2, weather: :sunny, stretch: Stretch { from: 0, to: 6 } },
    Day { number: 3, weather: :windy, stretch: Stretch { from: 6, to: 102 } },
    Day { number: 4, weather: :cloudy, stretch: Stretch { from: 102, to: 110 } },
  ]
}
