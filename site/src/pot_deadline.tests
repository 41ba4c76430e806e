import ./forecast
import ./helpers/samples { before_pours, open_rig, shut_rig }
import ./helpers/sitter { by_hand, watered }
import ./sill { Sill, from_copy, from_save }

const refill = Step { cue: :empty, rig: shut_rig, pours: 6 }

fn without_last_pour(take steps: List<Step>) -> List<Step> {
  last = steps.find_last_where(step => step.pours > 0) else panic("there are no pours")
  steps[last].pours -= 1
  steps
}

test "a plan that would overrun 30 days holds back its last pours, and no more than it must" {
  set_time_limit(120s)
  var sizes = Set<Int>()
  for from in 36..23 * 96 by 96 {
    // These hours catch the plant just before it would go dormant, so it lasts longest of all.
    late = [780, 1680, 2440].map(ticks => Step { ..refill, cue: :at(from + ticks) })
    for steps in [List.filled(3, refill), late] {
      var pot = watered(:iwahiba, shut_rig, 6), list = copy steps
      while by_hand(pot, list, from).1 > 30 * 96 { list = without_last_pour(list) }
      (sitter, ticks) = by_hand(pot, list, from)
      pot.set_steps(steps)
      told = forecast.of(pot, from)
      expect told.deeds == sitter.diary and told.ticks() == ticks
      pot.pass(from, 30 * 96)
      expect pot.plant == sitter.pot.plant
      sizes.add(18 - pours_in(list))
    }
  }

  // Some of those plans fit, and the others overrun by different amounts.
  expect sizes.has(0) and sizes.size > 2
}

test "care by hand starts the 30 days afresh, and can't stretch a plan beyond them" {
  var pot = watered(:iwahiba, open_rig, 2)
  pot.set_steps(List.filled(3, refill))
  expect forecast.of(pot, 36).deeds.map(deed => deed.pours) == [6, 6, 6]
  for care in [Care.cover(:shut), :wicks(1), :pour, :pour, :pour, :pour] { pot.tend(care) }
  expect forecast.of(pot, 36).deeds.map(deed => deed.pours) == [6, 6, 4]
  pot.pass(36, 2 * 96)
  expect forecast.of(pot, 36 + 2 * 96).deeds.map(deed => deed.pours) == [6, 6, 4]
  for care in [Care.cover(:ajar), :cover(:shut)] { pot.tend(care) }
  expect forecast.of(pot, 36 + 2 * 96).deeds.map(deed => deed.pours) == [6, 6, 6]
}

test "with few of its days left, a plan holds back the pours of earlier steps too" {
  var sill = Sill()
  sill.begin(Draft { species: :iwahiba, rig: shut_rig, pours: 6, steps: List.filled(3, refill) })

  // By hand, five pours at the first step leave it dormant after just 1,474 ticks.
  (ticks_left, pours) = each((1474, [5, 0, 0]), (1473, [4, 0, 0]), (0, [0, 0, 0]))
  text = json.encode(sill).replace(`"steps"`, "\"untended\":{30 * 96 - ticks_left},\"steps\"")
  found = from_copy(text) else panic("it can't be read")
  expect forecast.of(found.pot(:iwahiba), 36).deeds.map(deed => deed.pours) == pours
}

test "saving and reading a sill doesn't start its 30 days afresh" {
  var sill = Sill()
  sill.begin(Draft { species: :iwahiba, rig: shut_rig, pours: 6, steps: List.filled(3, refill) })
  var unsaved = copy sill
  unsaved.pass(30 * 96)
  for _ in 0..30 {
    sill.pass(96)
    sill = from_copy(json.encode(sill)) else panic("it can't be read")
  }

  expect sill.pot(:iwahiba).plant.is_dormant() and sill == unsaved
}

test "a save with a plan that has no pours doesn't count the days" {
  var sill = from_save(before_pours.utf8_lossy()) else panic("it can't be read")
  sill.pass(96)
  expect not json.encode(sill).contains("untended")
  sill.begin(Draft { species: :iwahiba, rig: shut_rig, pours: 6, steps: [refill] })
  sill.pass(96)
  expect json.encode(sill).contains(`"untended":96`)
}
