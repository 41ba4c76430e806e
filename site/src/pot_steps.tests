import ./forecast
import ./helpers/samples { gentle_rig, open_rig }
import ./helpers/sitter { Sitter, watered }

// A generated hour would seldom fall within the cycle, so this brings it into the first six days.
fn soon(step: Step) -> Step {
  if step.cue is :at(hour) { Step { ..step, cue: :at(hour % (6 * 96)) } } else { step }
}

test "a plan does what hands would, just as forecast" (species: Species, start: Rig, steps: Steps) {
  set_time_limit(120s)
  var pot = watered(species, start, each(1, 6))
  var sitter = Sitter { pot, list: steps.map(soon) }
  pot.set_steps(steps.map(soon))
  told = forecast.of(pot, 36)
  var left = copy pot, now = 36
  while not pot.plant.is_dormant() {
    pot.pass(now, 1)
    sitter.sit_through(now)
    expect (pot.plant, pot.rig, pot.water) == (sitter.pot.plant, sitter.pot.rig, sitter.pot.water)
    expect pot.steps == sitter.list
    now += 1
    expect told.moistures[now - 36] == pot.plant.moisture()
  }

  expect told.deeds == sitter.diary and told.ticks() == now - 36
  expect (told.whorl, told.scars) == (pot.plant.whorls.get(2)?.size, pot.plant.scars.size)
  left.pass(36, longest_goodbye)
  expect (left.plant, left.rig) == (pot.plant, pot.rig) and left.steps.is_empty()
}

test "a step whose time is long past still waits for the one before it" {
  var pot = watered(:jericho, open_rig, 6)
  pot.set_steps([Step { cue: :empty, rig: gentle_rig }, Step { cue: :at(0), rig: Rig {} }])
  pot.pass(36, 258)
  expect pot.rig == open_rig and pot.steps.size == 2
  pot.pass(36 + 258, 1)
  expect pot.rig == Rig {} and pot.steps.is_empty()
}

test "a small saucer spills, even if the next step takes it away at once" {
  var pot = watered(:jericho, open_rig, 6)
  pot.set_steps([Step { cue: :at(36), rig: gentle_rig }, Step { cue: :at(36), rig: open_rig }])
  expect pot.tick(36).map(deed => deed.spilled) == [150 * drops_per_ml - 405, 0]
  expect pot.rig == open_rig and pot.water == 150 * drops_per_ml
}

test "a step can spill more than any saucer holds" {
  var pot = watered(:jericho, open_rig, 6)
  pot.set_steps([Step { cue: :at(36), rig: gentle_rig, pours: 6 }])
  expect pot.tick(36) == [Deed { at: 37, pours: 6, spilled: 450 * drops_per_ml - 405 }]
  expect pot.water == 150 * drops_per_ml
}

test "after a refill, a step that waits for an empty saucer waits until it's empty again" {
  var pot = watered(:jericho, open_rig, 2)
  pot.set_steps([Step { cue: :empty, rig: open_rig, pours: 4 }, Step { cue: :empty, rig: Rig {} }])
  pot.pass(36, 57)
  expect (pot.water, pot.rig, pot.steps.size) == (200 * drops_per_ml, open_rig, 1)
  pot.pass(36 + 57, 202)
  expect (pot.water, pot.rig, pot.steps.size) == (0, Rig {}, 0)
}
