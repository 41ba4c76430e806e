// The waiting steps: when one is due, and what doing it does.
part of pot

// The date when a step was done, the pours that it made and the water that it spilled.
pub data Deed { at: Ticks, pours: Pours, spilled: Int }

// Does the steps that are due. Their pours come out of `allowed`, for as long as it lasts.
fn Pot.do_steps(edit self, now: Ticks, edit allowed: Int) -> List<Deed> {
  require 0 <= allowed <= pours_in(@steps)
  claim identical(@plant, old @plant) and @untended == old @untended
  claim result.size <= old @steps.size and @steps == old @steps[result.size..]
  claim @rig == rig_after(old self, result.size) and water_before(self, result) == old @water
  claim did_what_was_due(self, old @steps, result, now)
  claim 0 <= allowed <= pours_in(@steps) and allowed == old allowed - pours_made(result)
  claim if old allowed == pours_in(old @steps) {
    poured_in_full(old @steps, result) and allowed == pours_in(@steps)
  }

  claim if not old @has_step_due(now) { identical(self, old self) and allowed == old allowed }

  var deeds = List<Deed>()
  while @has_step_due(now) {
    step = @steps.remove(0)
    pours: Pours = min(step.pours, allowed)
    allowed -= pours
    spilled = @arrange(step.rig, pours)
    deeds.push(Deed { at: now, pours, spilled })
  }

  deeds
}

fn Pot.has_step_due(self, now: Ticks) -> Bool {
  not @steps.is_empty() and @has_come(@steps[0].cue, now)
}

fn Pot.has_come(self, cue: Cue, now: Ticks) -> Bool {
  match cue {
    :ripe => @plant.bud() >= ripe_bud
    :empty => @water == 0
    :faded => (@plant.spell?.green_ticks else 0) > 0 and @plant.moisture() < green_moisture
    :at(hour) => now >= hour
  }
}

// The rest says what the claims mean. It has its own numbers, so that a slip above can't change it.

// Steps leave only from the front, and the rig is the one of the last to leave. A plant that has
// gone dormant has dropped the rest, so all that shows is that its rig was one of those planned.
pub spec fn kept_to_plan(later: Pot, earlier: Pot) -> Bool {
  if later.plant.is_dormant() {
    return later.rig == earlier.rig or any step in earlier.steps { later.rig == step.rig }
  }

  done = earlier.steps.size - later.steps.size
  done >= 0 and later.steps == earlier.steps[done..] and later.rig == rig_after(earlier, done)
}

// The rig that the first few of a pot's steps would leave.
spec fn rig_after(pot: Pot, done: Int) -> Rig {
  if 0 < done <= pot.steps.size { pot.steps[done - 1].rig } else { pot.rig }
}

// A tick ends with just the steps that are then due, unless the plant has gone dormant.
spec fn ended_with_due_steps(later: Pot, earlier: Pot, deeds: [Deed], end: Int) -> Bool {
  if later.plant.is_dormant() { return later.rig == earlier.rig and deeds.is_empty() }
  deeds.size == earlier.steps.size - later.steps.size
    and did_what_was_due(later, earlier.steps, deeds, end)
}

// Each step that has gone was due, with the water that those before it had left. It poured no more
// than was chosen, and spilled just what its own saucer had no room for. The next one isn't due.
spec fn did_what_was_due(pot: Pot, waiting: [Step], deeds: [Deed], now: Int) -> Bool {
  deeds.size <= waiting.size
    and every i, deed in deeds {
      did_step(waiting[i], deed, pot.plant, water_before(pot, deeds[i..]), now)
    }
    and (deeds.size == waiting.size
      or not is_due(waiting[deeds.size].cue, pot.plant, pot.water, now))
}

spec fn did_step(step: Step, deed: Deed, plant: Plant, water: Int, now: Int) -> Bool {
  is_due(step.cue, plant, water, now)
    and deed.at == now
    and deed.pours <= step.pours
    and deed.spilled == max(0, water + (deed.pours * 50 - step.rig.saucer.ml) * drops_per_ml)
}

spec fn is_due(cue: Cue, plant: Plant, water: Int, now: Int) -> Bool {
  spell = plant.spell else return false
  match cue {
    :ripe => spell.bud >= full / 2
    :empty => water == 0
    :faded => spell.green_ticks > 0 and spell.moisture < full * 60 / 100
    :at(hour) => hour <= now
  }
}

// The water that a pot had before the deeds that have just been done to it.
spec fn water_before(pot: Pot, deeds: [Deed]) -> Int {
  pot.water - deeds.sum(deed => deed.pours * 50 * drops_per_ml - deed.spilled)
}

spec fn pours_made(deeds: [Deed]) -> Int { deeds.sum(deed => deed.pours) }

spec fn poured_in_full(waiting: [Step], deeds: [Deed]) -> Bool {
  every i, deed in deeds { i < waiting.size and deed.pours == waiting[i].pours }
}
