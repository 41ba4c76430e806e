// One plant in its rig, with its water and its waiting steps, and the care that a person gives it.
// What time does to it is in the parts.
import json { Json }
import ./plan { Cue, Draft, Pours, Step, Steps, pours_in }
import ./plant {
  Conditions, Plant, full, green_moisture, grew_from, haste, paid_for_haste, ripe_bud,
  strain_per_scar, time_green, waking_cost,
}
import ./rig { Rig, Water, drops_per_ml }
import ./species { Species }
import ./weather { Air, Ticks, ticks_per_day }

part pot_water, pot_steps, pot_deadline, pot_time, pot_proofs

pub const pour_ml = 50

// `untended` counts the ticks since a person last changed the pot, as pot_deadline.stet explains.
pub type Pot {
  pub readonly plant: Plant,
  pub readonly rig: Rig,
  pub readonly water: Water,
  pub readonly steps: Steps = [],
  untended: Untended = 0,
}
  claim @water <= @rig.saucer.capacity()
  // A wet wick wakes a plant at once. So no plant can wake, and spend sugar, while nobody's there.
  claim if @plant.is_dormant() { @water == 0 or @rig.wicks == 0 }
  // Nor does any step wait on a dormant plant, so none can wake it.
  claim if @plant.is_dormant() { @steps.is_empty() }
  claim if @plant.is_dormant() { @untended == 0 }
  // A tick scars only one tip, so a very harsh one leaves strain over. Nothing else builds it up.
  claim if @plant.spell is some(spell) {
    spell.strain < strain_per_scar + most_loss * @plant.scars_from(@plant.cycles.size + 1)
  }

pub Pot is Json { omits_defaults = true }

pub fn Pot.new(species: Species) -> Pot { Pot { plant: Plant(species), rig: Rig {}, water: 0 } }

// The things that a person can do to a pot.
pub type Care = pour | tip_out | saucer(rig.Saucer) | wicks(rig.Wicks) | cover(rig.Cover)

pub fn Pot.tend(edit self, care: Care) {
  claim @plant.whorls == old @plant.whorls and @plant.scars == old @plant.scars
  claim @plant.cycles == old @plant.cycles and @steps == old @steps
  claim if old @plant.is_dormant() and @water > 0 and @rig.wicks > 0 {
    @plant.sugar == max(0, old @plant.sugar - waking_cost(@plant.whorls.size))
  } else {
    identical(@plant, old @plant)
  }

  // Care that changes the rig or the water restarts the 30 days.
  claim if @rig != old @rig or @water != old @water { @ticks_left() == longest_goodbye }

  before = (@rig, @water)
  @receive(care)
  if (@rig, @water) != before { @restart_days() }
}

// What care does, whether it's from a person or a step.
fn Pot.receive(edit self, care: Care) {
  var water: Int = @water
  match care {
    :pour => water += pour_ml * drops_per_ml
    :tip_out => water = 0
    :saucer(saucer) => @rig.saucer = saucer
    :wicks(wicks) => @rig.wicks = wicks
    :cover(cover) => @rig.cover = cover
  }

  // Whatever doesn't fit is spilled.
  @water = min(water, @rig.saucer.capacity())
  if @water > 0 and @rig.wicks > 0 { @plant.wake() }
}

// The rig comes first, so the pours go into the new saucer. Returns the water that's spilled.
fn Pot.arrange(edit self, next: Rig, pours: Pours) -> Int {
  offered = @water + pours * pour_ml * drops_per_ml
  @receive(:saucer(next.saucer))
  @receive(:wicks(next.wicks))
  @receive(:cover(next.cover))
  for _ in 0..pours { @receive(:pour) }
  offered - @water
}

// Replaces the waiting steps. A dormant plant keeps none.
pub fn Pot.set_steps(edit self, steps: Steps) {
  @steps = if @plant.is_dormant() { [] } else { steps }
  @restart_days()
}

// Does a draft's start, and sets its steps. Returns the water that the start spills.
pub fn Pot.begin(edit self, draft: Draft) -> Int {
  claim @ticks_left() == longest_goodbye

  spilled = @arrange(draft.rig, draft.pours)
  @set_steps(draft.steps)
  spilled
}

pub fn Pot.is_full(self) -> Bool { @water == @rig.saucer.capacity() }
