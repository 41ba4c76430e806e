// One plant in its rig, the water that moves through them, and the steps that are waiting.
import json { Json }
import ./plan { Cue, Draft, Pours, Step, Steps, pours_in }
import ./plant {
  Conditions, Plant, full, green_moisture, grew_from, haste, paid_for_haste, ripe_bud,
  strain_per_scar, time_green, waking_cost,
}
import ./rig { Rig, Water, drops_per_ml }
import ./species { Species }
import ./weather { Air, Ticks, ticks_per_day }

pub const pour_ml = 50

// Left alone, every plant is dormant after this long.
pub const longest_goodbye = 30 * ticks_per_day

// Nothing overflows before this date, which is some 250 billion years away.
const end_of_time = 1 << 53

// Even under shut glass, the plant and its saucer each lose this many drops in a tick. That's why
// every green spell ends.
const least_loss = 25

// No air can take more than this from any plant in a tick.
const most_loss = 625

type Untended = Int where 0 <= it <= longest_goodbye

// `untended` is how many ticks have passed since a person last touched a pot whose plan pours.
pub type Pot {
  pub readonly plant: Plant,
  pub readonly rig: Rig,
  pub readonly water: Water,
  pub readonly steps: Steps = [],
  untended: Untended = 0,
}
  claim @water <= @rig.saucer.capacity()
  // A wet wick wakes a plant at once. So no plant can wake, and spend sugar, while nobody's there.
  claim if @plant.is_dormant() { @water == 0 or @rig.wicks == 0 }
  // Nor does any step wait on a dormant plant, so none can wake it.
  claim if @plant.is_dormant() { @steps.is_empty() }
  claim if @plant.is_dormant() { @untended == 0 }
  // A tick scars only one tip, so a very harsh one leaves strain over. Nothing else builds it up.
  claim if @plant.spell is some(spell) {
    spell.strain < strain_per_scar + most_loss * @plant.scars_from(@plant.cycles.size + 1)
  }

pub Pot is Json { omits_defaults = true }

pub fn Pot.new(species: Species) -> Pot { Pot { plant: Plant(species), rig: Rig {}, water: 0 } }

// The things that a person can do to a pot.
pub type Care = pour | tip_out | saucer(rig.Saucer) | wicks(rig.Wicks) | cover(rig.Cover)

pub fn Pot.tend(edit self, care: Care) {
  claim @plant.whorls == old @plant.whorls and @plant.scars == old @plant.scars
  claim @plant.cycles == old @plant.cycles and @steps == old @steps
  claim if old @plant.is_dormant() and @water > 0 and @rig.wicks > 0 {
    @plant.sugar == max(0, old @plant.sugar - waking_cost(@plant.whorls.size))
  } else {
    identical(@plant, old @plant)
  }

  @receive(care)
  @untended = 0
}

// What care does, whether it's from a person or a step.
fn Pot.receive(edit self, care: Care) {
  var water: Int = @water
  match care {
    :pour => water += pour_ml * drops_per_ml
    :tip_out => water = 0
    :saucer(saucer) => @rig.saucer = saucer
    :wicks(wicks) => @rig.wicks = wicks
    :cover(cover) => @rig.cover = cover
  }

  // Whatever doesn't fit is spilled.
  @water = min(water, @rig.saucer.capacity())
  if @water > 0 and @rig.wicks > 0 { @plant.wake() }
}

// The rig comes first, so the pours go into the new saucer.
fn Pot.arrange(edit self, next: Rig, pours: Pours) {
  @receive(:saucer(next.saucer))
  @receive(:wicks(next.wicks))
  @receive(:cover(next.cover))
  for _ in 0..pours { @receive(:pour) }
}

// Replaces the waiting steps. A dormant plant keeps none.
pub fn Pot.set_steps(edit self, steps: Steps) {
  @steps = if @plant.is_dormant() { [] } else { steps }
  @untended = 0
}

pub fn Pot.begin(edit self, draft: Draft) {
  @arrange(draft.rig, draft.pours)
  @set_steps(draft.steps)
}

pub fn Pot.is_full(self) -> Bool { @water == @rig.saucer.capacity() }

// Whether more time would change nothing at all.
fn Pot.is_still(self) -> Bool { @plant.is_dormant() and @water == 0 }

spec fn all_water(pot: Pot) -> Int { pot.water + pot.plant.moisture() }

// The longest that a plant could stay awake on the water that it has. Every tick brings this down,
// so it doesn't matter in how many pieces the time passes.
pub spec fn most_ticks_awake(pot: Pot) -> Int {
  claim 0 <= result <= longest_goodbye and (result == 0) == pot.plant.is_dormant()

  if pot.plant.is_dormant() { 0 } else { all_water(pot).ceil_div(least_loss) + 1 }
}

fn Pot.conditions(self, air: Air) -> Conditions {
  claim result.supply == @rig.flow(@water) and least_loss <= result.loss <= most_loss

  // A ball shows the air less than a third as much of itself as an open rosette does.
  exposure = 30 + 70 * @plant.moisture() / full
  dryness = @rig.cover.dryness(air) * (100 - @rig.saucer.damp) / 100
  loss = dryness * @plant.thirst() * exposure / (100 * 100)
  Conditions {
    supply: @rig.flow(@water),
    loss: max(least_loss, loss),
    light: air.light * @rig.cover.fresh_air / 100,
  }
}

fn Pot.has_come(self, cue: Cue, now: Ticks) -> Bool {
  match cue {
    :ripe => @plant.bud() >= ripe_bud
    :empty => @water == 0
    :faded => (@plant.spell?.green_ticks else 0) > 0 and @plant.moisture() < green_moisture
    :at(hour) => now >= hour
  }
}

fn Pot.has_step_due(self, now: Ticks) -> Bool {
  not @steps.is_empty() and @has_come(@steps[0].cue, now)
}

// The date when a step was done, the pours that it made and the water that it spilled.
pub data Deed { at: Ticks, pours: Pours, spilled: Int }

// Does the steps that are due, leaving out the last `held_back` of the whole plan's pours.
fn Pot.do_steps(edit self, now: Ticks, held_back: Int) -> List<Deed> {
  claim identical(@plant, old @plant)
  claim result.size <= old @steps.size and @steps == old @steps[result.size..]
  claim @rig == rig_after(old self, result.size) and @water == water_after(old self, result.size)
  claim did_what_was_due(self, old @steps, now)
  claim every i, deed in result {
    deed.spilled == water_after(old self, i) - water_after(old self, i + 1)
  }

  var deeds = List<Deed>()
  while @has_step_due(now) {
    pours: Pours = (pours_in(@steps) - held_back).clamp(0, @steps[0].pours)
    poured_in = @water + pours * pour_ml * drops_per_ml
    step = @steps.remove(0)
    @arrange(step.rig, pours)
    deeds.push(Deed { at: now, pours, spilled: poured_in - @water })
  }

  deeds
}

// Refills can keep a plant awake for more than 30 days. Those days come first, so this finds the
// fewest pours that the plan has to go without, which for most plans is none.
fn Pot.pours_to_hold_back(self, now: Ticks) -> Int {
  for held_back in 0..pours_in(@steps) {
    if @would_end_in_time(now, held_back) { return held_back }
  }

  pours_in(@steps)
}

fn Pot.would_end_in_time(self, now: Ticks, held_back: Int) -> Bool {
  var future = copy self
  for date in now..now + longest_goodbye - @untended {
    _ = future.do_steps(date, held_back)
    future.live(date)
    if future.plant.is_dormant() { return true }
  }

  false
}

// The rig and the water that the first few of a pot's steps would leave, if they were done at once.
spec fn rig_after(pot: Pot, done: Int) -> Rig {
  if 0 < done <= pot.steps.size { pot.steps[done - 1].rig } else { pot.rig }
}

spec fn water_after(pot: Pot, done: Int) -> Int {
  if done <= 0 { return pot.water }
  min(water_after(pot, done - 1), rig_after(pot, done).saucer.ml * drops_per_ml)
}

// Each step that has gone was due, and the first that's left isn't. No step can change what's due,
// since none touches the plant or empties the saucer.
spec fn did_what_was_due(pot: Pot, waiting: [Step], now: Int) -> Bool {
  done = waiting.size - pot.steps.size
  every i, step in waiting { i > done or is_due(step.cue, pot, now) == (i < done) }
}

spec fn is_due(cue: Cue, pot: Pot, now: Int) -> Bool {
  spell = pot.plant.spell else return false
  match cue {
    :ripe => spell.bud >= full / 2
    :empty => pot.water == 0
    :faded => spell.green_ticks > 0 and spell.moisture < full * 60 / 100
    :at(hour) => hour <= now
  }
}

// Steps leave only from the front, and the rig is the one of the last to leave. A plant that has
// gone dormant has dropped the rest, so all that shows is that its rig was one of those planned.
pub spec fn kept_to_plan(later: Pot, earlier: Pot) -> Bool {
  if later.plant.is_dormant() {
    return later.rig == earlier.rig or any step in earlier.steps { later.rig == step.rig }
  }

  done = earlier.steps.size - later.steps.size
  done >= 0 and later.steps == earlier.steps[done..] and later.rig == rig_after(earlier, done)
}

// Lives through the tick that begins at `now`, and returns the steps that were done at its end.
pub fn Pot.tick(edit self, now: Ticks) -> List<Deed> {
  claim if old @plant.is_dormant() { identical(@plant, old @plant) }
  claim grew_from(@plant, old @plant)
  claim time_green(@plant) <= time_green(old @plant) + 1
  claim paid_for_haste(@plant, old @plant)
  claim if haste(@plant, old @plant) == 0 { @plant.scars == old @plant.scars }
  claim @plant.is_dormant() or @plant.whorls == old @plant.whorls
  claim @plant.sugar >= old @plant.sugar
  claim weather.air_at(now).light > 0
    or (@plant.sugar == old @plant.sugar and @plant.bud() <= old @plant.bud())
  claim all_water(self) <= max(0, all_water(old self) - least_loss)
  claim if all_water(old self) == 0 { @plant.is_dormant() }
  claim if old @is_still() { identical(self, old self) }
  claim kept_to_plan(self, old self)
  claim if @plant.is_dormant() {
    @rig == old @rig and result.is_empty()
  } else {
    result.size == old @steps.size - @steps.size and did_what_was_due(self, old @steps, now + 1)
  }

  @live(now)
  if not @has_step_due(now + 1) { return [] }
  @do_steps(now + 1, @pours_to_hold_back(now + 1))
}

// All of a tick but its steps.
fn Pot.live(edit self, now: Ticks) {
  conditions = @conditions(weather.air_at(now))
  drunk = min(conditions.supply, full - @plant.moisture() + conditions.loss)
  @plant.live(conditions)
  @water = max(0, @water - drunk - least_loss)
  if @plant.is_dormant() {
    // Even a step that's due is dropped, or its wicks could wake the plant again.
    @steps = []
    @untended = 0
  } else if @untended > 0 or pours_in(@steps) > 0 {
    @untended = min(@untended + 1, longest_goodbye)
  }
}

fn ticked(pot: Pot, now: Ticks) -> Pot? {
  var next = copy pot
  _ = next.tick(now)
  next
}

// A pot after some ticks, taken one at a time, each in its own weather.
pub spec fn left_for(pot: Pot, from: Ticks, ticks: Int) -> Pot? {
  if ticks <= 0 { return pot }
  ticked(try left_for(pot, from, ticks - 1), try Ticks.of(from + ticks - 1))
}

// Time does the same in two pieces as in one.
pub proof fn time_adds_up(pot: Pot, from: Ticks, first: Ticks, second: Ticks) {
  claim if left_for(pot, from, first) is some(midway) and Ticks.of(from + first) is some(then) {
    left_for(pot, from, first + second) == left_for(midway, then, second)
  }

  if second > 0 { time_adds_up(pot, from, first, second - 1) }
}

proof fn stays_still(pot: Pot, from: Ticks, since: Ticks, until: Ticks) {
  require since <= until and from + until <= end_of_time
  require left_for(pot, from, since) is some(then) and then.is_still()
  claim every later in since..until + 1 { left_for(pot, from, later) == left_for(pot, from, since) }

  if since < until { stays_still(pot, from, since, until - 1) }
}

// Whether none of those ticks takes more moisture than the plant can bear.
pub spec fn dries_gently(pot: Pot, from: Ticks, ticks: Int) -> Bool {
  every tick in 0..ticks { is_gentle(pot, from, tick) }
}

spec fn is_gentle(pot: Pot, from: Ticks, tick: Int) -> Bool {
  if left_for(pot, from, tick) is some(before) and left_for(pot, from, tick + 1) is some(after) {
    haste(after.plant, before.plant) == 0
  } else {
    true
  }
}

// Lets some ticks pass, the first of which is at `from`.
pub fn Pot.pass(edit self, from: Ticks, ticks: Ticks) {
  require (@plant.spell?.green_ticks else 0) <= from and from + ticks <= end_of_time
  claim never panics
  claim kept_to_plan(self, old self)
  claim if old @steps.is_empty() { @rig == old @rig }
  claim if old @plant.is_dormant() { identical(@plant, old @plant) }
  claim grew_from(@plant, old @plant)
  claim @plant.sugar >= old @plant.sugar
  claim time_green(@plant) <= time_green(old @plant) + ticks
  claim most_ticks_awake(self) <= max(0, most_ticks_awake(old self) - ticks)
  claim if ticks >= longest_goodbye { @plant.is_dormant() }
  claim left_for(old self, from, ticks) == self
  claim if dries_gently(old self, from, ticks) { @plant.scars == old @plant.scars }

  for passed in 0..ticks {
    invariant @plant.is_dormant() or passed * least_loss < all_water(old self) + least_loss
    invariant (@plant.spell?.green_ticks else 0) <= from + passed
    invariant all_water(self) <= max(0, all_water(old self) - passed * least_loss)
    invariant left_for(old self, from, passed) == self
    invariant if dries_gently(old self, from, ticks) { @plant.scars == old @plant.scars }

    if @is_still() {
      proof stays_still(old self, from, passed, ticks)
      return
    }

    _ = @tick(from + passed)
  }
}
