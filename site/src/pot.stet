// One plant in its rig, the water that moves through them, and the steps that are waiting.
import json { Json }
import ./plan { Cue, Draft, Pours, Step, Steps, pours_in }
import ./plant {
  Conditions, Plant, full, green_moisture, grew_from, haste, paid_for_haste, ripe_bud,
  strain_per_scar, time_green, waking_cost,
}
import ./rig { Rig, Water, drops_per_ml }
import ./species { Species }
import ./weather { Air, Ticks, ticks_per_day }

pub const pour_ml = 50

// Left alone, every plant is dormant after this long.
pub const longest_goodbye = 30 * ticks_per_day

// Nothing overflows before this date, which is some 250 billion years away.
const end_of_time = 1 << 53

// Even under shut glass, the plant and its saucer each lose this many drops in a tick. That's why
// every green spell ends.
const least_loss = 25

// No air can take more than this from any plant in a tick.
const most_loss = 625

type Untended = Int where 0 <= it <= longest_goodbye

// `untended` is how many ticks have passed since a person last changed a pot whose plan pours.
pub type Pot {
  pub readonly plant: Plant,
  pub readonly rig: Rig,
  pub readonly water: Water,
  pub readonly steps: Steps = [],
  untended: Untended = 0,
}
  claim @water <= @rig.saucer.capacity()
  // A wet wick wakes a plant at once. So no plant can wake, and spend sugar, while nobody's there.
  claim if @plant.is_dormant() { @water == 0 or @rig.wicks == 0 }
  // Nor does any step wait on a dormant plant, so none can wake it.
  claim if @plant.is_dormant() { @steps.is_empty() }
  claim if @plant.is_dormant() { @untended == 0 }
  // A tick scars only one tip, so a very harsh one leaves strain over. Nothing else builds it up.
  claim if @plant.spell is some(spell) {
    spell.strain < strain_per_scar + most_loss * @plant.scars_from(@plant.cycles.size + 1)
  }

pub Pot is Json { omits_defaults = true }

pub fn Pot.new(species: Species) -> Pot { Pot { plant: Plant(species), rig: Rig {}, water: 0 } }

// The things that a person can do to a pot.
pub type Care = pour | tip_out | saucer(rig.Saucer) | wicks(rig.Wicks) | cover(rig.Cover)

pub fn Pot.tend(edit self, care: Care) {
  claim @plant.whorls == old @plant.whorls and @plant.scars == old @plant.scars
  claim @plant.cycles == old @plant.cycles and @steps == old @steps
  claim if old @plant.is_dormant() and @water > 0 and @rig.wicks > 0 {
    @plant.sugar == max(0, old @plant.sugar - waking_cost(@plant.whorls.size))
  } else {
    identical(@plant, old @plant)
  }

  // Care that changes the rig or the water restarts the 30 days.
  claim if @rig != old @rig or @water != old @water { @ticks_left() == longest_goodbye }

  before = (@rig, @water)
  @receive(care)
  if (@rig, @water) != before { @untended = 0 }
}

// What care does, whether it's from a person or a step.
fn Pot.receive(edit self, care: Care) {
  var water: Int = @water
  match care {
    :pour => water += pour_ml * drops_per_ml
    :tip_out => water = 0
    :saucer(saucer) => @rig.saucer = saucer
    :wicks(wicks) => @rig.wicks = wicks
    :cover(cover) => @rig.cover = cover
  }

  // Whatever doesn't fit is spilled.
  @water = min(water, @rig.saucer.capacity())
  if @water > 0 and @rig.wicks > 0 { @plant.wake() }
}

// The rig comes first, so the pours go into the new saucer.
fn Pot.arrange(edit self, next: Rig, pours: Pours) {
  @receive(:saucer(next.saucer))
  @receive(:wicks(next.wicks))
  @receive(:cover(next.cover))
  for _ in 0..pours { @receive(:pour) }
}

// Replaces the waiting steps. A dormant plant keeps none.
pub fn Pot.set_steps(edit self, steps: Steps) {
  @steps = if @plant.is_dormant() { [] } else { steps }
  @untended = 0
}

pub fn Pot.begin(edit self, draft: Draft) {
  claim @ticks_left() == longest_goodbye

  @arrange(draft.rig, draft.pours)
  @set_steps(draft.steps)
}

pub fn Pot.is_full(self) -> Bool { @water == @rig.saucer.capacity() }

// Only a plan that pours needs its days counted, so any other is saved just as it used to be.
fn Pot.is_counting_days(self) -> Bool { @untended > 0 or pours_in(@steps) > 0 }

// Nothing overflows in a tick at such a date.
fn Pot.fits_date(self, now: Ticks) -> Bool {
  (@plant.spell?.green_ticks else 0) <= now <= end_of_time
}

// Whether more time would change nothing at all.
fn Pot.is_still(self) -> Bool { @plant.is_dormant() and @water == 0 }

spec fn all_water(pot: Pot) -> Int { pot.water + pot.plant.moisture() }

// All the water that a plant has, or that its waiting steps could still bring it.
pub spec fn water_to_come(pot: Pot) -> Int {
  all_water(pot) + pours_in(pot.steps) * 50 * drops_per_ml
}

// The longest that a plant could stay awake: on the water that it has, or else, if its plan pours,
// for the rest of its 30 days. Every tick brings this down, so it doesn't matter in how many pieces
// the time passes.
pub spec fn most_ticks_awake(pot: Pot, now: Int) -> Int {
  claim 0 <= result <= longest_goodbye and (result == 0) == pot.plant.is_dormant()

  if pot.plant.is_dormant() { return 0 }
  on_its_water = all_water(pot).ceil_div(least_loss) + 1
  if not pot.is_counting_days() { return on_its_water }
  if can_end_in_time(pot, now) { pot.ticks_left() } else { max(pot.ticks_left(), on_its_water) }
}

// Whether some number of a plan's pours would leave its plant dormant by the end of its 30 days.
spec fn can_end_in_time(pot: Pot, now: Int) -> Bool {
  opaque
  any allowed in 0..pours_in(pot.steps) + 1 { has_time_for(pot, now, allowed) }
}

// The same, for a pot that has lived through a tick and has yet to do its steps.
spec fn could_end_in_time(pot: Pot, now: Int) -> Bool {
  any allowed in 0..pours_in(pot.steps) + 1 { ends_within(pot, now, allowed, pot.ticks_left()) }
}

// Whether a plant would be dormant by the end of its 30 days, if its plan made that many pours.
spec fn has_time_for(pot: Pot, now: Int, allowed: Int) -> Bool {
  date = Ticks.of(now) else return false
  pot.ticks_left() > 0
    and lived(pot, date) is some(next)
    and ends_within(next, now + 1, allowed, pot.ticks_left() - 1)
}

// The same for any number of ticks, and a pot that has yet to do this tick's steps.
spec fn ends_within(pot: Pot, now: Int, allowed: Int, ticks: Int) -> Bool {
  if pot.plant.is_dormant() { return true }
  if ticks <= 0 or not (0 <= allowed <= pours_in(pot.steps)) { return false }
  date = Ticks.of(now) else return false
  stepped(pot, date, allowed) is some((done, left))
    and lived(done, date) is some(next)
    and ends_within(next, now + 1, left, ticks - 1)
}

fn lived(pot: Pot, now: Ticks) -> Pot? {
  var next = copy pot
  next.live(now)
  next
}

fn stepped(pot: Pot, now: Ticks, allowed: Int) -> (Pot, Int)? {
  require 0 <= allowed <= pours_in(pot.steps)

  var next = copy pot, left = allowed
  _ = next.do_steps(now, edit left)
  (next, left)
}

fn Pot.conditions(self, air: Air) -> Conditions {
  claim result.supply == @rig.flow(@water) and least_loss <= result.loss <= most_loss

  // A ball shows the air less than a third as much of itself as an open rosette does.
  exposure = 30 + 70 * @plant.moisture() / full
  dryness = @rig.cover.dryness(air) * (100 - @rig.saucer.damp) / 100
  loss = dryness * @plant.thirst() * exposure / (100 * 100)
  Conditions {
    supply: @rig.flow(@water),
    loss: max(least_loss, loss),
    light: air.light * @rig.cover.fresh_air / 100,
  }
}

fn Pot.has_come(self, cue: Cue, now: Ticks) -> Bool {
  match cue {
    :ripe => @plant.bud() >= ripe_bud
    :empty => @water == 0
    :faded => (@plant.spell?.green_ticks else 0) > 0 and @plant.moisture() < green_moisture
    :at(hour) => now >= hour
  }
}

fn Pot.has_step_due(self, now: Ticks) -> Bool {
  not @steps.is_empty() and @has_come(@steps[0].cue, now)
}

// The date when a step was done, the pours that it made and the water that it spilled.
pub data Deed { at: Ticks, pours: Pours, spilled: Int }

// Does the steps that are due. Their pours come out of `allowed`, for as long as it lasts.
fn Pot.do_steps(edit self, now: Ticks, edit allowed: Int) -> List<Deed> {
  require 0 <= allowed <= pours_in(@steps)
  claim identical(@plant, old @plant) and @untended == old @untended
  claim result.size <= old @steps.size and @steps == old @steps[result.size..]
  claim @rig == rig_after(old self, result.size) and water_before(self, result) == old @water
  claim did_what_was_due(self, old @steps, result, now)
  claim 0 <= allowed <= pours_in(@steps) and allowed == old allowed - pours_made(result)
  claim if old allowed == pours_in(old @steps) {
    poured_in_full(old @steps, result) and allowed == pours_in(@steps)
  }

  claim if not old @has_step_due(now) { identical(self, old self) and allowed == old allowed }

  var deeds = List<Deed>()
  while @has_step_due(now) {
    step = @steps.remove(0)
    pours: Pours = min(step.pours, allowed)
    allowed -= pours
    poured_in = @water + pours * pour_ml * drops_per_ml
    @arrange(step.rig, pours)
    deeds.push(Deed { at: now, pours, spilled: poured_in - @water })
  }

  deeds
}

// Refills can keep a plant awake for more than 30 days. Those days come first, so this finds the
// most pours that the plan has time for, which for most plans is all of them.
fn Pot.pours_allowed(self, now: Ticks) -> Int {
  require not @plant.is_dormant() and @fits_date(now)
  claim never panics
  claim 0 <= result <= pours_in(@steps)
  claim result == 0 or ends_within(self, now, result, @ticks_left())
  claim every more in result + 1..pours_in(@steps) + 1 {
    not ends_within(self, now, more, @ticks_left())
  }

  for allowed in reverse 1..=pours_in(@steps) {
    if @would_end_in_time(now, allowed) { return allowed }
  }

  0
}

// What's left of the 30 days since a person last changed the pot.
fn Pot.ticks_left(self) -> Ticks { longest_goodbye - @untended }

fn Pot.would_end_in_time(self, now: Ticks, allowed: Int) -> Bool {
  require not @plant.is_dormant() and @fits_date(now) and 0 <= allowed <= pours_in(@steps)
  claim never panics
  claim result == ends_within(self, now, allowed, @ticks_left())

  var future = copy self, left = allowed
  for passed in 0..@ticks_left() {
    invariant not future.plant.is_dormant() and 0 <= left <= pours_in(future.steps)
    invariant (future.plant.spell?.green_ticks else 0) <= now + passed
    invariant ends_within(self, now, allowed, @ticks_left())
      == ends_within(future, now + passed, left, @ticks_left() - passed)

    _ = future.do_steps(now + passed, edit left)
    future.live(now + passed)
    if future.plant.is_dormant() { return true }
  }

  false
}

// The rig that the first few of a pot's steps would leave.
spec fn rig_after(pot: Pot, done: Int) -> Rig {
  if 0 < done <= pot.steps.size { pot.steps[done - 1].rig } else { pot.rig }
}

// The water that a pot had before the deeds that have just been done to it.
spec fn water_before(pot: Pot, deeds: [Deed]) -> Int {
  pot.water - deeds.sum(deed => deed.pours * 50 * drops_per_ml - deed.spilled)
}

spec fn pours_made(deeds: [Deed]) -> Int { deeds.sum(deed => deed.pours) }

spec fn poured_in_full(waiting: [Step], deeds: [Deed]) -> Bool {
  every i, deed in deeds { i < waiting.size and deed.pours == waiting[i].pours }
}

// Each step that has gone was due, with the water that those before it had left. It poured no more
// than was chosen, and spilled just what its own saucer had no room for. The next one isn't due.
spec fn did_what_was_due(pot: Pot, waiting: [Step], deeds: [Deed], now: Int) -> Bool {
  deeds.size <= waiting.size
    and every i, deed in deeds {
      did_step(waiting[i], deed, pot.plant, water_before(pot, deeds[i..]), now)
    }
    and (deeds.size == waiting.size
      or not is_due(waiting[deeds.size].cue, pot.plant, pot.water, now))
}

spec fn did_step(step: Step, deed: Deed, plant: Plant, water: Int, now: Int) -> Bool {
  is_due(step.cue, plant, water, now)
    and deed.at == now
    and deed.pours <= step.pours
    and deed.spilled == max(0, water + (deed.pours * 50 - step.rig.saucer.ml) * drops_per_ml)
}

spec fn is_due(cue: Cue, plant: Plant, water: Int, now: Int) -> Bool {
  spell = plant.spell else return false
  match cue {
    :ripe => spell.bud >= full / 2
    :empty => water == 0
    :faded => spell.green_ticks > 0 and spell.moisture < full * 60 / 100
    :at(hour) => hour <= now
  }
}

// Steps leave only from the front, and the rig is the one of the last to leave. A plant that has
// gone dormant has dropped the rest, so all that shows is that its rig was one of those planned.
pub spec fn kept_to_plan(later: Pot, earlier: Pot) -> Bool {
  if later.plant.is_dormant() {
    return later.rig == earlier.rig or any step in earlier.steps { later.rig == step.rig }
  }

  done = earlier.steps.size - later.steps.size
  done >= 0 and later.steps == earlier.steps[done..] and later.rig == rig_after(earlier, done)
}

// Lives through the tick that begins at `now`, and returns the steps that were done at its end.
pub fn Pot.tick(edit self, now: Ticks) -> List<Deed> {
  require @fits_date(now) and now < end_of_time
  claim never panics
  claim if old @plant.is_dormant() { identical(@plant, old @plant) }
  claim grew_from(@plant, old @plant)
  claim time_green(@plant) <= time_green(old @plant) + 1
  claim paid_for_haste(@plant, old @plant)
  claim if haste(@plant, old @plant) == 0 { @plant.scars == old @plant.scars }
  claim @plant.is_dormant() or @plant.whorls == old @plant.whorls
  claim @plant.sugar >= old @plant.sugar
  claim weather.air_at(now).light > 0
    or (@plant.sugar == old @plant.sugar and @plant.bud() <= old @plant.bud())
  claim all_water(self)
    <= max(0, all_water(old self) - least_loss) + pours_made(result) * 50 * drops_per_ml
  claim water_to_come(self) <= water_to_come(old self)
  claim most_ticks_awake(self, now + 1) <= max(0, most_ticks_awake(old self, now) - 1)
  claim if all_water(old self) == 0 { @plant.is_dormant() }
  claim if old @is_still() { identical(self, old self) }
  claim kept_to_plan(self, old self)
  claim if @plant.is_dormant() {
    @rig == old @rig and result.is_empty()
  } else {
    result.size == old @steps.size - @steps.size
      and did_what_was_due(self, old @steps, result, now + 1)
  }

  // A plan that has time for all of its pours makes them, and goes on having time for the rest.
  claim if has_time_for(old self, now, pours_in(old @steps)) {
    poured_in_full(old @steps, result)
      and (pours_in(@steps) == 0 or has_time_for(self, now + 1, pours_in(@steps)))
  }

  @live(now)

  // If the plan could end in time, it still can, with a tick less to do it in.
  prove lived(old self, now) == self
  spec midway = self
  prove if not @plant.is_dormant() and old @is_counting_days() {
    @ticks_left() == max(0, old @ticks_left() - 1) and @steps == old @steps and @untended > 0
  }

  prove if not @plant.is_dormant() and old @is_counting_days() and can_end_in_time(old self, now) {
    could_end_in_time(self, now + 1)
  }

  if not @has_step_due(now + 1) {
    proof goes_on_in_time(self, now + 1)
    return []
  }

  var allowed = @pours_allowed(now + 1)
  spec chosen = allowed
  prove if chosen > 0 or could_end_in_time(self, now + 1) {
    ends_within(self, now + 1, chosen, @ticks_left())
  }

  deeds = @do_steps(now + 1, edit allowed)

  // Either the rest of the plan is known to end in time, or nothing was poured.
  prove stepped(midway, now + 1, chosen) == (self, allowed)
  prove if ends_within(midway, now + 1, chosen, @ticks_left()) {
    has_time_for(self, now + 1, allowed)
  }

  prove if chosen > 0 or could_end_in_time(midway, now + 1) { can_end_in_time(self, now + 1) }
  prove if chosen == 0 { pours_made(deeds) == 0 and @water <= midway.water }
  deeds
}

// With no step due, doing the steps makes no difference to whether a plan can end in time.
proof fn goes_on_in_time(pot: Pot, now: Ticks) {
  require not pot.has_step_due(now)
  claim every allowed in 0..pours_in(pot.steps) + 1 {
    if not pot.plant.is_dormant() and ends_within(pot, now, allowed, pot.ticks_left()) {
      has_time_for(pot, now, allowed)
    }
  }

  claim if not pot.plant.is_dormant() and could_end_in_time(pot, now) { can_end_in_time(pot, now) }
}

// All of a tick but its steps.
fn Pot.live(edit self, now: Ticks) {
  conditions = @conditions(weather.air_at(now))
  drunk = min(conditions.supply, full - @plant.moisture() + conditions.loss)
  @plant.live(conditions)
  @water = max(0, @water - drunk - least_loss)
  if @plant.is_dormant() {
    // Even a step that's due is dropped, or its wicks could wake the plant again.
    @steps = []
    @untended = 0
  } else if @is_counting_days() {
    @untended = min(@untended + 1, longest_goodbye)
  }
}

fn ticked(pot: Pot, now: Ticks) -> Pot? {
  var next = copy pot
  _ = next.tick(now)
  next
}

// A pot after some ticks, taken one at a time, each in its own weather.
pub spec fn left_for(pot: Pot, from: Ticks, ticks: Int) -> Pot? {
  if ticks <= 0 { return pot }
  ticked(try left_for(pot, from, ticks - 1), try Ticks.of(from + ticks - 1))
}

// Time does the same in two pieces as in one.
pub proof fn time_adds_up(pot: Pot, from: Ticks, first: Ticks, second: Ticks) {
  claim if left_for(pot, from, first) is some(midway) and Ticks.of(from + first) is some(then) {
    left_for(pot, from, first + second) == left_for(midway, then, second)
  }

  if second > 0 { time_adds_up(pot, from, first, second - 1) }
}

proof fn stays_still(pot: Pot, from: Ticks, since: Ticks, until: Ticks) {
  require since <= until and from + until <= end_of_time
  require left_for(pot, from, since) is some(then) and then.is_still()
  claim every later in since..until + 1 { left_for(pot, from, later) == left_for(pot, from, since) }

  if since < until { stays_still(pot, from, since, until - 1) }
}

// Whether none of those ticks takes more moisture than the plant can bear.
pub spec fn dries_gently(pot: Pot, from: Ticks, ticks: Int) -> Bool {
  every tick in 0..ticks { is_gentle(pot, from, tick) }
}

spec fn is_gentle(pot: Pot, from: Ticks, tick: Int) -> Bool {
  if left_for(pot, from, tick) is some(before) and left_for(pot, from, tick + 1) is some(after) {
    haste(after.plant, before.plant) == 0
  } else {
    true
  }
}

// Lets some ticks pass, the first of which is at `from`.
pub fn Pot.pass(edit self, from: Ticks, ticks: Ticks) {
  require (@plant.spell?.green_ticks else 0) <= from and from + ticks <= end_of_time
  claim never panics
  claim kept_to_plan(self, old self)
  claim if old @steps.is_empty() { @rig == old @rig }
  claim if old @plant.is_dormant() { identical(@plant, old @plant) }
  claim grew_from(@plant, old @plant)
  claim @plant.sugar >= old @plant.sugar
  claim time_green(@plant) <= time_green(old @plant) + ticks
  claim water_to_come(self) <= water_to_come(old self)
  claim most_ticks_awake(self, from + ticks) <= max(0, most_ticks_awake(old self, from) - ticks)
  claim if ticks >= longest_goodbye { @plant.is_dormant() }
  claim left_for(old self, from, ticks) == self
  claim if dries_gently(old self, from, ticks) { @plant.scars == old @plant.scars }

  for passed in 0..ticks {
    // Each tick brings the plant nearer to sleep, whatever its steps pour.
    invariant most_ticks_awake(self, from + passed)
      <= max(0, most_ticks_awake(old self, from) - passed)
    invariant left_for(old self, from, passed) == self
    invariant if dries_gently(old self, from, ticks) { @plant.scars == old @plant.scars }

    if @is_still() {
      proof stays_still(old self, from, passed, ticks)
      return
    }

    _ = @tick(from + passed)
  }

  prove most_ticks_awake(old self, from) <= longest_goodbye
  prove most_ticks_awake(self, from + ticks) <= max(0, most_ticks_awake(old self, from) - ticks)
}
