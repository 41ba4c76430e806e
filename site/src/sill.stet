// The windowsill: a pot of each species, and the clock that they share. This is all that's saved.
import json { Json }
import ./plan { Draft }
import ./plant { full, grew_from, time_green, waking_cost }
import ./pot {
  Care, Pot, dries_gently, kept_to_plan, left_for, longest_goodbye, most_ticks_awake, pour_ml,
  time_adds_up, water_to_come,
}
import ./rig { drops_per_ml }
import ./species { Species }
import ./weather { Ticks, ticks_per_day, ticks_per_hour }

part sill_proofs

const ms_per_tick = 60 * 60 * 1000 / ticks_per_hour
const first_morning = 9 * ticks_per_hour

// A sill's date has to go on growing, so it's limited where it's read, and not by its type. The
// browser's own save gets more room than a copy does, so that a restored sill can't outgrow it.
const oldest_copy = 1_000_000 * 365 * ticks_per_day
const oldest_save = 2 * oldest_copy

// `settled_ms` is the real time, in milliseconds since 1970, up to which the sill has lived.
pub type Sill { pub readonly pots: List<Pot>, pub readonly now: Ticks, settled_ms: Int? = none }
  claim @pots.size == Species.all.size
  // Each plant is in its own pot, and so under its own tab.
  claim every i, pot in @pots { Int(pot.plant.species) == i }
  // No plant has been green for longer than the sill has been there.
  claim every pot in @pots { time_green(pot.plant) <= @now - first_morning }
  // It was settled near enough to 1970 that the time since then can't overflow.
  claim if @settled_ms is some(ms) { SafeInt.of(ms) is not none }
  claim every method { keeps_past(self, old self) }

pub Sill is Json

pub spec fn keeps_past(later: Sill, earlier: Sill) -> Bool {
  later.now >= earlier.now
    and every i, pot in earlier.pots { grew_from(later.pots[i].plant, pot.plant) }
}

pub fn Sill.new() -> Sill {
  Sill { pots: [Pot(:jericho), Pot(:iwahiba), Pot(:sanjeevani)], now: first_morning }
}

pub fn from_copy(text: Str) -> Sill? { read_up_to(oldest_copy, text) }

pub fn from_save(text: Str) -> Sill? { read_up_to(oldest_save, text) }

fn read_up_to(last_date: Ticks, text: Str) -> Sill? {
  claim if result is some(sill) { sill.now <= last_date }

  sill = try json.try_decode<Sill>(text)
  if sill.now <= last_date { sill } else { none }
}

pub fn Sill.pot(self, species: Species) -> Pot {
  claim result.plant.species == species

  @pots[Int(species)]
}

// Whether the time-lapse runs while someone watches this plant.
pub fn Sill.may_hurry(self, watched: Species) -> Bool {
  // While any plant could come to harm, it runs just if the one in view is awake.
  claim if @pots.any(pot => not pot.plant.is_dormant()) {
    result == not @pot(watched).plant.is_dormant()
  }

  if not @pot(watched).plant.is_dormant() { return true }

  // Once they're all dormant it runs on until morning, so that nobody is left in the dark.
  @pots.all(pot => pot.plant.is_dormant()) and weather.sun_height(@now) < 50
}

pub fn Sill.tend(edit self, species: Species, care: Care) {
  claim every i, pot in old @pots { i == Int(species) or identical(@pots[i], pot) }
  claim every i, pot in old @pots { @pots[i].plant.scars == pot.plant.scars }
  claim @now == old @now and @settled_ms == old @settled_ms
  claim pays_only_to_wake(@pot(species), old @pot(species))
  claim is_as_asked(@pot(species), old @pot(species), care)
  claim if care == :pour and old @pot(species).rig.wicks > 0 {
    not @pot(species).plant.is_dormant()
  }

  // Care that leaves the rig and the water as they were changes nothing at all, seen or unseen.
  claim if @pot(species).rig == old @pot(species).rig
      and @pot(species).water == old @pot(species).water {
    identical(self, old self)
  }

  @pots[Int(species)].tend(care)
}

// Care changes the one thing that it names, spills only what the saucer can't hold, and leaves the
// steps waiting.
spec fn is_as_asked(later: Pot, earlier: Pot, care: Care) -> Bool {
  kept = if care == :tip_out { 0 } else { earlier.water }
  poured = if care == :pour { pour_ml * drops_per_ml } else { 0 }
  later.water == min(kept + poured, later.rig.saucer.ml * drops_per_ml)
    and later.steps == earlier.steps
    and later.rig.saucer == (if care is :saucer(saucer) { saucer } else { earlier.rig.saucer })
    and later.rig.wicks == (if care is :wicks(wicks) { wicks } else { earlier.rig.wicks })
    and later.rig.cover == (if care is :cover(cover) { cover } else { earlier.rig.cover })
}

// A dormant plant with a wet wick wakes, and pays for it. No other care changes a plant at all.
spec fn pays_only_to_wake(later: Pot, earlier: Pot) -> Bool {
  (was, now) = (earlier.plant, later.plant)
  if not (was.is_dormant() and later.water > 0 and later.rig.wicks > 0) {
    return identical(now, was)
  }

  not now.is_dormant()
    and now.bud() == 0
    and now.sugar == max(0, was.sugar - waking_cost(was.whorls.size))
    and min(was.sugar, full * 30 / 100) <= was.sugar - now.sugar <= full * 50 / 100
}

// Does a draft's start, and replaces that plant's waiting steps.
pub fn Sill.begin(edit self, draft: Draft) {
  claim began_as_drafted(self, old self, draft)

  _ = @pots[Int(draft.species)].begin(draft)
}

// The saucer is changed before any water is poured, and the wicks too. So the plant wakes, and pays
// once, just if it ends with a wet wick.
pub spec fn began_as_drafted(later: Sill, earlier: Sill, draft: Draft) -> Bool {
  (was, now) = (earlier.pot(draft.species), later.pot(draft.species))
  capacity = draft.rig.saucer.ml * drops_per_ml
  is_only_change(later, earlier, draft.species)
    and now.rig == draft.rig
    and now.water == min(was.water + draft.pours * pour_ml * drops_per_ml, capacity)
    and pays_only_to_wake(now, was)
    and now.plant.scars == was.plant.scars
    and if now.plant.is_dormant() { now.steps.is_empty() } else { now.steps == draft.steps }
}

spec fn is_only_change(later: Sill, earlier: Sill, species: Species) -> Bool {
  later.now == earlier.now
    and later.settled_ms == earlier.settled_ms
    and every i, pot in earlier.pots { i == Int(species) or identical(later.pots[i], pot) }
}

pub fn Sill.drop_plan(edit self, species: Species) {
  spec was = old @pot(species)
  claim @pot(species).steps.is_empty() and is_only_change(self, old self, species)
  claim identical(@pot(species).plant, was.plant)
  claim @pot(species).rig == was.rig and @pot(species).water == was.water

  @pots[Int(species)].set_steps([])
}

// What time promises: a dormant plant doesn't change at all, and no plant loses any of its past
// or its sugar. So the only thing that costs sugar is waking. A rig changes only by its steps, and
// they bring no more water than was chosen.
spec fn kept_safe(later: Pot, earlier: Pot) -> Bool {
  grew_from(later.plant, earlier.plant)
    and kept_to_plan(later, earlier)
    and water_to_come(later) <= water_to_come(earlier)
    and later.plant.sugar >= earlier.plant.sugar
    and (not earlier.plant.is_dormant() or identical(later.plant, earlier.plant))
}

spec fn is_nearer_sleep(later: Sill, earlier: Sill) -> Bool {
  every i, pot in earlier.pots {
    most_ticks_awake(later.pots[i], later.now)
      <= max(0, most_ticks_awake(pot, earlier.now) - (later.now - earlier.now))
  }
}

// Every pot has lived through just the ticks between the two dates, in the weather of each.
spec fn lived_each_tick(later: Sill, earlier: Sill) -> Bool {
  every i, pot in earlier.pots {
    left_for(pot, earlier.now, later.now - earlier.now) == later.pots[i]
  }
}

spec fn gentleness_left_no_scar(later: Sill, earlier: Sill) -> Bool {
  every i, pot in earlier.pots {
    not dries_gently(pot, earlier.now, later.now - earlier.now)
      or later.pots[i].plant.scars == pot.plant.scars
  }
}

pub fn Sill.pass(edit self, ticks: Ticks) {
  claim @now == old @now + ticks and @settled_ms == old @settled_ms
  claim is_nearer_sleep(self, old self)
  claim lived_each_tick(self, old self)
  claim gentleness_left_no_scar(self, old self)
  claim every i, pot in old @pots { kept_safe(@pots[i], pot) }
  claim if ticks >= longest_goodbye {
    every pot in @pots { pot.plant.is_dormant() }
  }

  for edit pot in @pots { pot.pass(@now, ticks) }
  @now += ticks
}

// Lives through the real time that has gone by since the last call. If the device's clock has been
// set back, no time passes, and the sill counts on from the new time.
pub fn Sill.catch_up(edit self, real_ms: SafeInt) {
  claim every i, pot in old @pots { kept_safe(@pots[i], pot) }
  claim is_nearer_sleep(self, old self)
  claim lived_each_tick(self, old self)
  claim gentleness_left_no_scar(self, old self)

  // A tick passes for each whole quarter of an hour, and the rest is kept for next time.
  spec away_ms = max(0, real_ms - (old @settled_ms else real_ms))
  claim @now == old @now + away_ms / 15m.ms()
  claim @settled_ms == real_ms - away_ms % 15m.ms()
  claim not @is_behind(real_ms)
  claim if away_ms >= 30 * 24h.ms() {
    every pot in @pots { pot.plant.is_dormant() }
  }

  since = min(@settled_ms else real_ms, real_ms)
  ticks = (real_ms - since) / ms_per_tick
  @settled_ms = since + ticks * ms_per_tick
  @pass(ticks)
}

// Whether `catch_up` would change anything.
pub fn Sill.is_behind(self, real_ms: SafeInt) -> Bool {
  claim result != (@settled_ms is some(ms) and 0 <= real_ms - ms < 15m.ms())

  since = @settled_ms else return true
  not (since <= real_ms < since + ms_per_tick)
}

// Whether this could be an earlier sill, after some time and then some care. What takes the place
// of one, such as a copy or the save that a crash had taken, may have had another past.
pub fn Sill.could_follow(self, earlier: Sill) -> Bool {
  claim if result { keeps_past(self, earlier) }

  if @now < earlier.now { return false }
  if @settled_ms is some(ms) and earlier.settled_ms is some(then) and ms < then { return false }
  for i, pot in earlier.pots {
    var lived = copy pot
    lived.pass(earlier.now, @now - earlier.now)

    // All that care can do to a plant is wake it.
    var woken = copy lived.plant
    woken.wake()
    if @pots[i].plant != lived.plant and @pots[i].plant != woken { return false }
  }

  true
}
