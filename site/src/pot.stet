// One plant in its rig, and the water that moves through them.
import json { Json }
import ./plant {
  Conditions, Plant, full, grew_from, haste, paid_for_haste, strain_per_scar, time_green,
  waking_cost,
}
import ./rig { Rig, Water, drops_per_ml }
import ./species { Species }
import ./weather { Air, Ticks, ticks_per_day }

pub const pour_ml = 50

// Left alone, every plant is dormant after this long.
pub const longest_goodbye = 30 * ticks_per_day

// Nothing overflows before this date, which is some 250 billion years away.
const end_of_time = 1 << 53

// Even under shut glass, the plant and its saucer each lose this many drops in a tick. That's why
// every green spell ends.
const least_loss = 25

// No air can take more than this from any plant in a tick.
const most_loss = 625

pub type Pot { pub readonly plant: Plant, pub readonly rig: Rig, pub readonly water: Water }
  claim @water <= @rig.saucer.capacity()
  // A wet wick wakes a plant at once. So no plant can wake, and spend sugar, while nobody's there.
  claim if @plant.is_dormant() { @water == 0 or @rig.wicks == 0 }
  // A tick scars only one tip, so a very harsh one leaves strain over. Nothing else builds it up.
  claim if @plant.spell is some(spell) {
    spell.strain < strain_per_scar + most_loss * @plant.scars_from(@plant.cycles.size + 1)
  }

pub Pot is Json

pub fn Pot.new(species: Species) -> Pot { Pot { plant: Plant(species), rig: Rig {}, water: 0 } }

// The things that a person can do to a pot.
pub type Care = pour | tip_out | saucer(rig.Saucer) | wicks(rig.Wicks) | cover(rig.Cover)

pub fn Pot.tend(edit self, care: Care) {
  claim @plant.whorls == old @plant.whorls and @plant.scars == old @plant.scars
  claim @plant.cycles == old @plant.cycles
  claim if old @plant.is_dormant() and @water > 0 and @rig.wicks > 0 {
    @plant.sugar == max(0, old @plant.sugar - waking_cost(@plant.whorls.size))
  } else {
    identical(@plant, old @plant)
  }

  var water: Int = @water
  match care {
    :pour => water += pour_ml * drops_per_ml
    :tip_out => water = 0
    :saucer(saucer) => @rig.saucer = saucer
    :wicks(wicks) => @rig.wicks = wicks
    :cover(cover) => @rig.cover = cover
  }

  // Whatever doesn't fit is spilled.
  @water = min(water, @rig.saucer.capacity())
  if @water > 0 and @rig.wicks > 0 { @plant.wake() }
}

pub fn Pot.is_full(self) -> Bool { @water == @rig.saucer.capacity() }

// Whether more time would change nothing at all.
fn Pot.is_still(self) -> Bool { @plant.is_dormant() and @water == 0 }

spec fn all_water(pot: Pot) -> Int { pot.water + pot.plant.moisture() }

// The longest that a plant could stay awake on the water that it has. Every tick brings this down,
// so it doesn't matter in how many pieces the time passes.
pub spec fn most_ticks_awake(pot: Pot) -> Int {
  claim 0 <= result <= longest_goodbye and (result == 0) == pot.plant.is_dormant()

  if pot.plant.is_dormant() { 0 } else { all_water(pot).ceil_div(least_loss) + 1 }
}

fn Pot.conditions(self, air: Air) -> Conditions {
  claim result.supply == @rig.flow(@water) and least_loss <= result.loss <= most_loss

  // A ball shows the air less than a third as much of itself as an open rosette does.
  exposure = 30 + 70 * @plant.moisture() / full
  dryness = @rig.cover.dryness(air) * (100 - @rig.saucer.damp) / 100
  loss = dryness * @plant.thirst() * exposure / (100 * 100)
  Conditions {
    supply: @rig.flow(@water),
    loss: max(least_loss, loss),
    light: air.light * @rig.cover.fresh_air / 100,
  }
}

fn Pot.tick(edit self, air: Air) {
  claim if old @plant.is_dormant() { identical(@plant, old @plant) }
  claim grew_from(@plant, old @plant)
  claim time_green(@plant) <= time_green(old @plant) + 1
  claim paid_for_haste(@plant, old @plant)
  claim air.light > 0 or (@plant.sugar == old @plant.sugar and @plant.bud() <= old @plant.bud())
  claim all_water(self) <= max(0, all_water(old self) - least_loss)
  claim if all_water(old self) == 0 { @plant.is_dormant() }

  conditions = @conditions(air)
  drunk = min(conditions.supply, full - @plant.moisture() + conditions.loss)
  @plant.live(conditions)
  @water = max(0, @water - drunk - least_loss)
}

fn ticked(pot: Pot, now: Ticks) -> Pot? {
  var next = copy pot
  next.tick(weather.air_at(now))
  next
}

// A pot after some ticks, taken one at a time, each in its own weather.
pub spec fn left_for(pot: Pot, from: Ticks, ticks: Int) -> Pot? {
  if ticks <= 0 { return pot }
  ticked(try left_for(pot, from, ticks - 1), try Ticks.of(from + ticks - 1))
}

// Whether none of those ticks takes more moisture than the plant can bear.
pub spec fn dries_gently(pot: Pot, from: Ticks, ticks: Int) -> Bool {
  every tick in 0..ticks { is_gentle(pot, from, tick) }
}

spec fn is_gentle(pot: Pot, from: Ticks, tick: Int) -> Bool {
  if left_for(pot, from, tick) is some(before) and left_for(pot, from, tick + 1) is some(after) {
    haste(after.plant, before.plant) == 0
  } else {
    true
  }
}

// Lets some ticks pass, the first of which is at `from`.
pub fn Pot.pass(edit self, from: Ticks, ticks: Ticks) {
  require (@plant.spell?.green_ticks else 0) <= from and from + ticks <= end_of_time
  claim never panics
  claim @rig == old @rig
  claim if old @plant.is_dormant() { identical(@plant, old @plant) }
  claim grew_from(@plant, old @plant)
  claim @plant.sugar >= old @plant.sugar
  claim time_green(@plant) <= time_green(old @plant) + ticks
  claim most_ticks_awake(self) <= max(0, most_ticks_awake(old self) - ticks)
  claim if ticks >= longest_goodbye { @plant.is_dormant() }
  claim left_for(old self, from, ticks) == self
  claim if dries_gently(old self, from, ticks) { @plant.scars == old @plant.scars }

  for passed in 0..ticks {
    invariant @plant.is_dormant() or passed * least_loss < all_water(old self) + least_loss
    invariant (@plant.spell?.green_ticks else 0) <= from + passed
    invariant all_water(self) <= max(0, all_water(old self) - passed * least_loss)
    invariant left_for(old self, from, passed) == self
    invariant if dries_gently(old self, from, ticks) { @plant.scars == old @plant.scars }

    if @is_still() {
      prove every later in passed..ticks + 1 { left_for(old self, from, later) == self }
      return
    }

    @tick(weather.air_at(from + passed))
  }
}
