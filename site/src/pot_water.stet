// The water that moves through a pot in a tick: up the wicks, and away into the air.
part of pot

// Even under shut glass, the plant and its saucer each lose this many drops in a tick. That's why
// every green spell ends.
const least_loss = 25

// No air can take more than this from any plant in a tick.
const most_loss = 625

// All of a tick but its steps.
fn Pot.live(edit self, now: Ticks) {
  conditions = @conditions(weather.air_at(now))
  drunk = min(conditions.supply, full - @plant.moisture() + conditions.loss)
  @plant.live(conditions)
  @water = max(0, @water - drunk - least_loss)
  if @plant.is_dormant() {
    // Even a step that's due is dropped, or its wicks could wake the plant again.
    @steps = []
    @untended = 0
  } else {
    @count_tick()
  }
}

fn Pot.conditions(self, air: Air) -> Conditions {
  claim result.supply == @rig.flow(@water) and least_loss <= result.loss <= most_loss

  // A ball shows the air less than a third as much of itself as an open rosette does.
  exposure = 30 + 70 * @plant.moisture() / full
  dryness = @rig.cover.dryness(air) * (100 - @rig.saucer.damp) / 100
  loss = dryness * @plant.thirst() * exposure / (100 * 100)
  Conditions {
    supply: @rig.flow(@water),
    loss: max(least_loss, loss),
    light: air.light * @rig.cover.fresh_air / 100,
  }
}

spec fn all_water(pot: Pot) -> Int { pot.water + pot.plant.moisture() }

// All the water that a plant has, or that its waiting steps could still bring it.
pub spec fn water_to_come(pot: Pot) -> Int {
  all_water(pot) + pours_in(pot.steps) * 50 * drops_per_ml
}

// What a tick does to the water. Some is lost, only a step's pours add any, and a plant that has
// none goes dormant.
spec fn lost_water(later: Pot, earlier: Pot, deeds: [Deed]) -> Bool {
  all_water(later)
      <= max(0, all_water(earlier) - least_loss) + pours_made(deeds) * 50 * drops_per_ml
    and water_to_come(later) <= water_to_come(earlier)
    and (if all_water(earlier) == 0 { later.plant.is_dormant() })
}
