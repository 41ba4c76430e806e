// Time passing for a pot, a tick at a time.
part of pot

// Nothing overflows before this date, which is some 250 billion years away.
const end_of_time = 1 << 53

// Nothing overflows in a tick at such a date.
fn Pot.fits_date(self, now: Ticks) -> Bool {
  (@plant.spell?.green_ticks else 0) <= now <= end_of_time
}

// Lives through the tick that begins at `now`, and returns the steps that were done at its end.
pub fn Pot.tick(edit self, now: Ticks) -> List<Deed> {
  require @fits_date(now) and now < end_of_time
  claim never panics
  claim if old @plant.is_dormant() { identical(@plant, old @plant) }
  claim grew_from(@plant, old @plant)
  claim time_green(@plant) <= time_green(old @plant) + 1
  claim paid_for_haste(@plant, old @plant)
  claim if haste(@plant, old @plant) == 0 { @plant.scars == old @plant.scars }
  claim @plant.is_dormant() or @plant.whorls == old @plant.whorls
  claim @plant.sugar >= old @plant.sugar
  claim weather.air_at(now).light > 0
    or (@plant.sugar == old @plant.sugar and @plant.bud() <= old @plant.bud())
  claim all_water(self)
    <= max(0, all_water(old self) - least_loss) + pours_made(result) * 50 * drops_per_ml
  claim water_to_come(self) <= water_to_come(old self)
  claim most_ticks_awake(self, now + 1) <= max(0, most_ticks_awake(old self, now) - 1)
  claim if all_water(old self) == 0 { @plant.is_dormant() }
  claim if old @is_still() { identical(self, old self) }
  claim kept_to_plan(self, old self)
  claim if @plant.is_dormant() {
    @rig == old @rig and result.is_empty()
  } else {
    result.size == old @steps.size - @steps.size
      and did_what_was_due(self, old @steps, result, now + 1)
  }

  // A plan that has time for all of its pours makes them, and goes on having time for the rest.
  claim if has_time_for(old self, now, pours_in(old @steps)) {
    poured_in_full(old @steps, result)
      and (pours_in(@steps) == 0 or has_time_for(self, now + 1, pours_in(@steps)))
  }

  @live(now)

  // If the plan could end in time, it still can, with a tick less to do it in.
  prove lived(old self, now) == self
  spec midway = self
  prove if not @plant.is_dormant() and old @is_counting_days() {
    @ticks_left() == max(0, old @ticks_left() - 1) and @steps == old @steps and @untended > 0
  }

  prove if not @plant.is_dormant() and old @is_counting_days() and can_end_in_time(old self, now) {
    could_end_in_time(self, now + 1)
  }

  if not @has_step_due(now + 1) {
    proof goes_on_in_time(self, now + 1)
    return []
  }

  var allowed = @pours_allowed(now + 1)
  spec chosen = allowed
  prove if chosen > 0 or could_end_in_time(self, now + 1) {
    ends_within(self, now + 1, chosen, @ticks_left())
  }

  deeds = @do_steps(now + 1, edit allowed)

  // Either the rest of the plan is known to end in time, or nothing was poured.
  prove stepped(midway, now + 1, chosen) == (self, allowed)
  prove if ends_within(midway, now + 1, chosen, @ticks_left()) {
    has_time_for(self, now + 1, allowed)
  }

  prove if chosen > 0 or could_end_in_time(midway, now + 1) { can_end_in_time(self, now + 1) }
  prove if chosen == 0 { pours_made(deeds) == 0 and @water <= midway.water }
  deeds
}

// Lets some ticks pass, the first of which is at `from`.
pub fn Pot.pass(edit self, from: Ticks, ticks: Ticks) {
  require (@plant.spell?.green_ticks else 0) <= from and from + ticks <= end_of_time
  claim never panics
  claim kept_to_plan(self, old self)
  claim if old @steps.is_empty() { @rig == old @rig }
  claim if old @plant.is_dormant() { identical(@plant, old @plant) }
  claim grew_from(@plant, old @plant)
  claim @plant.sugar >= old @plant.sugar
  claim time_green(@plant) <= time_green(old @plant) + ticks
  claim water_to_come(self) <= water_to_come(old self)
  claim most_ticks_awake(self, from + ticks) <= max(0, most_ticks_awake(old self, from) - ticks)
  claim if ticks >= longest_goodbye { @plant.is_dormant() }
  claim left_for(old self, from, ticks) == self
  claim if dries_gently(old self, from, ticks) { @plant.scars == old @plant.scars }

  for passed in 0..ticks {
    // Each tick brings the plant nearer to sleep, whatever its steps pour.
    invariant most_ticks_awake(self, from + passed)
      <= max(0, most_ticks_awake(old self, from) - passed)
    invariant left_for(old self, from, passed) == self
    invariant if dries_gently(old self, from, ticks) { @plant.scars == old @plant.scars }

    if @is_still() {
      proof stays_still(old self, from, passed, ticks)
      return
    }

    _ = @tick(from + passed)
  }

  prove most_ticks_awake(old self, from) <= longest_goodbye
  prove most_ticks_awake(self, from + ticks) <= max(0, most_ticks_awake(old self, from) - ticks)
}

// Whether more time would change nothing at all.
fn Pot.is_still(self) -> Bool { @plant.is_dormant() and @water == 0 }
