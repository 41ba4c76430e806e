// Time passing for a pot, a tick at a time.
part of pot

// Nothing overflows before this date, which is some 250 billion years away.
const end_of_time = 1 << 53

// Nothing overflows in a tick at such a date.
fn Pot.fits_date(self, now: Ticks) -> Bool {
  (@plant.spell?.green_ticks else 0) <= now <= end_of_time
}

// Lives through the tick that begins at `now`, and returns the steps that were done at its end.
pub fn Pot.tick(edit self, now: Ticks) -> List<Deed> {
  require @fits_date(now) and now < end_of_time
  claim never panics
  claim aged_one_tick(@plant, old @plant, now)
  claim lost_water(self, old self, result)
  claim kept_to_plan(self, old self) and ended_with_due_steps(self, old self, result, now + 1)
  claim kept_to_deadline(self, old self, result, now)
  claim if old @is_still() { identical(self, old self) }

  @live(now)
  proof living_uses_a_tick(self, old self, now)
  @do_steps_in_time(now + 1)
}

// Lets some ticks pass, the first of which is at `from`.
pub fn Pot.pass(edit self, from: Ticks, ticks: Ticks) {
  require (@plant.spell?.green_ticks else 0) <= from and from + ticks <= end_of_time
  claim never panics
  claim kept_to_plan(self, old self)
  claim if old @plant.is_dormant() { identical(@plant, old @plant) }
  claim grew_from(@plant, old @plant)
  claim @plant.sugar >= old @plant.sugar
  claim time_green(@plant) <= time_green(old @plant) + ticks
  claim water_to_come(self) <= water_to_come(old self)
  claim most_ticks_awake(self, from + ticks) <= max(0, most_ticks_awake(old self, from) - ticks)
  claim if ticks >= longest_goodbye { @plant.is_dormant() }
  claim left_for(old self, from, ticks) == self
  claim if dries_gently(old self, from, ticks) { @plant.scars == old @plant.scars }

  for passed in 0..ticks {
    // Each tick brings the plant nearer to sleep, whatever its steps pour.
    invariant most_ticks_awake(self, from + passed)
      <= max(0, most_ticks_awake(old self, from) - passed)
    invariant left_for(old self, from, passed) == self
    invariant if dries_gently(old self, from, ticks) { @plant.scars == old @plant.scars }

    if @is_still() {
      proof stays_still(old self, from, passed, ticks)
      return
    }

    _ = @tick(from + passed)
  }
}

// Whether more time would change nothing at all.
fn Pot.is_still(self) -> Bool { @plant.is_dormant() and @water == 0 }

// What a tick may do to a plant.
spec fn aged_one_tick(later: Plant, earlier: Plant, now: Ticks) -> Bool {
  is_dark = weather.air_at(now).light == 0
  grew_from(later, earlier)
    and paid_for_haste(later, earlier)
    and time_green(later) <= time_green(earlier) + 1
    and later.sugar >= earlier.sugar
    and (if earlier.is_dormant() { identical(later, earlier) })
    and (if haste(later, earlier) == 0 { later.scars == earlier.scars })
    and (if not later.is_dormant() { later.whorls == earlier.whorls })
    and (if is_dark {
      later.sugar == earlier.sugar and later.bud() <= earlier.bud()
    })
}
