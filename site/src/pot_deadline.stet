// The 30 days. A plant that's left alone has to be dormant by then, so a plan whose refills would
// keep it awake for longer holds back its last pours.
part of pot

// Left alone, every plant is dormant after this long.
pub const longest_goodbye = 30 * ticks_per_day

type Untended = Int where 0 <= it <= longest_goodbye

// What's left of the 30 days since a person last changed the pot.
fn Pot.ticks_left(self) -> Ticks { longest_goodbye - @untended }

// Only a plan that pours needs its days counted, so any other is saved just as it used to be.
fn Pot.is_counting_days(self) -> Bool { @untended > 0 or pours_in(@steps) > 0 }

// Refills can keep a plant awake for more than 30 days. Those days come first, so this finds the
// most pours that the plan has time for, which for most plans is all of them.
fn Pot.pours_allowed(self, now: Ticks) -> Int {
  require not @plant.is_dormant() and @fits_date(now)
  claim never panics
  claim 0 <= result <= pours_in(@steps)
  claim result == 0 or ends_within(self, now, result, @ticks_left())
  claim every more in result + 1..pours_in(@steps) + 1 {
    not ends_within(self, now, more, @ticks_left())
  }

  for allowed in reverse 1..=pours_in(@steps) {
    if @would_end_in_time(now, allowed) { return allowed }
  }

  0
}

fn Pot.would_end_in_time(self, now: Ticks, allowed: Int) -> Bool {
  require not @plant.is_dormant() and @fits_date(now) and 0 <= allowed <= pours_in(@steps)
  claim never panics
  claim result == ends_within(self, now, allowed, @ticks_left())

  var future = copy self, left = allowed
  for passed in 0..@ticks_left() {
    invariant not future.plant.is_dormant() and 0 <= left <= pours_in(future.steps)
    invariant (future.plant.spell?.green_ticks else 0) <= now + passed
    invariant ends_within(self, now, allowed, @ticks_left())
      == ends_within(future, now + passed, left, @ticks_left() - passed)

    _ = future.do_steps(now + passed, edit left)
    future.live(now + passed)
    if future.plant.is_dormant() { return true }
  }

  false
}

// The same for any number of ticks, and a pot that has yet to do this tick's steps.
spec fn ends_within(pot: Pot, now: Int, allowed: Int, ticks: Int) -> Bool {
  if pot.plant.is_dormant() { return true }
  if ticks <= 0 or not (0 <= allowed <= pours_in(pot.steps)) { return false }
  date = Ticks.of(now) else return false
  stepped(pot, date, allowed) is some((done, left))
    and lived(done, date) is some(next)
    and ends_within(next, now + 1, left, ticks - 1)
}

// Whether a plant would be dormant by the end of its 30 days, if its plan made that many pours.
spec fn has_time_for(pot: Pot, now: Int, allowed: Int) -> Bool {
  date = Ticks.of(now) else return false
  pot.ticks_left() > 0
    and lived(pot, date) is some(next)
    and ends_within(next, now + 1, allowed, pot.ticks_left() - 1)
}

// Whether some number of a plan's pours would leave its plant dormant by the end of its 30 days.
spec fn can_end_in_time(pot: Pot, now: Int) -> Bool {
  opaque
  any allowed in 0..pours_in(pot.steps) + 1 { has_time_for(pot, now, allowed) }
}

// The same, for a pot that has lived through a tick and has yet to do its steps.
spec fn could_end_in_time(pot: Pot, now: Int) -> Bool {
  any allowed in 0..pours_in(pot.steps) + 1 { ends_within(pot, now, allowed, pot.ticks_left()) }
}

// The longest that a plant could stay awake: on the water that it has, or else, if its plan pours,
// for the rest of its 30 days. Every tick brings this down, so it doesn't matter in how many pieces
// the time passes.
pub spec fn most_ticks_awake(pot: Pot, now: Int) -> Int {
  claim 0 <= result <= longest_goodbye and (result == 0) == pot.plant.is_dormant()

  if pot.plant.is_dormant() { return 0 }
  on_its_water = all_water(pot).ceil_div(least_loss) + 1
  if not pot.is_counting_days() { return on_its_water }
  if can_end_in_time(pot, now) { pot.ticks_left() } else { max(pot.ticks_left(), on_its_water) }
}

// With no step due, doing the steps makes no difference to whether a plan can end in time.
proof fn goes_on_in_time(pot: Pot, now: Ticks) {
  require not pot.has_step_due(now)
  claim every allowed in 0..pours_in(pot.steps) + 1 {
    if not pot.plant.is_dormant() and ends_within(pot, now, allowed, pot.ticks_left()) {
      has_time_for(pot, now, allowed)
    }
  }

  claim if not pot.plant.is_dormant() and could_end_in_time(pot, now) { can_end_in_time(pot, now) }
}
