// The 30 days. A plant that's left alone has to be dormant by then, so a plan whose refills would
// keep it awake for longer holds back its last pours.
part of pot

pub const longest_goodbye = 30 * ticks_per_day

// How many ticks of the 30 days have been used.
type Untended = Int where 0 <= it <= longest_goodbye

fn Pot.ticks_left(self) -> Ticks { longest_goodbye - @untended }

fn Pot.restart_days(edit self) { @untended = 0 }

fn Pot.count_tick(edit self) {
  proved require not @plant.is_dormant()

  if @is_counting_days() { @untended = min(@untended + 1, longest_goodbye) }
}

// No saucer lasts 30 days without a refill, so the count runs only for a plan that pours. It goes
// on after that plan's last pour.
fn Pot.is_counting_days(self) -> Bool { @untended > 0 or pours_in(@steps) > 0 }

// Does the steps that are due, with as many of their pours as there's time for.
fn Pot.do_steps_in_time(edit self, now: Ticks) -> List<Deed> {
  require @fits_date(now)
  claim never panics
  claim only_did_steps(self, old self, result)
  claim @plant.is_dormant() or poured_in_time(self, old self, result, now)

  if not @has_step_due(now) {
    proof steps_took_no_time(self, now)
    return []
  }

  var allowed = @pours_allowed(now)
  spec chosen = allowed
  deeds = @do_steps(now, edit allowed)

  // The rest of the plan goes just as it did when it was tried out.
  prove stepped(old self, now, chosen) == (self, allowed)
  prove if sleeps_within(old self, now, chosen, @ticks_left()) {
    meets_deadline(self, now, allowed)
  }

  deeds
}

// The most pours that the plan has time for, which for most plans is all of them.
fn Pot.pours_allowed(self, now: Ticks) -> Int {
  require not @plant.is_dormant() and @fits_date(now)
  claim never panics
  claim 0 <= result <= pours_in(@steps)
  claim result == 0 or sleeps_within(self, now, result, @ticks_left())
  claim every more in result + 1..pours_in(@steps) + 1 {
    not sleeps_within(self, now, more, @ticks_left())
  }

  for allowed in reverse 1..=pours_in(@steps) {
    if @can_afford(now, allowed) { return allowed }
  }

  0
}

// Tries out that many pours on a copy, to see whether it's dormant before its days run out.
fn Pot.can_afford(self, now: Ticks, allowed: Int) -> Bool {
  require not @plant.is_dormant() and @fits_date(now) and 0 <= allowed <= pours_in(@steps)
  claim never panics
  claim result == sleeps_within(self, now, allowed, @ticks_left())

  var future = copy self, left = allowed
  for passed in 0..@ticks_left() {
    invariant not future.plant.is_dormant() and 0 <= left <= pours_in(future.steps)
    invariant (future.plant.spell?.green_ticks else 0) <= now + passed
    invariant sleeps_within(self, now, allowed, @ticks_left())
      == sleeps_within(future, now + passed, left, @ticks_left() - passed)

    _ = future.do_steps(now + passed, edit left)
    future.live(now + passed)
    if future.plant.is_dormant() { return true }
  }

  false
}

// The rest says what the claims mean, and never runs. A tick has two halves: the pot lives through
// it, and then does its steps. `sleeps_within` is asked of a pot between the halves, and the next
// three of one between ticks.

// Whether a plant would be dormant within some ticks, if its plan made that many pours.
spec fn sleeps_within(pot: Pot, now: Int, allowed: Int, ticks: Int) -> Bool {
  if pot.plant.is_dormant() { return true }
  if ticks <= 0 or not (0 <= allowed <= pours_in(pot.steps)) { return false }
  date = Ticks.of(now) else return false
  stepped(pot, date, allowed) is some((done, left))
    and lived(done, date) is some(next)
    and sleeps_within(next, now + 1, left, ticks - 1)
}

// Whether it would be dormant by the end of its 30 days, if its plan made that many pours.
spec fn meets_deadline(pot: Pot, now: Int, allowed: Int) -> Bool {
  date = Ticks.of(now) else return false
  pot.ticks_left() > 0
    and lived(pot, date) is some(next)
    and sleeps_within(next, now + 1, allowed, pot.ticks_left() - 1)
}

// Whether it would miss that deadline, however many pours were held back.
spec fn must_overrun(pot: Pot, now: Int) -> Bool {
  opaque
  not any allowed in 0..pours_in(pot.steps) + 1 { meets_deadline(pot, now, allowed) }
}

// The longest that a plant could stay awake: on the water that it has, or else, if its plan pours,
// for the rest of its 30 days. Every tick brings this down, so it doesn't matter in how many pieces
// the time passes.
pub spec fn most_ticks_awake(pot: Pot, now: Int) -> Int {
  claim 0 <= result <= longest_goodbye and (result == 0) == pot.plant.is_dormant()

  if pot.plant.is_dormant() { return 0 }
  on_its_water = all_water(pot).ceil_div(least_loss) + 1
  if not pot.is_counting_days() { return on_its_water }
  if must_overrun(pot, now) { max(pot.ticks_left(), on_its_water) } else { pot.ticks_left() }
}

// What a tick does to the 30 days. The plant is nearer to sleep, and a plan that had time for all
// of its pours holds none back.
spec fn kept_to_deadline(later: Pot, earlier: Pot, deeds: [Deed], now: Int) -> Bool {
  most_ticks_awake(later, now + 1) <= max(0, most_ticks_awake(earlier, now) - 1)
    and if meets_deadline(earlier, now, pours_in(earlier.steps)) {
      holds_nothing_back(later, earlier, deeds, now + 1)
    }
}

// Steps leave the plant and its days alone, and add only the water of the pours that they use up.
spec fn only_did_steps(later: Pot, earlier: Pot, deeds: [Deed]) -> Bool {
  identical(later.plant, earlier.plant)
    and later.untended == earlier.untended
    and later.water <= earlier.water + pours_made(deeds) * 50 * drops_per_ml
    and 0 <= pours_made(deeds) <= pours_in(earlier.steps) - pours_in(later.steps)
}

// A plan is left to overrun only if it had no chance, and then it pours nothing. If it had time for
// all of its pours, none is held back.
spec fn poured_in_time(later: Pot, earlier: Pot, deeds: [Deed], now: Int) -> Bool {
  (chosen, ticks) = (pours_in(earlier.steps), earlier.ticks_left())
  had_a_chance = any allowed in 0..chosen + 1 { sleeps_within(earlier, now, allowed, ticks) }
  (if must_overrun(later, now) { not had_a_chance and pours_made(deeds) == 0 })
    and (if sleeps_within(earlier, now, chosen, ticks) {
      holds_nothing_back(later, earlier, deeds, now)
    })
}

// The steps that were just done made all their pours, and there's time for all of the rest.
spec fn holds_nothing_back(later: Pot, earlier: Pot, deeds: [Deed], now: Int) -> Bool {
  poured_in_full(earlier.steps, deeds)
    and (pours_in(later.steps) == 0 or meets_deadline(later, now, pours_in(later.steps)))
}

// With no step due, a pot is the same between a tick's halves as it is at that tick's end.
proof fn steps_took_no_time(pot: Pot, now: Ticks) {
  require not pot.has_step_due(now)
  claim every allowed in 0..pours_in(pot.steps) + 1 {
    if not pot.plant.is_dormant() and sleeps_within(pot, now, allowed, pot.ticks_left()) {
      meets_deadline(pot, now, allowed)
    }
  }
}

// A plan that could meet its deadline before a tick's first half still can, with a tick less to go.
proof fn living_uses_a_tick(later: Pot, earlier: Pot, now: Ticks) {
  require lived(earlier, now) == later

  spec is_counted = not later.plant.is_dormant() and earlier.is_counting_days()
  claim if is_counted {
    later.ticks_left() == max(0, earlier.ticks_left() - 1)
      and later.steps == earlier.steps
      and later.untended > 0
  }

  claim if is_counted and not must_overrun(earlier, now) {
    any allowed in 0..pours_in(later.steps) + 1 {
      sleeps_within(later, now + 1, allowed, later.ticks_left())
    }
  }
}
