// The terms that the claims about time are stated in, and their lemmas. The page runs none of this.
part of pot

// A claim can't call a method that edits, so these three return what `live`, `do_steps` and `tick`
// make of a copy. They always have an answer, but without the optionals, `Pot.tick` takes far
// longer to prove.
fn lived(pot: Pot, now: Ticks) -> Pot? {
  var next = copy pot
  next.live(now)
  next
}

fn stepped(pot: Pot, now: Ticks, allowed: Int) -> (Pot, Int)? {
  require 0 <= allowed <= pours_in(pot.steps)

  var next = copy pot, left = allowed
  _ = next.do_steps(now, edit left)
  (next, left)
}

fn ticked(pot: Pot, now: Ticks) -> Pot? {
  var next = copy pot
  _ = next.tick(now)
  next
}

// A pot after some ticks, taken one at a time, each in its own weather.
pub spec fn left_for(pot: Pot, from: Ticks, ticks: Int) -> Pot? {
  if ticks <= 0 { return pot }
  ticked(try left_for(pot, from, ticks - 1), try Ticks.of(from + ticks - 1))
}

// Time does the same in two pieces as in one.
pub proof fn time_adds_up(pot: Pot, from: Ticks, first: Ticks, second: Ticks) {
  claim if left_for(pot, from, first) is some(midway) and Ticks.of(from + first) is some(then) {
    left_for(pot, from, first + second) == left_for(midway, then, second)
  }

  if second > 0 { time_adds_up(pot, from, first, second - 1) }
}

proof fn stays_still(pot: Pot, from: Ticks, since: Ticks, until: Ticks) {
  require since <= until and from + until <= end_of_time
  require left_for(pot, from, since) is some(then) and then.is_still()
  claim every later in since..until + 1 { left_for(pot, from, later) == left_for(pot, from, since) }

  if since < until { stays_still(pot, from, since, until - 1) }
}

// Whether none of those ticks takes more moisture than the plant can bear.
pub spec fn dries_gently(pot: Pot, from: Ticks, ticks: Int) -> Bool {
  every tick in 0..ticks { is_gentle(pot, from, tick) }
}

spec fn is_gentle(pot: Pot, from: Ticks, tick: Int) -> Bool {
  if left_for(pot, from, tick) is some(before) and left_for(pot, from, tick + 1) is some(after) {
    haste(after.plant, before.plant) == 0
  } else {
    true
  }
}
