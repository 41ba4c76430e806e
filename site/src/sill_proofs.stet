// Rules about several calls in a row. The page calls none of these, and they're here to be proved.
part of sill

// Any sill that can be read is safe to play, whatever the clock says, until it's a thousand times
// as old as a save may be.
pub fn play_is_safe(
  edit sill: Sill,
  real_ms: SafeInt,
  ticks: Ticks,
  species: Species,
  care: Care,
  draft: Draft,
) {
  require sill.now + ticks <= 1000 * oldest_save
  claim never panics
  claim terminates

  if sill.is_behind(real_ms) { sill.catch_up(real_ms) }
  sill.tend(species, care)
  sill.begin(draft)
  sill.pass(ticks)
  sill.drop_plan(species)
}

// Looking in doesn't keep a plant awake. The page may catch up at any times during the 30 days, in
// any order, and may run its time-lapse after each.
pub fn looking_in_is_leaving_alone(
  edit sill: Sill,
  left_ms: SafeInt,
  looks: [(SafeInt, Ticks)],
  back_ms: SafeInt,
) {
  claim if back_ms - left_ms >= 30 * 24h.ms() {
    every pot in sill.pots { pot.plant.is_dormant() }
  }

  sill.catch_up(left_ms)
  spec left = sill
  for (real_ms, lapsed) in looks {
    invariant sill.now >= left.now and is_nearer_sleep(sill, left)
    invariant sill.settled_ms is some(ms) and ms <= left_ms + (sill.now - left.now) * ms_per_tick

    sill.catch_up(real_ms)
    sill.pass(lapsed)
  }

  sill.catch_up(back_ms)
}

// Watching is the same as staying away. However the time is cut up, by the page catching up or by
// its time-lapse, each pot ends where `left_for` says, which is what forecasts and previews show.
pub fn watching_is_staying_away(edit sill: Sill, looks: [(SafeInt, Ticks)]) {
  claim lived_each_tick(sill, old sill)

  for (real_ms, lapsed) in looks {
    // So far, it's as if the time had passed in one piece.
    invariant sill.now >= old sill.now and lived_each_tick(sill, old sill)

    spec before = sill
    sill.catch_up(real_ms)
    proof lives_add_up(sill, before, old sill)
    spec caught_up = sill
    sill.pass(lapsed)

    // The time-lapse adds on in the same way as real time does.
    proof lives_add_up(sill, caught_up, old sill)
  }
}

proof fn lives_add_up(last: Sill, midway: Sill, first: Sill) {
  require first.now <= midway.now <= last.now
  require lived_each_tick(midway, first) and lived_each_tick(last, midway)
  claim lived_each_tick(last, first)

  prove every i, pot in first.pots {
    left_for(pot, first.now, last.now - first.now) == last.pots[i]
  } by {
    time_adds_up(pot, first.now, midway.now - first.now, last.now - midway.now)
  }
}
