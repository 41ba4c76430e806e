// Rules about several calls in a row. The page calls none of these, and they're here to be proved.
part of sill

// Any sill that can be read is safe to play, whatever the clock says, until it's a thousand times
// as old as a save may be.
pub fn play_is_safe(edit sill: Sill, real_ms: SafeInt, ticks: Ticks, species: Species, care: Care) {
  require sill.now + ticks <= 1000 * oldest_save
  claim never panics
  claim terminates

  if sill.is_behind(real_ms) { sill.catch_up(real_ms) }
  sill.tend(species, care)
  sill.pass(ticks)
}

// Looking in doesn't keep a plant awake. The page may catch up at any times during the 30 days, in
// any order, and may run its time-lapse after each.
pub fn looking_in_is_leaving_alone(
  edit sill: Sill,
  left_ms: SafeInt,
  looks: [(SafeInt, Ticks)],
  back_ms: SafeInt,
) {
  claim if back_ms - left_ms >= 30 * 24h.ms() {
    every pot in sill.pots { pot.plant.is_dormant() }
  }

  sill.catch_up(left_ms)
  spec left = sill
  for (real_ms, lapsed) in looks {
    invariant sill.now >= left.now and is_nearer_sleep(sill, left)
    invariant sill.settled_ms is some(ms) and ms <= left_ms + (sill.now - left.now) * ms_per_tick

    sill.catch_up(real_ms)
    sill.pass(lapsed)
  }

  sill.catch_up(back_ms)
}
