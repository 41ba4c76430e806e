// Leaving for three months: what that would do to each plant, and when it may go ahead.
import ./plant { Level, Plant }
import ./pot { left_for }
import ./sill { Sill }
import ./weather { ticks_per_day }

const length = 90 * ticks_per_day

// `whorl` is the size of the one that the plant would add, and `scars` counts only new ones.
pub type Fate = unchanged | curls_up(whorl: Level?, scars: Int)

// What leaving would do to each plant, in the order of the pots.
pub fn fates(sill: Sill) -> List<Fate> {
  claim result.size == sill.pots.size
  claim every i, pot in sill.pots {
    left_for(pot, sill.now, length) is some(end) and came_true(result[i], end.plant, pot.plant)
  }

  var future = copy sill
  future.pass(length)
  List.filled_by(sill.pots.size, i => fate_of(future.pots[i].plant, sill.pots[i].plant))
}

fn fate_of(later: Plant, earlier: Plant) -> Fate {
  if earlier.is_dormant() { return :unchanged }
  :curls_up(later.new_whorl(earlier), later.new_scars(earlier))
}

fn Fate.is_costly(self) -> Bool {
  self is :curls_up(whorl, scars) and (whorl is none or scars > 0)
}

// `agreed` has the fates that the person said yes to, or none if they haven't been asked. The sill
// may have changed since they were shown, so they're worked out again here.
pub fn leave(edit sill: Sill, agreed: List<Fate>?) {
  claim has_left(sill, old sill) or identical(sill, old sill)

  // Unasked, it goes ahead just if no plant would be the worse for it.
  claim if agreed is none {
    has_left(sill, old sill) == every pot in old sill.pots {
      left_for(pot, old sill.now, length) is some(end) and is_unharmed(end.plant, pot.plant)
    }
  }

  claim if has_left(sill, old sill) and agreed is none {
    every i, pot in old sill.pots { is_unharmed(sill.pots[i].plant, pot.plant) }
  }

  // Once asked, it goes ahead just if what was shown is still so, and then that's what it does.
  claim if agreed is some(shown) { has_left(sill, old sill) == (shown == fates(old sill)) }
  claim if has_left(sill, old sill) and agreed is some(shown) {
    every i, pot in old sill.pots { came_true(shown[i], sill.pots[i].plant, pot.plant) }
  }

  due = fates(sill)
  may_go = if agreed is some(shown) { shown == due } else { not due.any(Fate.is_costly) }
  if may_go { sill.pass(length) }
}

spec fn has_left(later: Sill, earlier: Sill) -> Bool { later.now == earlier.now + 90 * 24 * 4 }

// It has no new scar, and if it was awake, it has a new whorl.
spec fn is_unharmed(later: Plant, earlier: Plant) -> Bool {
  later.scars == earlier.scars and (earlier.is_dormant() or later.whorls.size > earlier.whorls.size)
}

spec fn came_true(fate: Fate, later: Plant, earlier: Plant) -> Bool {
  :curls_up(whorl, scars) = fate else return later == earlier
  not earlier.is_dormant()
    and later.is_dormant()
    and later.scars.size == earlier.scars.size + scars
    and if whorl is some(size) {
      later.whorls.size > earlier.whorls.size and later.whorls[earlier.whorls.size].size == size
    } else {
      later.whorls == earlier.whorls
    }
}
