// A slow model of a plan: someone sits by a pot that has none, and does each step by hand as
// README.md describes it. It has its own numbers, so that a slip in the pot's steps can't change
// it.
import ../plan { Step }
import ../pot { Care, Deed, Pot }
import ../rig { Rig, drops_per_ml }
import ../species { Species }

pub fn watered(species: Species, start: Rig, pours: Int) -> Pot {
  var pot = Pot(species)
  arrange_by_hand(edit pot, start)
  for _ in 0..pours { pot.tend(:pour) }
  pot
}

fn arrange_by_hand(edit pot: Pot, next: Rig) {
  for care in [Care.saucer(next.saucer), :wicks(next.wicks), :cover(next.cover)] { pot.tend(care) }
}

// `list` has the steps still to do, and `diary` those that have been done.
pub data Sitter { pot: Pot, list: List<Step>, has_seen_green: Bool = false, diary: List<Deed> = [] }

pub fn Sitter.sit_through(edit self, now: Int) {
  @pot.pass(now, 1)
  if @pot.plant.is_dormant() { @list = [] }
  is_green = @pot.plant.moisture() >= 6000
  if is_green { @has_seen_green = true }
  for step in copy @list {
    holds = match step.cue {
      :ripe => @pot.plant.bud() >= 5000
      :empty => @pot.water == 0
      :faded => @has_seen_green and not is_green
      :at(hour) => now + 1 >= hour
    }

    if not holds { return }
    held = @pot.water
    arrange_by_hand(edit @pot, step.rig)
    var spilled: Int = held - @pot.water
    for _ in 0..step.pours {
      spilled += max(0, @pot.water + (50 - step.rig.saucer.ml) * drops_per_ml)
      @pot.tend(:pour)
    }

    @diary.push(Deed { at: now + 1, pours: step.pours, spilled })
    _ = @list.remove(0)
  }
}

// What hands would do, if they made every pour on the list.
pub fn by_hand(pot: Pot, list: List<Step>, from: Int) -> (Sitter, Int) {
  var sitter = Sitter { pot, list }, ticks = 0
  while not sitter.pot.plant.is_dormant() {
    sitter.sit_through(from + ticks)
    ticks += 1
  }

  (sitter, ticks)
}
