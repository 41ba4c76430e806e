// Looking after a plant, by hand or with a plan.
import ./draft { Preview }
import ./home
import ./plan { Draft }
import ./pot { Care }
import ./timekeeper
import ./watering_can

pub fn tend(care: Care) {
  timekeeper.catch_up()
  if care == :pour and not home.pot.is_full() { watering_can.hold_over(home.chosen) }
  target = home.chosen
  _ = home.change_sill(it => it.tend(target, care))
}

// Returns false, and sets nothing, if the draft would no longer do what was shown.
pub fn set_plan(drafted: Draft, shown: Preview) -> Bool {
  timekeeper.catch_up()
  home.change_sill(it => draft.set(edit it, drafted, shown)).answer
}

pub fn drop_plan() {
  timekeeper.catch_up()
  target = home.chosen
  _ = home.change_sill(it => it.drop_plan(target))
}
