// Trying out a plan before it costs anything, and setting it.
import ./forecast { Forecast }
import ./plan { Draft }
import ./pot { left_for }
import ./rig { drops_per_ml }
import ./sill { Sill, began_as_drafted }
import ./species { Species }

// What setting a draft would do. `spilled` is the water that its start would spill.
pub data Preview { spilled: Int, ahead: Forecast }

// A draft of the rig and the steps that a plant already has.
pub fn of(sill: Sill, species: Species) -> Draft {
  pot = sill.pot(species)
  Draft { species, rig: pot.rig, pours: 0, steps: pot.steps }
}

pub fn preview(sill: Sill, draft: Draft) -> Preview {
  var pot = sill.pot(draft.species)
  spilled = pot.begin(draft)
  Preview { spilled, ahead: forecast.of(pot, sill.now) }
}

// The sill may have changed since the preview was shown, so it's worked out again here. Returns
// false, and sets nothing, if it's out of date.
pub fn set(edit sill: Sill, draft: Draft, shown: Preview) -> Bool {
  spec is_current = shown == preview(old sill, draft)
  claim result == is_current
  claim if is_current { began_as_drafted(sill, old sill, draft) } else { identical(sill, old sill) }

  // The plant's own forecast is then the one that was shown, and the start spilled what it said.
  spec earlier = old sill.pot(draft.species)
  claim if is_current {
    forecast.of(sill.pot(draft.species), sill.now) == shown.ahead
  }

  claim if is_current {
    shown.spilled + sill.pot(draft.species).water == earlier.water + draft.pours * 50 * drops_per_ml
  }

  // Left alone, it gets no scar that wasn't shown, and misses no whorl that was.
  claim if is_current {
    left_for(sill.pot(draft.species), sill.now, shown.ahead.moistures.size - 1) is some(end)
      and end.plant.is_dormant()
      and end.plant.scars.size == earlier.plant.scars.size + shown.ahead.scars
      and end.plant.whorls.get(earlier.plant.whorls.size)?.size == shown.ahead.whorl
  }

  if shown != preview(sill, draft) { return false }
  sill.begin(draft)
  true
}
