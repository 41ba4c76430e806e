// Rigs, plants and saves that several files' tests start from.
import json
import ../plant { Conditions, Level, Plant, full }
import ../rig { Rig }
import ../sill { Sill }

pub const open_rig = Rig { saucer: :tin, wicks: 2, cover: :off }
pub const gentle_rig = Rig { saucer: :clay, wicks: 1, cover: :ajar }
pub const shut_rig = Rig { saucer: :tin, wicks: 1, cover: :shut }

// This was played, and not written by hand. Its old Sanjeevani was kept just green in a dry wind,
// which leaves it with more strain than a scar takes.
pub const first_release: [u8] = embed "../golden/first_release.json"

// The page saved this before steps could pour, just after a plan with one step had been set.
pub const before_pours: [u8] = embed "../golden/before_pours.json"

// A whole cycle that fills the bud, and then loses this much moisture in each tick.
fn run_cycle(edit plant: Plant, loss: Level) {
  plant.wake()
  while plant.bud() < full { plant.live(Conditions { supply: full, loss: 0, light: 100 }) }
  while not plant.is_dormant() { plant.live(Conditions { supply: 0, loss, light: 0 }) }
}

// Its first cycle adds a whorl and two scars, its second thirteen scars, and its third a whorl.
pub fn veteran() -> Plant {
  var plant = Plant(:jericho)
  for loss in [75, 147, 50] { run_cycle(edit plant, loss) }
  plant
}

pub fn new_sill_with(part: Str, replacement: Str) -> Text {
  json.encode(Sill()).replace(part, replacement)
}

pub fn impossible_sills() -> List<Text> {
  [
    new_sill_with("jericho", "iwahiba"),
    new_sill_with(`"now":36`, `"now":9223372036854775800`),
    new_sill_with(`"now":36`, `"now":36,"settled_ms":9223372036854775800`),
    new_sill_with(`"now":36`, `"now":36,"settled_ms":-9223372036854775800`),
  ]
}
