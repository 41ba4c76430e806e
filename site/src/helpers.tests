// Plants with a known past, for the tests of other files.
import ./plant { Conditions, Level, Plant, full }

// A whole cycle that fills the bud, and then loses this much moisture in each tick.
pub fn run_cycle(edit plant: Plant, loss: Level) {
  plant.wake()
  while plant.bud() < full { plant.live(Conditions { supply: full, loss: 0, light: 100 }) }
  while not plant.is_dormant() { plant.live(Conditions { supply: 0, loss, light: 0 }) }
}

// Its first cycle adds a whorl and two scars, its second fifteen scars, and its third a whorl.
pub fn veteran() -> Plant {
  var plant = Plant(:jericho)
  for loss in [75, 147, 50] { run_cycle(edit plant, loss) }
  plant
}
