fn soaked() -> Plant {
  var plant = Plant(:jericho)
  soak(edit plant)
  plant
}

fn soak(edit plant: Plant) {
  plant.wake()
  plant.live(Conditions { supply: full, loss: 0, light: 0 })
}

// Each tick of this makes 150 sugar.
fn sun(edit plant: Plant, ticks: Int) {
  for _ in 0..ticks { plant.live(Conditions { supply: 0, loss: 0, light: 100 }) }
}

fn dry(edit plant: Plant, loss: Level) {
  while not plant.is_dormant() { plant.live(Conditions { supply: 0, loss, light: 0 }) }
}

test "waking is paid for once, and repaid before the bud starts" {
  var plant = soaked()
  plant.wake()
  expect plant.sugar == 7000
  sun(edit plant, 20)
  expect (plant.sugar, plant.bud()) == (full, 0)
  sun(edit plant, 1)
  expect plant.bud() == 150
}

test "a plant that isn't green makes no sugar" {
  var plant = Plant(:jericho)
  plant.wake()
  plant.live(Conditions { supply: 5999, loss: 0, light: 100 })
  expect plant.sugar == 7000
  plant.live(Conditions { supply: 1, loss: 0, light: 100 })
  expect plant.sugar == 7150
}

test "however long the green spell, it adds one whorl, and only on curling up" {
  var plant = soaked()
  sun(edit plant, 5000)
  expect plant.whorls.size == 2
  dry(edit plant, 68)
  expect plant.whorls[2..] == [Whorl { cycle: 1, size: full }]
  expect plant.scars.is_empty()
}

test "an unripe bud adds no whorl" {
  var plant = soaked()
  sun(edit plant, 53)
  dry(edit plant, 50)
  expect plant.cycles == [Cycle { green_ticks: 134, was_repaid: true, bud: 4950 }]
  expect plant.whorls.size == 2
}

test "drying too fast scars tips and shrinks the bud, and the scars outlast new growth" {
  var plant = soaked()
  sun(edit plant, 100)

  // While it curls, 48 ticks are each 57 over the tolerance, which is 2,736 strain.
  dry(edit plant, 125)
  scars = copy plant.scars
  expect Set.of(scars.map(scar => scar.frond)).size == 10
  expect plant.cycles[0].bud == 2000

  soak(edit plant)
  sun(edit plant, 100)
  dry(edit plant, 50)
  expect plant.whorls.size == 3 and plant.scars == scars
  expect (plant.scars_from(1), plant.scars_from(2)) == (10, 0)
}

test "a plant that has spent all its sugar still wakes, and refills its store before it buds" {
  var plant = Plant(:jericho)
  for left in [7000, 4000, 1000, 0, 0] {
    soak(edit plant)
    dry(edit plant, 50)
    expect plant.sugar == left
  }

  soak(edit plant)
  sun(edit plant, 67)
  expect (plant.sugar, plant.bud()) == (full, 50)
}

expect [2, 3, 12, 500].map(whorls => waking_cost(whorls)) == [3000, 3200, 5000, 5000]

test "each species bears just its tolerance, and each of ten whorls makes it harder to keep" {
  (species, tolerance, thirst) =
    each((Species.jericho, 68, 100), (Species.iwahiba, 52, 85), (Species.sanjeevani, 80, 125))
  var plant = Plant(species)
  for age in [0, 1, 2, 3, 4, 5, 6, 7, 8, 9, 10, 10] {
    expect (plant.tolerance(), plant.thirst()) == (tolerance - age, thirst + 2 * age)
    soak(edit plant)
    sun(edit plant, 100)
    var hurried = copy plant
    dry(edit plant, tolerance - age)
    expect plant.scars.is_empty()

    // Once it has lost 4,000 it starts to curl, and each whole tick from then on adds 4 strain.
    loss = tolerance - age + 4
    dry(edit hurried, loss)
    expect hurried.scars.size == (10_000 / loss - 4000 / loss) * 4 / 250
  }
}
