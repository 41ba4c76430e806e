import ./helpers/samples { veteran }
import ./plant { Conditions }

fn tip(frond: Frond, moisture: F64) -> Point { frond.joints(moisture)[joints_per_frond - 1].to }

test "a dry frond curls back over the crown, and a wet one lies out flat" {
  oldest = fronds(Plant(:jericho))[0]
  (dry, wet) = (tip(oldest, 0.0), tip(oldest, 1.0))
  expect dry.x.hypot(dry.z) < 0.15 and dry.y > 0.5
  expect wet.x.hypot(wet.z) > 0.9 and wet.y < 0.15
}

test "no joint is wetter than the one below it" {
  moisture = F64(each(0..=20)) / 20.0
  for frond in fronds(veteran()) {
    wetness = frond.joints(moisture).map(joint => joint.wetness)
    for i in 1..wetness.size { expect wetness[i] <= wetness[i - 1] }
    if moisture == 0.0 or moisture == 1.0 { expect wetness.all(each_one => each_one == moisture) }
  }
}

test "a scarred frond keeps its scar and its bearing as the spiral grows" {
  (then, now) = (fronds_after(veteran(), 1), fronds(veteran()))
  expect (then.size, now.size) == (24, 32)
  expect then.filter(frond => frond.scars > 0).map(frond => frond.number) == [0, 5]
  for number in [0, 5] {
    (before, after) = (tip(then[number], 1.0), tip(now[number], 1.0))
    expect after.z.atan2(after.x).is_near(before.z.atan2(before.x), 1e-9)
    expect now[number].joints(1.0)[joints_per_frond - 1].is_scarred
  }

  expect now[24..].all(frond => frond.scars == 0)
}

test "new fronds are drawn from the first tick after waking is repaid" {
  var plant = Plant(:jericho)
  plant.wake()
  for tick in 1..=21 {
    plant.live(Conditions { supply: full, loss: 0, light: 100 })
    expect fronds(plant).size == (if tick <= 20 { 16 } else { 24 })
  }
}

test "only a cycle that added a whorl has new fronds" {
  counts = [0, 1, 2, 3].map(cycle => fronds_after(veteran(), cycle).count(frond => frond.is_new))
  expect counts == [0, 8, 0, 8]
}

fn shapes(all: [Frond]) -> List<Frond> { all.map(frond => Frond { ..frond, is_new: false }) }

test "the replay has the fronds that were on the sill after each cycle" (cycles: List<(u8, u8)>) {
  var plant = Plant(:iwahiba)
  var seen: List<List<Frond>> = [fronds(plant)]
  for (sunny_ticks, haste) in cycles {
    plant.wake()
    for _ in 0..sunny_ticks { plant.live(Conditions { supply: full, loss: 0, light: 100 }) }
    while not plant.is_dormant() {
      plant.live(Conditions { supply: 0, loss: 40 + Int(haste) / 4, light: 0 })
    }

    seen.push(fronds(plant))
  }

  // A cycle that's still going, with its bud and its scar, is no part of the replay.
  plant.wake()
  for _ in 0..100 { plant.live(Conditions { supply: full, loss: 0, light: 100 }) }
  plant.live(Conditions { supply: 0, loss: 5000, light: 0 })
  for cycle, then in seen { expect shapes(fronds_after(plant, cycle)) == then }
}
