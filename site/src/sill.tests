import ./helpers/samples { first_release }

const minute = 60_000

test "real time passes in whole ticks, and the minutes left over aren't lost" {
  var sill = Sill()
  for minutes in [1000, 1010, 1020, 1030] { sill.catch_up(minutes * minute) }
  expect sill.now == first_morning + 2
  expect not sill.is_behind(1044 * minute) and sill.is_behind(1045 * minute)
}

test "a clock that's set back neither rewinds the sill nor stops it" {
  var sill = Sill()
  for minutes in [1000, 100, 115] { sill.catch_up(minutes * minute) }
  expect sill.now == first_morning + 1
}

test "after a century, a watered plant has had one cycle and the others are untouched" {
  var sill = Sill()
  sill.catch_up(0)
  sill.tend(:iwahiba, :pour)
  sill.catch_up(100 * 365 * 24 * 60 * minute)
  expect sill.pots.map(pot => pot.plant.cycles.size) == [0, 1, 0]
  expect sill.pot(:jericho) == Pot(:jericho)
}

test "a sill reads back as it was saved" (steps: List<(Species, Care, u8)>) {
  var sill = Sill()
  for (species, care, ticks) in steps {
    sill.tend(species, care)
    sill.pass(ticks)
  }

  expect from_save(json.encode(sill)) == sill and from_copy(json.encode(sill)) == sill
}

test "a save from the first release still reads, and loses nothing" {
  text = first_release.utf8_lossy()
  expect json.encode(json.decode<Sill>(text)) == text.trim()
}

test "a save that breaks a rule isn't read" {
  saved = json.encode(Sill())
  stray_scar = saved.replace(`"scars":[]`, `"scars":[{"frond":16,"cycle":1}]`)
  expect json.try_decode<Sill>(stray_scar) is none
  expect json.try_decode<Sill>(saved.replace(`"water":0`, `"water":9`)) is none
}

fn is_read_with(part: Str, replacement: Str) -> Bool {
  json.try_decode<Sill>(first_release.utf8_lossy().replace(part, replacement)) is not none
}

test "a save with a plant in another's pot isn't read" {
  expect not is_read_with("jericho", "iwahiba")
  expect not is_read_with("sanjeevani", "jericho")
}

test "a save whose whorls don't match its cycles isn't read" {
  last_whorl = `,{"cycle":10,"size":10000}`
  for cycle in [-1, 0, 9, 11] {
    expect not is_read_with(last_whorl, ",\{\"cycle\":{cycle},\"size\":10000\}")
  }

  expect not is_read_with(last_whorl, `,{"cycle":10,"size":9000}`)
  expect not is_read_with(`{"cycle":0,"size":10000}`, `{"cycle":0,"size":0}`)
  expect not is_read_with(`"was_repaid":true,"bud":0`, `"was_repaid":true,"bud":5000`)
}

test "a save with a scar from the wrong cycle isn't read" {
  expect is_read_with(`{"frond":0,"cycle":11}`, `{"frond":16,"cycle":2}`)

  // This scar is older than its frond, so the replay would have nowhere to draw it.
  expect not is_read_with(`{"frond":0,"cycle":11}`, `{"frond":32,"cycle":2}`)
  expect not is_read_with(`{"frond":4,"cycle":1}`, `{"frond":4,"cycle":2}`)
  expect not is_read_with(`{"frond":7,"cycle":11}`, `{"frond":7,"cycle":10}`)
}

test "a save with more strain than its scars could leave, or less than none, isn't read" {
  expect not is_read_with(`"strain":255`, `"strain":1000000`)
  expect not is_read_with(`"strain":255`, `"strain":-1`)

  var unscarred = Sill()
  unscarred.tend(:jericho, :pour)
  strain = each(249, 250)
  saved = json.encode(unscarred).replace(`"strain":0`, "\"strain\":{strain}")
  expect (json.try_decode<Sill>(saved) is none) == (strain == 250)
}

test "a save with sugar or green time that its plant never had isn't read" {
  expect not is_read_with(`"earned":816`, `"earned":9223372036854775807`)
  expect not is_read_with(`"green_ticks":15`, `"green_ticks":9223372036854775807`)
  expect not is_read_with(`"green_ticks":121`, `"green_ticks":9223372036854775807`)
  expect not is_read_with(`"sugar":7000`, `"sugar":10000`)
  expect not is_read_with(`"was_repaid":false,"bud":0`, `"was_repaid":false,"bud":1`)
}

test "a copy may be a million years old, and no more" {
  var sill = Sill()
  sill.pass(1_000_000 * 365 * 96 - sill.now)
  expect from_copy(json.encode(sill)) == sill
  sill.pass(1)
  expect from_copy(json.encode(sill)) is none
  expect from_save(json.encode(sill)) == sill
}
