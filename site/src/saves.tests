// Which saves and copies can be read. What the page does with one that can't is in
// unreadable.tests.
import json
import ./helpers/samples { before_pours, first_release, gentle_rig }
import ./plan { Step }
import ./pot { Care }
import ./sill { Sill, from_copy, from_save }
import ./species { Species }

// What has been played reads back.

test "a sill reads back as it was saved" (steps: List<(Species, Care, u8)>) {
  var sill = Sill()
  for (species, care, ticks) in steps {
    sill.tend(species, care)
    sill.pass(ticks)
  }

  expect from_save(json.encode(sill)) == sill and from_copy(json.encode(sill)) == sill
}

test "a save from the first release still reads, and loses nothing" {
  text = first_release.utf8_lossy()
  expect json.encode(json.decode<Sill>(text)) == text.trim()
}

test "a step that was saved before steps could pour has no pours, and is saved just as it was" {
  text = before_pours.utf8_lossy().trim()
  sill = from_save(text) else panic("it can't be read")
  expect sill.pot(:jericho).steps == [Step { cue: :ripe, rig: gentle_rig, pours: 0 }]
  expect json.encode(sill) == text
}

// What couldn't have been played isn't read.

test "a save that breaks a rule isn't read" {
  saved = json.encode(Sill())
  stray_scar = saved.replace(`"scars":[]`, `"scars":[{"frond":16,"cycle":1}]`)
  expect json.try_decode<Sill>(stray_scar) is none
  expect json.try_decode<Sill>(saved.replace(`"water":0`, `"water":9`)) is none
}

fn is_read_with(part: Str, replacement: Str) -> Bool {
  json.try_decode<Sill>(first_release.utf8_lossy().replace(part, replacement)) is not none
}

test "a save with a plant in another's pot isn't read" {
  expect not is_read_with("jericho", "iwahiba")
  expect not is_read_with("sanjeevani", "jericho")
}

test "a save whose whorls don't match its cycles isn't read" {
  last_whorl = `,{"cycle":10,"size":10000}`
  for cycle in [-1, 0, 9, 11] {
    expect not is_read_with(last_whorl, ",\{\"cycle\":{cycle},\"size\":10000\}")
  }

  expect not is_read_with(last_whorl, `,{"cycle":10,"size":9000}`)
  expect not is_read_with(`{"cycle":0,"size":10000}`, `{"cycle":0,"size":0}`)
  expect not is_read_with(`"was_repaid":true,"bud":0`, `"was_repaid":true,"bud":5000`)
}

test "a save with a scar from the wrong cycle isn't read" {
  expect is_read_with(`{"frond":0,"cycle":11}`, `{"frond":16,"cycle":2}`)

  // This scar is older than its frond, so the replay would have nowhere to draw it.
  expect not is_read_with(`{"frond":0,"cycle":11}`, `{"frond":32,"cycle":2}`)
  expect not is_read_with(`{"frond":4,"cycle":1}`, `{"frond":4,"cycle":2}`)
  expect not is_read_with(`{"frond":7,"cycle":11}`, `{"frond":7,"cycle":10}`)
}

test "a save with more strain than its scars could leave, or less than none, isn't read" {
  expect not is_read_with(`"strain":255`, `"strain":1000000`)
  expect not is_read_with(`"strain":255`, `"strain":-1`)

  var unscarred = Sill()
  unscarred.tend(:jericho, :pour)
  strain = each(249, 250)
  saved = json.encode(unscarred).replace(`"strain":0`, "\"strain\":{strain}")
  expect (json.try_decode<Sill>(saved) is none) == (strain == 250)
}

test "a save with sugar or green time that its plant never had isn't read" {
  expect not is_read_with(`"earned":816`, `"earned":9223372036854775807`)
  expect not is_read_with(`"green_ticks":15`, `"green_ticks":9223372036854775807`)
  expect not is_read_with(`"green_ticks":121`, `"green_ticks":9223372036854775807`)
  expect not is_read_with(`"sugar":7000`, `"sugar":10000`)
  expect not is_read_with(`"was_repaid":false,"bud":0`, `"was_repaid":false,"bud":1`)
}

// A sill whose first plant has this many steps written into its save.
fn saved_with_steps(count: Int, is_awake: Bool) -> Text {
  var sill = Sill()
  if is_awake { sill.tend(:jericho, :pour) }
  step = `{"cue":{"at":48},"rig":{"saucer":"clay","wicks":1,"cover":"ajar"}}`
  (front, rest) = json.encode(sill).cut_text(`"water"`)
  "{front}\"steps\":[{List.filled(count, step).join(",")}],\"water\"{rest else panic("no water")}"
}

test "a save may have three steps on a plant that's awake, and no others" {
  (count, is_awake) = (each(0..5), each(false, true))
  text = saved_with_steps(count, is_awake)
  for found in [from_save(text), from_copy(text)] {
    expect (found is not none) == (count == 0 or (is_awake and count <= 3))
    sill = found else continue
    expect sill.pot(:jericho).steps == List.filled(count, Step { cue: :at(48), rig: gentle_rig })
    expect sill.pot(:iwahiba).steps.is_empty() and from_save(json.encode(sill)) == sill
  }
}

test "a saved step has from 0 to 6 pours" {
  pours = each(-1..8)
  text = saved_with_steps(1, true).replace(`{"cue"`, "\{\"pours\":{pours},\"cue\"")
  for found in [from_save(text), from_copy(text)] {
    expect (found is not none) == (0 <= pours <= 6)
    sill = found else continue
    expect sill.pot(:jericho).steps[0].pours == pours and from_save(json.encode(sill)) == sill
  }
}

test "a copy may be a million years old, and no more" {
  var sill = Sill()
  sill.pass(1_000_000 * 365 * 96 - sill.now)
  expect from_copy(json.encode(sill)) == sill
  sill.pass(1)
  expect from_copy(json.encode(sill)) is none
  expect from_save(json.encode(sill)) == sill
}
