import json
import ./forecast
import ./helpers/samples { before_pours, gentle_rig, open_rig, shut_rig }
import ./pot { Care, Deed, Pot, longest_goodbye }
import ./rig { Rig, drops_per_ml }
import ./sill { Sill, from_copy, from_save }
import ./species { Species }

fn watered(species: Species, start: Rig, pours: Int) -> Pot {
  var pot = Pot(species)
  arrange_by_hand(edit pot, start)
  for _ in 0..pours { pot.tend(:pour) }
  pot
}

fn arrange_by_hand(edit pot: Pot, next: Rig) {
  for care in [Care.saucer(next.saucer), :wicks(next.wicks), :cover(next.cover)] { pot.tend(care) }
}

// A slow model, from the ticket's words: someone sits by a pot that has no plan, with a list.
type Sitter { pot: Pot, list: List<Step>, has_seen_green: Bool = false, diary: List<Deed> = [] }

fn Sitter.sit_through(edit self, now: Int) {
  @pot.pass(now, 1)
  if @pot.plant.is_dormant() { @list = [] }
  is_green = @pot.plant.moisture() >= 6000
  if is_green { @has_seen_green = true }
  for step in copy @list {
    holds = match step.cue {
      :ripe => @pot.plant.bud() >= 5000
      :empty => @pot.water == 0
      :faded => @has_seen_green and not is_green
      :at(hour) => now + 1 >= hour
    }

    if not holds { return }
    held = @pot.water
    arrange_by_hand(edit @pot, step.rig)
    var spilled: Int = held - @pot.water
    for _ in 0..step.pours {
      spilled += max(0, @pot.water + (50 - step.rig.saucer.ml) * drops_per_ml)
      @pot.tend(:pour)
    }

    @diary.push(Deed { at: now + 1, pours: step.pours, spilled })
    _ = @list.remove(0)
  }
}

// A generated hour would seldom fall within the cycle, so this brings it into the first six days.
fn soon(step: Step) -> Step {
  if step.cue is :at(hour) { Step { ..step, cue: :at(hour % (6 * 96)) } } else { step }
}

test "a plan does what hands would, just as forecast" (species: Species, start: Rig, steps: Steps) {
  set_time_limit(120s)
  var pot = watered(species, start, each(1, 6))
  var sitter = Sitter { pot, list: steps.map(soon) }
  pot.set_steps(steps.map(soon))
  told = forecast.of(pot, 36)
  var left = copy pot, now = 36
  while not pot.plant.is_dormant() {
    pot.pass(now, 1)
    sitter.sit_through(now)
    expect (pot.plant, pot.rig, pot.water) == (sitter.pot.plant, sitter.pot.rig, sitter.pot.water)
    expect pot.steps == sitter.list
    now += 1
    expect told.moistures[now - 36] == pot.plant.moisture()
  }

  expect told.deeds == sitter.diary and told.ticks() == now - 36
  expect (told.whorl, told.scars) == (pot.plant.whorls.get(2)?.size, pot.plant.scars.size)
  left.pass(36, longest_goodbye)
  expect (left.plant, left.rig) == (pot.plant, pot.rig) and left.steps.is_empty()
}

test "a step whose time is long past still waits for the one before it" {
  var pot = watered(:jericho, open_rig, 6)
  pot.set_steps([Step { cue: :empty, rig: gentle_rig }, Step { cue: :at(0), rig: Rig {} }])
  pot.pass(36, 258)
  expect pot.rig == open_rig and pot.steps.size == 2
  pot.pass(36 + 258, 1)
  expect pot.rig == Rig {} and pot.steps.is_empty()
}

test "a small saucer spills, even if the next step takes it away at once" {
  var pot = watered(:jericho, open_rig, 6)
  pot.set_steps([Step { cue: :at(36), rig: gentle_rig }, Step { cue: :at(36), rig: open_rig }])
  expect pot.tick(36).map(deed => deed.spilled) == [150 * drops_per_ml - 405, 0]
  expect pot.rig == open_rig and pot.water == 150 * drops_per_ml
}

test "a step can spill more than any saucer holds" {
  var pot = watered(:jericho, open_rig, 6)
  pot.set_steps([Step { cue: :at(36), rig: gentle_rig, pours: 6 }])
  expect pot.tick(36) == [Deed { at: 37, pours: 6, spilled: 450 * drops_per_ml - 405 }]
  expect pot.water == 150 * drops_per_ml
}

test "after a refill, a step that waits for an empty saucer waits until it's empty again" {
  var pot = watered(:jericho, open_rig, 2)
  pot.set_steps([Step { cue: :empty, rig: open_rig, pours: 4 }, Step { cue: :empty, rig: Rig {} }])
  pot.pass(36, 57)
  expect (pot.water, pot.rig, pot.steps.size) == (200 * drops_per_ml, open_rig, 1)
  pot.pass(36 + 57, 202)
  expect (pot.water, pot.rig, pot.steps.size) == (0, Rig {}, 0)
}

const refill = Step { cue: :empty, rig: shut_rig, pours: 6 }

// What hands would do, if they made every pour on the list.
fn by_hand(pot: Pot, list: List<Step>, from: Int) -> (Sitter, Int) {
  var sitter = Sitter { pot, list }, ticks = 0
  while not sitter.pot.plant.is_dormant() {
    sitter.sit_through(from + ticks)
    ticks += 1
  }

  (sitter, ticks)
}

fn without_last_pour(take steps: List<Step>) -> List<Step> {
  last = steps.find_last_where(step => step.pours > 0) else panic("there are no pours")
  steps[last].pours -= 1
  steps
}

test "a plan that would overrun 30 days holds back its last pours, and no more than it must" {
  set_time_limit(120s)
  var sizes = Set<Int>()
  for from in 36..23 * 96 by 96 {
    // These hours catch the plant just before it would go dormant, so it lasts longest of all.
    late = [780, 1680, 2440].map(ticks => Step { ..refill, cue: :at(from + ticks) })
    for steps in [List.filled(3, refill), late] {
      var pot = watered(:iwahiba, shut_rig, 6), list = copy steps
      while by_hand(pot, list, from).1 > 30 * 96 { list = without_last_pour(list) }
      (sitter, ticks) = by_hand(pot, list, from)
      pot.set_steps(steps)
      told = forecast.of(pot, from)
      expect told.deeds == sitter.diary and told.ticks() == ticks
      pot.pass(from, 30 * 96)
      expect pot.plant == sitter.pot.plant
      sizes.add(18 - pours_in(list))
    }
  }

  // Some of those plans fit, and the others overrun by different amounts.
  expect sizes.has(0) and sizes.size > 2
}

test "care by hand starts the 30 days afresh, and can't stretch a plan beyond them" {
  var pot = watered(:iwahiba, open_rig, 2)
  pot.set_steps(List.filled(3, refill))
  expect forecast.of(pot, 36).deeds.map(deed => deed.pours) == [6, 6, 6]
  for care in [Care.cover(:shut), :wicks(1), :pour, :pour, :pour, :pour] { pot.tend(care) }
  expect forecast.of(pot, 36).deeds.map(deed => deed.pours) == [6, 6, 4]
  pot.pass(36, 2 * 96)
  expect forecast.of(pot, 36 + 2 * 96).deeds.map(deed => deed.pours) == [6, 6, 4]
  for care in [Care.cover(:ajar), :cover(:shut)] { pot.tend(care) }
  expect forecast.of(pot, 36 + 2 * 96).deeds.map(deed => deed.pours) == [6, 6, 6]
}

test "saving and reading a sill doesn't start its 30 days afresh" {
  var sill = Sill()
  sill.begin(Draft { species: :iwahiba, rig: shut_rig, pours: 6, steps: List.filled(3, refill) })
  var unsaved = copy sill
  unsaved.pass(30 * 96)
  for _ in 0..30 {
    sill.pass(96)
    sill = from_copy(json.encode(sill)) else panic("it can't be read")
  }

  expect sill.pot(:iwahiba).plant.is_dormant() and sill == unsaved
}

test "with few of its days left, a plan holds back the pours of earlier steps too" {
  var sill = Sill()
  sill.begin(Draft { species: :iwahiba, rig: shut_rig, pours: 6, steps: List.filled(3, refill) })

  // By hand, five pours at the first step leave it dormant after just 1,474 ticks.
  (ticks_left, pours) = each((1474, [5, 0, 0]), (1473, [4, 0, 0]), (0, [0, 0, 0]))
  text = json.encode(sill).replace(`"steps"`, "\"untended\":{30 * 96 - ticks_left},\"steps\"")
  found = from_copy(text) else panic("it can't be read")
  expect forecast.of(found.pot(:iwahiba), 36).deeds.map(deed => deed.pours) == pours
}

test "a save with a plan that has no pours doesn't count the days" {
  var sill = from_save(before_pours.utf8_lossy()) else panic("it can't be read")
  sill.pass(96)
  expect not json.encode(sill).contains("untended")
  sill.begin(Draft { species: :iwahiba, rig: shut_rig, pours: 6, steps: [refill] })
  sill.pass(96)
  expect json.encode(sill).contains(`"untended":96`)
}

// A sill whose first plant has this many steps written into its save.
fn saved_with_steps(count: Int, is_awake: Bool) -> Text {
  var sill = Sill()
  if is_awake { sill.tend(:jericho, :pour) }
  step = `{"cue":{"at":48},"rig":{"saucer":"clay","wicks":1,"cover":"ajar"}}`
  (front, rest) = json.encode(sill).cut_text(`"water"`)
  "{front}\"steps\":[{List.filled(count, step).join(",")}],\"water\"{rest else panic("no water")}"
}

test "a save may have three steps on a plant that's awake, and no others" {
  (count, is_awake) = (each(0..5), each(false, true))
  text = saved_with_steps(count, is_awake)
  for found in [from_save(text), from_copy(text)] {
    expect (found is not none) == (count == 0 or (is_awake and count <= 3))
    sill = found else continue
    expect sill.pot(:jericho).steps == List.filled(count, Step { cue: :at(48), rig: gentle_rig })
    expect sill.pot(:iwahiba).steps.is_empty() and from_save(json.encode(sill)) == sill
  }
}

test "a saved step has from 0 to 6 pours" {
  pours = each(-1..8)
  text = saved_with_steps(1, true).replace(`{"cue"`, "\{\"pours\":{pours},\"cue\"")
  for found in [from_save(text), from_copy(text)] {
    expect (found is not none) == (0 <= pours <= 6)
    sill = found else continue
    expect sill.pot(:jericho).steps[0].pours == pours and from_save(json.encode(sill)) == sill
  }
}

test "a step that was saved before steps could pour has no pours, and is saved just as it was" {
  text = before_pours.utf8_lossy().trim()
  sill = from_save(text) else panic("it can't be read")
  expect sill.pot(:jericho).steps == [Step { cue: :ripe, rig: gentle_rig, pours: 0 }]
  expect json.encode(sill) == text
}

test "the hours to choose run from the next one to 30 days from now, and include the step's own" {
  for now in [36, 39] {
    hours = hours_to_choose(now, 48)
    expect (hours.size, hours[0], hours[719]) == (720, 40, 36 + 30 * 96)
  }

  expect hours_to_choose(36, 8)[..2] == [8, 40]
}

test "a change of day keeps the hour, unless that's too early or too late" {
  hours = hours_to_choose(36, 40)
  expect moved_to_day(2, 96 + 24, hours) == 2 * 96 + 24
  expect moved_to_day(0, 96 + 24, hours) == 40
  expect moved_to_day(30, 96 + 80, hours) == 30 * 96 + 36
}
