import ./helpers/samples { gentle_rig, open_rig }
import ./plan { Cue, Step }
import ./pot { Care }
import ./rig { Rig }
import ./words

fn at(day: Int, hour: Int) -> Cue { :at((day - 1) * 96 + hour * 4) }

// The steps' times and the outcome, for six pours on a new Rose of Jericho.
fn told(start: Rig, steps: List<Step>) -> List<Text> {
  ahead = preview(Sill(), Draft { species: :jericho, rig: start, pours: 6, steps }).ahead
  ahead.deeds.map(deed => words.clock(deed.at)) + [words.outcome(ahead.whorl, ahead.scars)]
}

test "each moment comes in its own time" {
  (cue, time, size) = each(
    (Cue.ripe, "Day 3, 10:30", 96),
    (Cue.empty, "Day 4, 01:45", 100),
    (Cue.faded, "Day 4, 06:00", 98),
  )

  expect told(open_rig, [Step { cue, rig: gentle_rig }])
    == [time, "a new whorl at {size}% and no new scars"]
}

test "a step that's due waits for the one before it, and is then done straight away" {
  (raised, gently) = (Rig { ..open_rig, cover: :raised }, Step { cue: :ripe, rig: gentle_rig })
  expect told(open_rig, [Step { cue: at(3, 12), rig: raised }, gently])
    == ["Day 3, 12:00", "Day 3, 12:00", "a new whorl at 100% and no new scars"]
  expect told(open_rig, [Step { cue: at(3, 6), rig: raised }, gently])
    == ["Day 3, 06:00", "Day 3, 11:30", "a new whorl at 96% and no new scars"]
}

test "a step that's due just as the plant goes dormant is never done" {
  ajar = Rig { ..open_rig, cover: :ajar }
  unwick = Step { cue: at(1, 21), rig: Rig { ..ajar, wicks: 0 } }
  expect told(ajar, [unwick, Step { cue: at(4, 0), rig: ajar }])
    == ["Day 1, 21:00", "no new whorl and no new scars"]
  expect told(ajar, [unwick, Step { cue: at(3, 23), rig: ajar }])[1] == "Day 3, 23:00"
}

test "the start spills what the saucer can't keep, and each pour that it has no room for" {
  var sill = Sill()
  for _ in 0..5 { sill.tend(:jericho, :pour) }
  draft = Draft { ..of(sill, :jericho), rig: gentle_rig, pours: 2 }
  expect preview(sill, draft).spilled == (100 + 2 * 50) * drops_per_ml
}

test "a start is just what hands would do" (past: List<(Care, u8)>, draft: Draft) {
  var sill = Sill()
  for (care, ticks) in past {
    sill.tend(draft.species, care)
    sill.pass(ticks % 32)
  }

  var by_hand = copy sill
  start = [Care.saucer(draft.rig.saucer), :wicks(draft.rig.wicks), :cover(draft.rig.cover)]
  for care in start + List.filled(draft.pours, Care.pour) { by_hand.tend(draft.species, care) }
  shown = preview(sill, draft)
  expect set(edit sill, draft, shown)
  expect sill.pot(draft.species).steps == (if shown.ahead.ticks() == 0 { [] } else { draft.steps })
  sill.drop_plan(draft.species)
  expect sill == by_hand
}

test "a draft isn't set if its preview is out of date" {
  var sill = Sill()
  draft = Draft { ..of(sill, :jericho), pours: 6 }
  shown = preview(sill, draft)
  if each(false, true) { sill.pass(1) } else { sill.tend(:jericho, :pour) }
  before = copy sill
  expect not set(edit sill, draft, shown)
  expect sill == before
}
