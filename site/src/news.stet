// What to tell someone about the time between two states of the sill.
import ./plant { Plant }
import ./sill { Sill, keeps_past }
import ./species { Species }
import ./trip { Fate }
import ./words

pub data Item { key species: Species, text: Text }

// The sill as it was left, as it was found after an absence, and as it has last been seen.
pub type Absence { pub readonly left: Sill, pub readonly found: Sill, latest: Sill }
  // The plants still have every whorl and scar that they were found with.
  claim keeps_past(@latest, @found)

pub fn Absence.new(take left: Sill, take found: Sill) -> Absence {
  Absence { left, found, latest: found }
}

// Returns none if this absence isn't part of that sill's past.
pub fn Absence.follow(self, sill: Sill) -> Absence? {
  claim if result is some(kept) {
    kept.left == @left and kept.found == @found and kept.latest == sill
  }

  if sill.could_follow(@latest) { Absence { ..self, latest: sill } } else { none }
}

pub fn Absence.span(self) -> Text { words.span(@found.now - @left.now) }

pub fn Absence.items(self) -> List<Item> {
  Species.all.map(species => {
    Item { species, text: while_away(@left.pot(species).plant, @found.pot(species).plant) }
  })
}

fn while_away(before: Plant, after: Plant) -> Text {
  if before.is_dormant() { return "Just as you left it." }
  scars = after.new_scars(before)
  if after.is_dormant() {
    return "Curled up, with {words.outcome(after.new_whorl(before), scars)}."
  }

  "Still awake, with {words.percent(after.moisture())} moisture and {words.new_scars(scars)}."
}

pub fn of_fate(fate: Fate) -> Text {
  match fate {
    :unchanged => "No change."
    :curls_up(whorl, scars) => "Would curl up, with {words.outcome(whorl, scars)}."
  }
}

// A sentence for each plant that has completed a cycle, which covers the whole of that cycle.
pub fn of_cycles(before: Sill, after: Sill) -> List<Text> {
  var sentences = List<Text>()
  for species in Species.all {
    (earlier, later) = (before.pot(species).plant, after.pot(species).plant)
    if later.cycles.size == earlier.cycles.size { continue }
    outcome = words.outcome(later.new_whorl(earlier), later.scars_from(later.cycles.size))
    sentences.push("{species.label} has curled up, with {outcome}.")
  }

  sentences
}
