// A plant's completed cycles, as rows to read.
import fields
import ./plant { Cycle, Plant }
import ./words

pub data Entry { cycle: Int, green: Text, whorl: Text, scars: Int }
pub Entry is fields.Fields

// The latest comes first.
pub fn entries(plant: Plant) -> List<Entry> {
  var found = List<Entry>()
  for index, cycle in reverse plant.cycles {
    number = index + 1
    added = plant.whorls.first_where(whorl => whorl.cycle == number)
    found.push(Entry {
      cycle: number,
      green: if cycle.green_ticks == 0 { "never" } else { words.span(cycle.green_ticks) },
      whorl: if added is some(whorl) {
        "Added, at {words.percent(whorl.size)}"
      } else {
        why_none(cycle)
      },
      scars: plant.scars_from(number),
    })
  }

  found
}

fn why_none(cycle: Cycle) -> Text {
  if cycle.was_repaid {
    "None: ended at {words.percent(cycle.bud)}"
  } else {
    "None: sugar not repaid"
  }
}
