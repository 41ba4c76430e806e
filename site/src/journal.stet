// A plant's completed cycles, as rows to read.
import fields
import ./plant { Cycle, Plant, ripe_bud }
import ./words

pub data Entry { cycle: Int, green: Text, whorl: Text, scars: Int }
pub Entry is fields.Fields

// The latest comes first.
pub fn entries(plant: Plant) -> List<Entry> {
  claim result.size == plant.cycles.size
  claim every row, entry in result { tells_of(entry, plant, plant.cycles.size - row) }

  var found = List<Entry>()
  for index, cycle in reverse plant.cycles {
    number = index + 1
    added = plant.whorls.first_where(whorl => whorl.cycle == number)
    found.push(Entry {
      cycle: number,
      green: if cycle.green_ticks == 0 { "never" } else { words.span(cycle.green_ticks) },
      whorl: if added is some(whorl) {
        "Added, at {words.percent(whorl.size)}"
      } else {
        why_none(cycle)
      },
      scars: plant.scars_from(number),
    })
  }

  found
}

// The code looks for a whorl with the cycle's number. This goes by the cycle's own record.
spec fn tells_of(entry: Entry, plant: Plant, number: Int) -> Bool {
  cycle = plant.cycles.get(number - 1) else return false
  entry.cycle == number
    and entry.scars == plant.scars.count(scar => scar.cycle == number)
    and if cycle.bud >= ripe_bud {
      entry.whorl == "Added, at {words.percent(cycle.bud)}"
    } else {
      entry.whorl.starts_with("None")
    }
}

fn why_none(cycle: Cycle) -> Text {
  if cycle.was_repaid {
    "None: ended at {words.percent(cycle.bud)}"
  } else {
    "None: sugar not repaid"
  }
}
