// A plan: a start that's done at once, and steps that each do the same when their moment comes.
import json { Json }
import ./rig { Rig }
import ./species { Species }
import ./weather { Ticks, ticks_per_day, ticks_per_hour }

pub const most_steps = 3
pub const most_pours = 6
const days_to_choose = 30

pub type Pours = Int where 0 <= it <= most_pours

// A date on the sill's clock that's a whole hour.
pub type Hour = Int where it >= 0 and it % ticks_per_hour == 0

// The moment that a step waits for. A plant has `faded` once it has stopped being green.
pub type Cue = ripe | empty | faded | at(Hour)

pub Cue is Json

pub data Step { cue: Cue, rig: Rig, pours: Pours = 0 }

pub Step is Json { omits_defaults = true }

pub type Steps = List<Step> where it.size <= most_steps

pub fn pours_in(steps: [Step]) -> Int { steps.sum(step => step.pours) }

// A plan that hasn't been set. Its start is `rig` and then `pours`.
pub data Draft { species: Species, rig: Rig, pours: Pours, steps: Steps }

// A new step copies the rig before it, but not the pours.
pub fn Draft.add_step(edit self) {
  if @steps.size == most_steps { return }
  @steps.push(Step { cue: :ripe, rig: @steps.last()?.rig else @rig, pours: 0 })
}

pub fn next_hour(now: Ticks) -> Hour { (now / ticks_per_hour + 1) * ticks_per_hour }

// The whole hours of the next 30 days, in order. A step's own is kept among them once it has
// passed, so that its fields go on showing it.
pub fn hours_to_choose(now: Ticks, chosen: Hour) -> List<Hour> {
  var hours = List<Hour>()
  for hour in next_hour(now)..=now + days_to_choose * ticks_per_day by ticks_per_hour {
    hours.push(hour)
  }

  if not hours.has(chosen) { hours.push(chosen) }
  hours.sorted()
}

// The same time on another day, or the nearest to it that can be chosen.
pub fn moved_to_day(day: Int, chosen: Hour, hours: [Hour]) -> Hour? {
  on_day = hours.filter(hour => hour / ticks_per_day == day)
  on_day.min_by(hour => (hour % ticks_per_day - chosen % ticks_per_day).abs())
}
