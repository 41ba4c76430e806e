// The steps of a plan, each of which changes a rig when its moment comes.
import json { Json }
import ./rig { Rig }
import ./weather { ticks_per_hour }

pub const most_steps = 3

// A date on the sill's clock that's a whole hour.
pub type Hour = Int where it >= 0 and it % ticks_per_hour == 0

// The moment that a step waits for. A plant has `faded` once it has stopped being green.
pub type Cue = ripe | empty | faded | at(Hour)

pub Cue is Json

pub data Step is Json { cue: Cue, rig: Rig }

pub type Steps = List<Step> where it.size <= most_steps
