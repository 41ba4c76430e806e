// A plan: a start that's done at once, and steps that each change the rig when their moment comes.
import json { Json }
import ./rig { Rig }
import ./species { Species }
import ./weather { ticks_per_hour }

pub const most_steps = 3
pub const most_pours = 6

pub type Pours = Int where 0 <= it <= most_pours

// A date on the sill's clock that's a whole hour.
pub type Hour = Int where it >= 0 and it % ticks_per_hour == 0

// The moment that a step waits for. A plant has `faded` once it has stopped being green.
pub type Cue = ripe | empty | faded | at(Hour)

pub Cue is Json

pub data Step is Json { cue: Cue, rig: Rig }

pub type Steps = List<Step> where it.size <= most_steps

// A plan that hasn't been set. Its start is `rig` and then `pours`.
pub data Draft { species: Species, rig: Rig, pours: Pours, steps: Steps }
