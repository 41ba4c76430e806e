// What's arranged around a plant: a saucer, the wicks that lead from it, and a glass cover.
import json { Json }
import ./weather { Air, Percent }

// Water is counted in drops. One drop raises a plant's moisture by one.
pub const drops_per_ml = 200
pub const most_water = 300 * drops_per_ml
pub const most_wicks = 3

const drops_per_wick = 190

pub type Water = Int where 0 <= it <= most_water
pub type Wicks = Int where 0 <= it <= most_wicks

// Once a saucer holds less than `taper_ml`, its wicks slow down as it empties. `damp` is how much
// the moist air that lingers in it slows the plant's drying.
pub table Saucer | label: Str    | ml: Int | taper_ml: Int | damp: Percent {
  tin            | "Tin pan"     | 300     | 1             | 0
  bowl           | "Glazed bowl" | 250     | 60            | 18
  clay           | "Clay dish"   | 150     | 90            | 32
}

// `shelter` is how much of the draft it keeps off, and `heat` how much of the sun's heat reaches
// the fronds. Shut glass traps that heat, and the plant needs `fresh_air` to make sugar.
pub table Cover | label: Str | shelter: Percent | heat: Percent | fresh_air: Percent {
  off           | "Off"      | 0                | 65            | 100
  raised        | "Raised"   | 30               | 45            | 70
  ajar          | "Ajar"     | 50               | 35            | 45
  shut          | "Shut"     | 80               | 90            | 15
}

pub Saucer is Json
pub Cover is Json

pub data Rig is Json { saucer: Saucer = :bowl, wicks: Wicks = 2, cover: Cover = :raised }

pub fn Saucer.capacity(self) -> Water { @ml * drops_per_ml }

// The drops that the wicks can carry in a tick. They carry some for as long as there are any.
pub fn Rig.flow(self, water: Water) -> Int {
  claim 0 <= result <= min(water, most_wicks * drops_per_wick)
  claim (result > 0) == (@wicks > 0 and water > 0)

  if @wicks == 0 { return 0 }
  taper = @saucer.taper_ml * drops_per_ml
  per_wick = (drops_per_wick * water / taper).clamp(1, drops_per_wick)
  min(water, @wicks * per_wick)
}

// The drops that the air under this cover takes in a tick from a young plant that's wide open.
pub fn Cover.dryness(self, air: Air) -> Int {
  (3 * air.draft * (100 - @shelter) + 2 * air.heat * @heat) / 100
}
