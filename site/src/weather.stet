// The windowsill's calendar, its daylight and its weather. All of them follow from the time alone,
// which is what lets a forecast be exact.

pub const ticks_per_hour = 4
pub const ticks_per_day = 24 * ticks_per_hour

const sunrise = 5 * ticks_per_hour
const sunset = 21 * ticks_per_hour

// Time is counted in quarters of an hour. A date is the ticks since the first day's midnight.
pub type Ticks = Int where it >= 0
pub type Percent = Int where 0 <= it <= 100

// Plants feed on light. Heat comes with direct sun, and the draft blows by night as well as by day.
pub table Weather | label: Str | light: Percent | heat: Percent | draft: Percent {
  sunny           | "Sunny"    | 100            | 100           | 45
  cloudy          | "Cloudy"   | 70             | 25            | 45
  rainy           | "Rain"     | 45             | 0             | 25
  windy           | "Dry wind" | 85             | 35            | 90
}

// What reaches the sill during one tick.
pub data Air { light: Percent, heat: Percent, draft: Percent }

// Its length is a prime, so that a trip of whole weeks or months ends in different weather.
const almanac: List<Weather> = [
  :sunny, :cloudy, :sunny, :windy, :cloudy, :rainy, :cloudy, :sunny, :sunny, :windy, :rainy, :rainy,
  :cloudy, :windy, :windy, :sunny, :cloudy, :rainy, :sunny, :sunny, :sunny, :cloudy, :windy,
]

pub fn on_day(day: Int) -> Weather { almanac[day.floor_mod(almanac.size)] }

// The sun follows a parabola, from 0 at sunrise and sunset to 100 halfway between them.
pub fn sun_height(now: Ticks) -> Percent {
  time = now % ticks_per_day
  if time <= sunrise or time >= sunset { return 0 }
  half_day = (sunset - sunrise) / 2
  100 * (time - sunrise) * (sunset - time) / (half_day * half_day)
}

pub fn air_at(now: Ticks) -> Air {
  claim 5 <= now / ticks_per_hour % 24 < 21 or result.light == 0

  today = on_day(now / ticks_per_day)
  sun = sun_height(now)
  Air { light: today.light * sun / 100, heat: today.heat * sun / 100, draft: today.draft }
}
