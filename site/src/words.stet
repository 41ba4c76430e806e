// Turns the sill's numbers into words.
import ./plant { Level, full }
import ./weather { Ticks, ticks_per_day, ticks_per_hour }

// This rounds down, so that nothing reads as ripe or full before it is.
pub fn percent(level: Level) -> Text { "{level * 100 / full}%" }

pub fn clock(now: Ticks) -> Text {
  hour = now % ticks_per_day / ticks_per_hour
  minute = now % ticks_per_hour * 60 / ticks_per_hour
  "Day {(now / ticks_per_day + 1).with_commas()}, {hour.zero_pad(2)}:{minute.zero_pad(2)}"
}
