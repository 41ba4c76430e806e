// How the sky looks at a moment, which may be between two ticks.
import ./blend { Rgb, mix, ramp, rgb }
import ./weather { Weather, ticks_per_day, ticks_per_hour }

// `hours` counts from the first midnight. The rest run from 0 to 1.
pub data Sky { hours: F64, daylight: F64, cloud: F64, rain: F64, wind: F64 }

table cloud_of(today: Weather) -> F64 {
  :sunny  => 0.1
  :windy  => 0.25
  :cloudy => 0.7
  :rainy  => 1.0
}

pub fn at(ticks: F64) -> Sky {
  hours = ticks / F64(ticks_per_hour)
  hour = hours.floor_mod(24.0)
  day = (ticks / F64(ticks_per_day)).floor().to_int_clamped()
  (yesterday, today) = (weather.on_day(day - 1), weather.on_day(day))

  // The weather turns at midnight, and the picture takes an hour to follow.
  turn = ramp(hour, 0.0, 1.0)
  Sky {
    hours,
    daylight: ramp(hour, 4.0, 7.5) * (1.0 - ramp(hour, 18.5, 22.0)),
    cloud: mix(cloud_of(yesterday), cloud_of(today), turn),
    rain: mix(one_if(yesterday == :rainy), one_if(today == :rainy), turn),
    wind: mix(one_if(yesterday == :windy), one_if(today == :windy), turn),
  }
}

fn one_if(is_so: Bool) -> F64 {
  if is_so { 1.0 } else { 0.0 }
}

// The glow of dawn and dusk.
pub fn Sky.twilight(self) -> F64 { 4.0 * @daylight * (1.0 - @daylight) * (1.0 - 0.6 * @cloud) }

// How something outdoors looks under this sky, given its color on a clear day.
pub fn Sky.tint(self, color: Rgb) -> Rgb {
  by_day = color.toward(rgb(0x939ca3), 0.7 * @cloud * @cloud).toward(rgb(0xe0bf8c), 0.45 * @wind)
  rgb(0x0c1330).toward(by_day, mix(0.14, 1.0, @daylight))
}

test "the picture's sky follows the clock and the almanac" {
  expect (at(8.0).daylight, at(52.0).daylight) == (0.0, 1.0)
  expect (at(3.5 * 96.0).wind, at(3.5 * 96.0).rain, at(5.5 * 96.0).rain) == (1.0, 0.0, 1.0)
}
