fn at(day: Ticks, hour: Ticks) -> Ticks { day * ticks_per_day + hour * ticks_per_hour }

test "the sun is up from five until nine, and highest at one" {
  expect [0, 5, 9, 13, 17, 21, 23].map(hour => sun_height(at(3, hour))) == [0, 0, 75, 100, 75, 0, 0]
}

test "the night has a draft, but no light or heat" {
  expect air_at(at(0, 13)) == Air { light: 100, heat: 100, draft: 45 }
  expect air_at(at(3, 2)) == Air { light: 0, heat: 0, draft: 90 }
}

test "every fortnight has every kind of weather" (first: u32) {
  expect Set.of(List.filled_by(14, day => on_day(Int(first) + day))).size == 4
}
