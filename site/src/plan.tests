test "the hours to choose run from the next one to 30 days from now, and include the step's own" {
  for now in [36, 39] {
    hours = hours_to_choose(now, 48)
    expect (hours.size, hours[0], hours[719]) == (720, 40, 36 + 30 * 96)
  }

  expect hours_to_choose(36, 8)[..2] == [8, 40]
}

test "a change of day keeps the hour, unless that's too early or too late" {
  hours = hours_to_choose(36, 40)
  expect moved_to_day(2, 96 + 24, hours) == 2 * 96 + 24
  expect moved_to_day(0, 96 + 24, hours) == 40
  expect moved_to_day(30, 96 + 80, hours) == 30 * 96 + 36
}
