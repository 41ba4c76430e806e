fn named(now: Ticks, days: Int) -> Text {
  labels(now, days * ticks_per_day).map(label => label.text).join(" | ")
}

expect named(36, 4) == "Day 1 | Day 2 | Day 3 | Day 4"
expect named(90, 4) == "Day 2 | Day 3 | Day 4 | Day 5"
expect named(36, 25) == "Day 4 | Day 8 | Day 12 | Day 16 | Day 20 | Day 24"

test "every chart has a label, and none touches another or the edge" {
  for date in [0, 90, 9990, 365_000_000] {
    for now in date * 96..(date + 1) * 96 by 7 {
      for days in 4..=30 {
        var free_from = 0
        for label in labels(now, days * 96) {
          half = days * 96 * letter_width * label.text.size / 200
          expect free_from <= label.middle - half
          free_from = label.middle + half
        }

        expect 0 < free_from <= days * 96
      }
    }
  }
}
