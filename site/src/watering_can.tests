import test_tabs { BrowserTab }
import ./helpers/browsing { look_at, open_sill }
import ./helpers/pointing { color_at }

with test_tabs

fn is_can_in_view(tab: BrowserTab) -> Bool {
  color = color_at(tab, 780.0, 531.0)
  color.r > color.b + 80
}

test "the can doesn't follow to a plant that wasn't watered" {
  tab = open_sill()
  tab.click("Pour 50 ml")
  look_at(tab, "Iwahiba")
  expect not is_can_in_view(tab)
}

test "the can is shown at just the pot that it's pouring into" {
  set_time_limit(120s)
  tab = open_sill()
  for watered in Species.all {
    look_at(tab, watered.label)
    tab.click("Pour 50 ml")
    for seen in Species.all.filter(other => other != watered) + [watered] {
      look_at(tab, seen.label)
      expect is_can_in_view(tab) == (seen == watered)
    }
  }
}
