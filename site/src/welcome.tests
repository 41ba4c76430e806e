import json
import test_tabs { css, open_tab, wait }
import ./helpers/browsing {
  crash_after, fill_pan, hide_for, offer_copy, open_in_real_time, open_sill, plant_tab, text_of,
}

with test_tabs

// What is told, and when.

test "an absence of two hours gets a welcome, and a shorter one doesn't" {
  tab = open_in_real_time()
  hide_for(tab, 105m)
  expect text_of(tab, "#date") == "Day 1, 10:45" and tab.count(css(".welcome")) == 0
  hide_for(tab, 2h)
  expect text_of(tab, "#date, .welcome h2") == "Day 1, 12:45 | You were away for 2 hours"
}

test "a cycle that ends in view is announced, and its sugar stays spent" {
  tab = open_sill()
  for step in ["Pour 50 ml", "Tip out"] { tab.click(step) }
  wait(1s)
  expect tab.is_visible("Rose of Jericho has curled up, with no new whorl and no new scars.")
  expect text_of(tab, ".figure") == "0% | 70% | 0%"
}

test "old scars aren't reported as new" {
  set_time_limit(120s)
  tab = open_sill()
  fill_pan(tab, "Off")
  for step in ["Leave for 3 months", "Leave", "Back to the sill", "Pour 50 ml", "Tip out"] {
    tab.click(step)
  }

  for step in ["Leave for 3 months", "Leave"] { tab.click(step) }
  expect tab.is_visible("Curled up, with no new whorl and no new scars.")
}

test "news that nobody has read isn't replaced by the next absence's" {
  set_time_limit(120s)
  tab = open_sill()
  fill_pan(tab, "Off")
  for time in [24h * 30, 3h] { hide_for(tab, time) }
  expect tab.texts(css(".welcome dd"))[0] == "Curled up, with no new whorl and 13 new scars."
  expect tab.is_visible("You were away for 30 days")
}

test "the welcome is the same, whether or not the page was in view along the way" {
  set_time_limit(240s)
  (glimpsed, unseen) = (open_sill(), open_tab("/", browser: "other"))
  for tab in [glimpsed, unseen] { fill_pan(tab, "Raised") }
  unseen.hide()
  for time in [each(3h, 90h), each(45m, 3h, 240h)] { hide_for(glimpsed, time) }
  unseen.show()
  expect text_of(unseen, ".welcome").starts_with("You were away")
  expect text_of(glimpsed, ".welcome") == text_of(unseen, ".welcome")
}

// A welcome whose plants are replaced.

test "a welcome goes when another window replaces its plants with a copy" {
  set_time_limit(120s)
  tab = open_in_real_time()
  fill_pan(tab, "Off")
  for step in ["Leave for 3 months", "Leave"] { tab.click(step) }
  expect tab.is_visible("Curled up, with no new whorl and 13 new scars.")
  restoring = open_sill()
  offer_copy(restoring, json.encode(Sill()))
  restoring.click("Restore")
  expect text_of(tab, "figcaption") == "As it came to you: 2 whorls, 0 scars"
  expect tab.count(css(".welcome")) == 0
}

test "a welcome that's true stays, whatever care and time follow in another window" {
  set_time_limit(120s)
  tab = open_in_real_time()
  fill_pan(tab, "Off")
  hide_for(tab, 72h)
  told = text_of(tab, ".welcome")
  expect told.contains("6 new scars")
  other = open_sill()
  for step in ["Ajar", "Pour 50 ml", "Fast", plant_tab("Iwahiba"), "Pour 50 ml"] {
    other.click(step)
    wait(1s)
  }

  for step in ["Leave for 3 months", "Leave"] { other.click(step) }
  expect text_of(tab, ".welcome") == told
}

test "after a crash, neither of two windows tells of scars that the plant didn't get" {
  set_time_limit(120s)
  tab = open_in_real_time()
  fill_pan(tab, "Off")
  crash_after(tab, () => tab.click("Ajar"))
  wait(24h * 90)
  windows = [open_sill(), open_sill()]
  wait(5s)
  welcomes = windows.filter_map(window => window.texts(css(".welcome dd")).first())
  expect Set.of(welcomes) == Set.of(["Curled up, with a new whorl at 78% and no new scars."])
  for window in windows {
    expect text_of(window, "figcaption") == "After cycle 1: 3 whorls, 0 scars"
  }
}

test "whatever a crash took, each welcome ends up as it is in a browser that didn't crash" {
  set_time_limit(480s)
  (cover, lost): (Text, List<Text>) = each(
    ("Off", ["Ajar"]),
    ("Ajar", ["Off"]),
    ("Off", ["Tip out"]),
    ("Ajar", ["Leave for 3 months"]),
    ("Ajar", [plant_tab("Iwahiba"), "Pour 50 ml"]),
  )

  time_away = each(3h, 24h * 90)
  (tab, spared) = (open_sill(), open_tab("/", browser: "other"))
  for window in [tab, spared] {
    window.click("Real time")
    fill_pan(window, cover)
  }

  for step in lost { spared.click(step) }
  spared.close()
  crash_after(tab, () => for step in lost { tab.click(step) })
  wait(time_away)
  truth = text_of(open_tab("/", browser: "other"), ".welcome")
  windows = [open_sill(), open_sill()]
  wait(1s)
  welcomes = windows.flat_map(window => window.texts(css(".welcome")))
  expect Set.of(welcomes) == Set.of([truth])
}
