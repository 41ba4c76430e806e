import test_tabs { BrowserTab, css, open_blank_tab, open_tab, wait }
import ./helpers/browsing {
  fill_pan, hide_for, look_at, offer_copy, open_in_real_time, open_sill, plant_tab, text_of,
}

with test_tabs

test "old scars aren't reported as new" {
  set_time_limit(120s)
  tab = open_sill()
  fill_pan(tab, "Off")
  for step in ["Leave for 3 months", "Leave", "Back to the sill", "Pour 50 ml", "Tip out"] {
    tab.click(step)
  }

  for step in ["Leave for 3 months", "Leave"] { tab.click(step) }
  expect tab.is_visible("Curled up, with no new whorl and no new scars.")
}

test "an absence of two hours gets a welcome, and a shorter one doesn't" {
  tab = open_in_real_time()
  hide_for(tab, 105m)
  expect text_of(tab, "#date") == "Day 1, 10:45" and tab.count(css(".welcome")) == 0
  hide_for(tab, 2h)
  expect text_of(tab, "#date, .welcome h2") == "Day 1, 12:45 | You were away for 2 hours"
}

test "a cycle that ends in view is announced, and its sugar stays spent" {
  tab = open_sill()
  for step in ["Pour 50 ml", "Tip out"] { tab.click(step) }
  wait(1s)
  expect tab.is_visible("Rose of Jericho has curled up, with no new whorl and no new scars.")
  expect text_of(tab, ".figure") == "0% | 70% | 0%"
}

test "two windows tend the same plant, and it pays to wake only once" {
  set_time_limit(120s)
  (one, two) = (open_sill(), open_sill())
  for tab in [one, two, one] { tab.click("Pour 50 ml") }
  for tab in [one, two] {
    expect text_of(tab, ".sugar .figure, #water") == "70% | 150 of 250 ml"
  }

  wait(2s)
  expect text_of(one, "#date, .figure, #water") == text_of(two, "#date, .figure, #water")
}

test "the plant still lives when the browser has no room to save it" {
  tab = open_sill()
  tab.set_storage_full(true)
  fill_pan(tab, "Off")
  wait(3s)
  expect text_of(tab, ".figure") == "33% | 70% | 0%"
}

test "the slowest goodbyes are over after 30 real days, even if someone looks in" {
  set_time_limit(120s)
  var tab = open_sill()
  for name in ["Rose of Jericho", "Iwahiba", "Sanjeevani"] {
    look_at(tab, name)
    fill_pan(tab, "Shut")
  }

  for (days, state) in [(2, "Green"), (28, "Dormant")] {
    tab.close()
    wait(24h * days)
    tab = open_sill()
    expect tab.is_visible("You were away for {days} days")
    tab.click("Back to the sill")
    expect tab.texts(css("[role=tab] small")) == List<Text>.filled(3, state)
  }
}

test "a window that was left behind doesn't undo the whorl that grew in another" {
  set_time_limit(120s)
  (behind, front) = (open_sill(), open_sill())
  behind.hide()
  fill_pan(front, "Ajar")
  for step in ["Leave for 3 months", "Back to the sill"] { front.click(step) }
  behind.show()
  behind.click("Pour 50 ml")
  for tab in [behind, front] {
    expect text_of(tab, ".sugar .figure, figcaption") == "68% | After cycle 1: 3 whorls, 0 scars"
  }
}

// Takes some steps, and then ends as a killed browser does, whose local storage forgets them. A
// blank tab sees all of that storage as `:local`, whichever area the page meant.
fn crash_after(tab: BrowserTab, steps: fn()) {
  blank = open_blank_tab()
  on_disk = Map.of(blank.stored_keys(:local), key => (key, blank.stored(:local, key) else ""))
  expect on_disk.any((key, _) => key.ends_with("sill"))
  steps()
  tab.close()
  for key in blank.stored_keys(:local) { blank.store(:local, key, on_disk.get(key)) }
  blank.close()
}

test "a goodbye that's arranged just before the browser is killed still happens" {
  set_time_limit(120s)
  tab = open_sill()
  fill_pan(tab, "Off")
  crash_after(tab, () => tab.click("Ajar"))
  wait(24h * 90)
  back = open_sill()
  wait(1s)  // What the crash took comes back a moment after the page opens.
  expect back.texts(css(".welcome dd"))[0] == "Curled up, with a new whorl at 78% and no new scars."
}

test "after a crash, neither of two windows tells of scars that the plant didn't get" {
  set_time_limit(120s)
  tab = open_in_real_time()
  fill_pan(tab, "Off")
  crash_after(tab, () => tab.click("Ajar"))
  wait(24h * 90)
  windows = [open_sill(), open_sill()]
  wait(5s)
  welcomes = windows.filter_map(window => window.texts(css(".welcome dd")).first())
  expect Set.of(welcomes) == Set.of(["Curled up, with a new whorl at 78% and no new scars."])
  for window in windows {
    expect text_of(window, "figcaption") == "After cycle 1: 3 whorls, 0 scars"
  }
}

test "whatever a crash took, each welcome ends up as it is in a browser that didn't crash" {
  set_time_limit(480s)
  (cover, lost): (Text, List<Text>) = each(
    ("Off", ["Ajar"]),
    ("Ajar", ["Off"]),
    ("Off", ["Tip out"]),
    ("Ajar", ["Leave for 3 months"]),
    ("Ajar", [plant_tab("Iwahiba"), "Pour 50 ml"]),
  )

  time_away = each(3h, 24h * 90)
  (tab, spared) = (open_sill(), open_tab("/", browser: "other"))
  for window in [tab, spared] {
    window.click("Real time")
    fill_pan(window, cover)
  }

  for step in lost { spared.click(step) }
  spared.close()
  crash_after(tab, () => for step in lost { tab.click(step) })
  wait(time_away)
  truth = text_of(open_tab("/", browser: "other"), ".welcome")
  windows = [open_sill(), open_sill()]
  wait(1s)
  welcomes = windows.flat_map(window => window.texts(css(".welcome")))
  expect Set.of(welcomes) == Set.of([truth])
}

test "a welcome goes when another window replaces its plants with a copy" {
  set_time_limit(120s)
  tab = open_in_real_time()
  fill_pan(tab, "Off")
  for step in ["Leave for 3 months", "Leave"] { tab.click(step) }
  expect tab.is_visible("Curled up, with no new whorl and 13 new scars.")
  restoring = open_sill()
  offer_copy(restoring, json.encode(Sill()))
  restoring.click("Restore")
  expect text_of(tab, "figcaption") == "As it came to you: 2 whorls, 0 scars"
  expect tab.count(css(".welcome")) == 0
}

test "a welcome that's true stays, whatever care and time follow in another window" {
  set_time_limit(120s)
  tab = open_in_real_time()
  fill_pan(tab, "Off")
  hide_for(tab, 72h)
  told = text_of(tab, ".welcome")
  expect told.contains("6 new scars")
  other = open_sill()
  for step in ["Ajar", "Pour 50 ml", "Fast", plant_tab("Iwahiba"), "Pour 50 ml"] {
    other.click(step)
    wait(1s)
  }

  for step in ["Leave for 3 months", "Leave"] { other.click(step) }
  expect text_of(tab, ".welcome") == told
}

test "whatever was last done is still there after the browser is killed" {
  set_time_limit(120s)
  steps: List<Text> = each(
    ["Pour 50 ml"],
    ["Tip out"],
    ["Clay dish", "Three", "Shut"],
    ["Leave for 3 months", "Leave", "Back to the sill"],
    [plant_tab("Iwahiba")],
  )

  shown = "#date, #water, .figure, figcaption, [aria-pressed=true], [aria-selected=true]"
  tab = open_sill()
  tab.click("Pour 50 ml")
  var left = ""
  crash_after(tab, () => {
    for step in steps { tab.click(step) }
    left = text_of(tab, shown)
  })

  expect text_of(open_sill(), shown) == left
}

test "a plant that's kept in real time isn't hurried after a reload" {
  tab = open_sill()
  for step in ["Real time", "Pour 50 ml"] { tab.click(step) }
  tab.reload()
  wait(2s)
  expect text_of(tab, "#date") == "Day 1, 09:00"
}

// This finds the choices on the page, so it covers any that's added later.
test "every choice is still made when the page is next opened, even after a crash" {
  set_time_limit(120s)
  var tab = open_sill()
  choices = tab.texts(css("button[aria-pressed]"))
  expect choices.has("Fast") and choices.has("Shut")
  for choice in choices {
    crash_after(tab, () => tab.click(choice))
    tab = open_sill()
    expect tab.texts(css("[aria-pressed=true]")).has(choice)
  }
}

test "news that nobody has read isn't replaced by the next absence's" {
  set_time_limit(120s)
  tab = open_sill()
  fill_pan(tab, "Off")
  for time in [24h * 30, 3h] { hide_for(tab, time) }
  expect tab.texts(css(".welcome dd"))[0] == "Curled up, with no new whorl and 13 new scars."
  expect tab.is_visible("You were away for 30 days")
}

test "the welcome is the same, whether or not the page was in view along the way" {
  set_time_limit(240s)
  (glimpsed, unseen) = (open_sill(), open_tab("/", browser: "other"))
  for tab in [glimpsed, unseen] { fill_pan(tab, "Raised") }
  unseen.hide()
  for time in [each(3h, 90h), each(45m, 3h, 240h)] { hide_for(glimpsed, time) }
  unseen.show()
  expect text_of(unseen, ".welcome").starts_with("You were away")
  expect text_of(glimpsed, ".welcome") == text_of(unseen, ".welcome")
}

test "no choice, change of window or reload takes away a plant's past" {
  set_time_limit(240s)
  past = "After cycle 1: 3 whorls, 0 scars"
  one = open_in_real_time()
  fill_pan(one, "Ajar")
  for step in ["Leave for 3 months", "Back to the sill"] { one.click(step) }
  expect text_of(one, "figcaption") == past
  two = open_sill()
  for tab in [one, two] {
    for choice in Pace.all {
      tab.click(choice.label)
      for seen in [one, two] { expect text_of(seen, "figcaption") == past }
    }

    for species in Species.all {
      look_at(tab, species.label)
      look_at(tab, "Rose of Jericho")
      for seen in [one, two] { expect text_of(seen, "figcaption") == past }
    }

    hide_for(tab, 1s)
    for seen in [one, two] { expect text_of(seen, "figcaption") == past }
    tab.reload()
    for seen in [one, two] { expect text_of(seen, "figcaption") == past }
  }
}
