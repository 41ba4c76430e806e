import test_tabs { css, wait }
import ./helpers/browsing {
  crash_after, fill_pan, hide_for, look_at, open_in_real_time, open_sill, open_with_older_save,
  plant_tab, text_of,
}
import ./helpers/samples { first_release }

with test_tabs

// Reloads, crashes and full storage.

test "a plant that's kept in real time isn't hurried after a reload" {
  tab = open_sill()
  for step in ["Real time", "Pour 50 ml"] { tab.click(step) }
  tab.reload()
  wait(2s)
  expect text_of(tab, "#date") == "Day 1, 09:00"
}

test "a goodbye that's arranged just before the browser is killed still happens" {
  set_time_limit(120s)
  tab = open_sill()
  fill_pan(tab, "Off")
  crash_after(tab, () => tab.click("Ajar"))
  wait(24h * 90)
  back = open_sill()
  wait(1s)  // What the crash took comes back a moment after the page opens.
  expect back.texts(css(".welcome dd"))[0] == "Curled up, with a new whorl at 78% and no new scars."
}

test "whatever was last done is still there after the browser is killed" {
  set_time_limit(120s)
  steps: List<Text> = each(
    ["Pour 50 ml"],
    ["Tip out"],
    ["Clay dish", "Three", "Shut"],
    ["Leave for 3 months", "Leave", "Back to the sill"],
    [plant_tab("Iwahiba")],
  )

  shown = "#date, #water, .figure, figcaption, [aria-pressed=true], [aria-selected=true]"
  tab = open_sill()
  tab.click("Pour 50 ml")
  var left = ""
  crash_after(tab, () => {
    for step in steps { tab.click(step) }
    left = text_of(tab, shown)
  })

  expect text_of(open_sill(), shown) == left
}

// This finds the choices on the page, so it covers any that's added later.
test "every choice is still made when the page is next opened, even after a crash" {
  set_time_limit(120s)
  var tab = open_sill()
  choices = tab.texts(css("button[aria-pressed]"))
  expect choices.has("Fast") and choices.has("Shut")
  for choice in choices {
    crash_after(tab, () => tab.click(choice))
    tab = open_sill()
    expect tab.texts(css("[aria-pressed=true]")).has(choice)
  }
}

test "the plant still lives when the browser has no room to save it" {
  tab = open_sill()
  tab.set_storage_full(true)
  fill_pan(tab, "Off")
  wait(3s)
  expect text_of(tab, ".figure") == "33% | 70% | 0%"
}

// Several windows that save the same sill.

test "two windows tend the same plant, and it pays to wake only once" {
  set_time_limit(120s)
  (one, two) = (open_sill(), open_sill())
  for tab in [one, two, one] { tab.click("Pour 50 ml") }
  for tab in [one, two] {
    expect text_of(tab, ".sugar .figure, #water") == "70% | 150 of 250 ml"
  }

  wait(2s)
  expect text_of(one, "#date, .figure, #water") == text_of(two, "#date, .figure, #water")
}

test "a window that was left behind doesn't undo the whorl that grew in another" {
  set_time_limit(120s)
  (behind, front) = (open_sill(), open_sill())
  behind.hide()
  fill_pan(front, "Ajar")
  for step in ["Leave for 3 months", "Back to the sill"] { front.click(step) }
  behind.show()
  behind.click("Pour 50 ml")
  for tab in [behind, front] {
    expect text_of(tab, ".sugar .figure, figcaption") == "68% | After cycle 1: 3 whorls, 0 scars"
  }
}

test "no choice, change of window or reload takes away a plant's past" {
  set_time_limit(240s)
  past = "After cycle 1: 3 whorls, 0 scars"
  one = open_in_real_time()
  fill_pan(one, "Ajar")
  for step in ["Leave for 3 months", "Back to the sill"] { one.click(step) }
  expect text_of(one, "figcaption") == past
  two = open_sill()
  for tab in [one, two] {
    for choice in Pace.all {
      tab.click(choice.label)
      for seen in [one, two] { expect text_of(seen, "figcaption") == past }
    }

    for species in Species.all {
      look_at(tab, species.label)
      look_at(tab, "Rose of Jericho")
      for seen in [one, two] { expect text_of(seen, "figcaption") == past }
    }

    hide_for(tab, 1s)
    for seen in [one, two] { expect text_of(seen, "figcaption") == past }
    tab.reload()
    for seen in [one, two] { expect text_of(seen, "figcaption") == past }
  }
}

// An earlier release's save.

test "an earlier release's save is carried on from, and is left as it was" {
  set_time_limit(120s)
  text = first_release.utf8_lossy()
  tab = open_with_older_save(text)
  expect text_of(tab, "figcaption") == "After cycle 1: 2 whorls, 5 scars"
  for step in ["Back to the sill", "Pour 50 ml", "Leave for 3 months", "Leave"] { tab.click(step) }
  tab.reload()
  expect text_of(tab, "figcaption").starts_with("After cycle 2:")
  expect tab.stored(:local, "sill") == text

  tab.store(:unsent, "sill", "damaged")
  tab.reload()
  expect tab.has_text(css(".toasts"), "couldn't be read, so these are from an earlier save")
  expect text_of(tab, "figcaption") == "After cycle 1: 2 whorls, 5 scars"
}
