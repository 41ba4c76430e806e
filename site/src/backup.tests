import test_tabs { css }
import ./helpers/browsing {
  fill_pan, look_at, offer_copy, open_in_real_time, open_sill, text_of, water_and_steps,
}
import ./helpers/drafting { set_refill_plan }
import ./helpers/pointing { pause_between_taps }
import ./helpers/samples { before_pours, first_release, impossible_sills, new_sill_with }

with test_tabs

test "a saved copy brings the plants back, but only if the person agrees" {
  set_time_limit(120s)
  tab = open_in_real_time()
  fill_pan(tab, "Ajar")
  tab.click("Save a copy")
  tab.add_file("copy.json", "application/json", tab.downloads()[0].body)
  tab.click("Tip out")
  for (answer, water) in [("Cancel", "0"), ("Restore", "300")] {
    tab.type(css("#restore"), "copy.json")
    pause_between_taps()
    tab.click(answer)
    expect text_of(tab, "#water") == "{water} of 300 ml"
  }
}

test "some other file is refused" {
  tab = open_sill()
  tab.add_file("other.json", "application/json", `{"pots":[],"now":0}`.bytes)
  tab.type(css("#restore"), "other.json")
  expect tab.is_visible("That isn't a copy of a sill, so nothing has changed.")
}

test "an impossible copy is refused, and the plants stay as they were" {
  set_time_limit(120s)
  tab = open_sill()
  for step in ["Real time", "Pour 50 ml"] { tab.click(step) }
  saved = tab.stored(:unsent, "sill") else panic("a pour is saved")
  offer_copy(tab, impossible_sills()[each(0..4)])
  expect tab.is_visible("That isn't a copy of a sill, so nothing has changed.")
  expect tab.stored(:unsent, "sill") == saved
}

test "the oldest copy that's taken can be played, and is still there after a reload" {
  set_time_limit(120s)
  tab = open_sill()
  offer_copy(tab, new_sill_with(`"now":36`, `"now":35040000000,"settled_ms":-9007199254740992`))
  for step in ["Restore", "Back to the sill", "Pour 50 ml", "Leave for 3 months", "Leave"] {
    tab.click(step)
  }

  tab.reload()
  expect text_of(tab, "figcaption").starts_with("After cycle 1:")
}

// It was saved on the 15th of January, and a test's clock starts on the 1st of March.
test "a copy from the first release keeps its past, and lives through the time since it was saved" {
  set_time_limit(120s)
  tab = open_sill()
  offer_copy(tab, first_release.utf8_lossy())
  tab.click("Restore")
  expect tab.is_visible("You were away for 45 days")
  tab.click("Back to the sill")
  expect text_of(tab, "figcaption") == "After cycle 1: 2 whorls, 5 scars"
  look_at(tab, "Sanjeevani")
  expect text_of(tab, ".history h2") == "Sanjeevani Selaginella bryopteris"
  expect text_of(tab, "figcaption").starts_with("After cycle 11: 12 whorls")
  tab.type("Cycle to show", "4")
  expect text_of(tab, "figcaption") == "After cycle 4: 6 whorls, 0 scars"
}

test "a step in an older copy has no pours, and a copy with seven is refused" {
  set_time_limit(120s)
  tab = set_refill_plan()
  pause_between_taps()  // The next button scrolls to where Set it was.
  tab.click("Save a copy")
  offer_copy(tab, before_pours.utf8_lossy())
  tab.click("Restore")
  expect water_and_steps(tab)
    == "Day 1, 09:00 | 300 of 300 ml | a new whorl at 96% and no new scars. | Day 3, 10:30"
  expect text_of(tab, ".waiting small")
    == "When the new whorl is ripe: clay dish, one wick, cover ajar"

  stored = tab.stored(:unsent, "sill")
  offer_copy(tab, tab.downloads()[0].body.utf8_lossy().replace(`"pours":4`, `"pours":7`))
  expect tab.is_visible("That isn't a copy of a sill, so nothing has changed.")
  expect tab.stored(:unsent, "sill") == stored
}

type RefusingBrowser {}

RefusingBrowser is Lasting {
  fn ask(self) -> Lasting.ask { :refused }
}

test "the browser is asked to keep the plants, once a visit, if any has been woken"
    with Lasting = RefusingBrowser {} {
  set_time_limit(120s)
  tab = open_sill()
  tab.click("Ajar")
  expect Lasting.ask.calls.size == 0
  for step in ["Pour 50 ml", "Leave for 3 months", "Leave", "Back to the sill"] {
    tab.click(step)
    expect Lasting.ask.calls.size == 1
  }

  tab.reload()
  expect Lasting.ask.calls.size == 2
}
