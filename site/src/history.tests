import test_tabs { BrowserTab, css }
import ./helpers/browsing { fill_pan, look_at, open_sill, text_of }

with test_tabs

fn take_trip(tab: BrowserTab) {
  tab.click("Leave for 3 months")
  if tab.is_visible("Stay") { tab.click("Leave") }
  tab.click("Back to the sill")
}

// The oldest frond points to the right, and is the first to be scarred.
fn is_oldest_tip_rusty(tab: BrowserTab) -> Bool {
  size = tab.bounding_box(css("#spiral")).width
  along = List.filled_by(14, i => size * (0.8 + 0.01 * F64(i)))
  along.map(x => tab.color_at(css("#spiral"), x, size / 2.0)).any(color => color.r > color.g + 50)
}

test "the journal says how each cycle went" {
  tab = open_sill()
  expect tab.has_text(css(".history"), "No cycles yet")
  fill_pan(tab, "Ajar")
  take_trip(tab)
  for step in ["Pour 50 ml", "Tip out"] { tab.click(step) }
  take_trip(tab)
  expect text_of(tab, ".history tbody :is(td, th)")
    == "2 | never | None: sugar not repaid | 0 | 1 | 5 days | Added, at 78% | 0"
  expect text_of(tab, "figcaption") == "After cycle 2: 3 whorls, 0 scars"
  look_at(tab, "Iwahiba")
  expect text_of(tab, "figcaption") == "As it came to you: 2 whorls, 0 scars"
}

test "a scar is drawn on the same frond after a new whorl, and not before it happened" {
  tab = open_sill()
  fill_pan(tab, "Off")
  take_trip(tab)
  expect text_of(tab, ".history tbody :is(td, th)") == "1 | 3 days | None: ended at 0% | 13"
  fill_pan(tab, "Ajar")
  take_trip(tab)
  expect text_of(tab, "figcaption").starts_with("After cycle 2: 3 whorls")
  expect is_oldest_tip_rusty(tab)
  tab.type("Cycle to show", "1")
  expect text_of(tab, "figcaption") == "After cycle 1: 2 whorls, 13 scars"
  expect is_oldest_tip_rusty(tab)
  tab.type("Cycle to show", "0")
  expect not is_oldest_tip_rusty(tab)
}
