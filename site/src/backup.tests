import test_tabs { css, wait }
import ./helpers { fill_pan, open_sill, text_of }

with test_tabs

test "a saved copy brings the plants back, but only if the person agrees" {
  tab = open_sill()
  tab.click("Real time")
  fill_pan(tab, "Ajar")
  tab.click("Save a copy")
  tab.add_file("copy.json", "application/json", tab.downloads()[0].body)
  tab.click("Tip out")
  for (answer, water) in [("Cancel", "0"), ("Restore", "300")] {
    tab.type(css("#restore"), "copy.json")
    tab.click(answer)
    expect text_of(tab, "#water") == "{water} of 300 ml"
  }
}

test "some other file is refused" {
  tab = open_sill()
  tab.add_file("other.json", "application/json", `{"pots":[],"now":0}`.bytes)
  tab.type(css("#restore"), "other.json")
  expect tab.is_visible("That isn't a copy of a sill, so nothing has changed.")
}

test "a damaged save is set aside, and the person is told" {
  tab = open_sill()
  tab.store(:local, "sill", "damaged")
  wait(1s)
  expect tab.count(css(".toast")) == 0  // An open page still has its plants.
  tab.reload()
  wait(1s)
  expect tab.count(css(".toast")) == 1
  expect tab.has_text(css(".toasts"), "couldn't be read")
  expect tab.stored(:local, "sill.unread") == "damaged"
}
