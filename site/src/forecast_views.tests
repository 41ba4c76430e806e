import test_tabs { css }
import ./helpers/browsing { fill_pan, open_in_real_time, open_sill, text_of }

with test_tabs

test "the forecast and its chart follow the rig" {
  tab = open_sill()
  expect text_of(tab, "#forecast") == "It stays just as it is, however long you're away."
  expect text_of(tab, ".chart li") == "Sunny | Cloudy | Sunny | Dry wind | Cloudy"
  fill_pan(tab, "Off")
  expect text_of(tab, "#forecast strong") == "no new whorl and 13 new scars."

  // It starts to curl 69 hours into the chart's 96, just under the green line, which is at 28.6.
  expect (tab.attribute(css("polyline.strained"), "points") else "").starts_with("286.5,27.")
  expect (tab.attribute(css("polyline.course"), "points") else "").contains(" 287.5,28.7 ")

  tab.click("Ajar")
  expect text_of(tab, "#forecast")
    == "Green for 5 days, and dormant in 7 days, with a new whorl at 78% and no new scars."
}

test "only the bad news is red" {
  set_time_limit(120s)
  tab = open_in_real_time()
  fill_pan(tab, "Raised")
  expect text_of(tab, "#forecast strong") == "a new whorl at 83% and 2 new scars."
  for (cover, bad) in [
    ("Raised", "2 new scars"),
    ("Ajar", ""),
    ("Off", "no new whorl | 13 new scars"),
  ] {
    tab.click(cover)
    expect text_of(tab, "#forecast .bad") == bad
  }
}

test "the chart's days are labeled, and on a phone a long forecast's labels stay apart" {
  set_time_limit(120s)
  tab = open_in_real_time()
  expect text_of(tab, ".axis span") == "Day 1 | Day 2 | Day 3 | Day 4"
  tab.resize(320, 640)
  tab.click("One")
  fill_pan(tab, "Shut")
  expect text_of(tab, ".axis span") == "Day 2 | Day 4 | Day 6 | Day 8"
  var free_from = tab.bounding_box(css(".axis")).x
  for label in tab.texts(css(".axis span")) {
    box = tab.bounding_box(css(".axis span", text: label))
    expect box.x >= free_from and box.height >= 12.0
    free_from = box.x + box.width
  }
}
