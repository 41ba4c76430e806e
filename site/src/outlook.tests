import test_tabs { css }
import ./helpers { fill_pan, open_in_real_time, text_of }

with test_tabs

test "only the bad news is red" {
  set_time_limit(120s)
  tab = open_in_real_time()
  fill_pan(tab, "Raised")
  expect text_of(tab, "#forecast strong") == "a new whorl at 83% and 2 new scars."
  for (cover, bad) in [
    ("Raised", "2 new scars"),
    ("Ajar", ""),
    ("Off", "no new whorl | 13 new scars"),
  ] {
    tab.click(cover)
    expect text_of(tab, "#forecast .bad") == bad
  }
}

test "the chart's days are labeled, and on a phone a long forecast's labels stay apart" {
  set_time_limit(120s)
  tab = open_in_real_time()
  expect text_of(tab, ".axis span") == "Day 1 | Day 2 | Day 3 | Day 4"
  tab.resize(320, 640)
  tab.click("One")
  fill_pan(tab, "Shut")
  expect text_of(tab, ".axis span") == "Day 2 | Day 4 | Day 6 | Day 8"
  var free_from = tab.bounding_box(css(".axis")).x
  for label in tab.texts(css(".axis span")) {
    box = tab.bounding_box(css(".axis span", text: label))
    expect box.x >= free_from and box.height >= 12.0
    free_from = box.x + box.width
  }
}
