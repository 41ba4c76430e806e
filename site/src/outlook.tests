import test_tabs
import ./helpers { fill_pan, open_in_real_time, text_of }

with test_tabs

test "only the bad news is red" {
  set_time_limit(120s)
  tab = open_in_real_time()
  fill_pan(tab, "Raised")
  expect text_of(tab, "#forecast strong") == "a new whorl at 83% and 2 new scars."
  for (cover, bad) in [
    ("Raised", "2 new scars"),
    ("Ajar", ""),
    ("Off", "no new whorl | 13 new scars"),
  ] {
    tab.click(cover)
    expect text_of(tab, "#forecast .bad") == bad
  }
}
