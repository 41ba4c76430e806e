import test_tabs { css }
import ./helpers/browsing { come_back_after, hide_for, open_in_real_time, open_sill, text_of }

with test_tabs

test "a saucer fills only to its brim, and a smaller one spills the rest" {
  tab = open_sill()
  tab.click("None")
  for _ in 0..5 { tab.click("Pour 50 ml") }
  expect text_of(tab, "#water") == "250 of 250 ml" and tab.is_disabled("Pour 50 ml")
  tab.click("Clay dish")
  tab.click("Tin pan")
  expect text_of(tab, "#water") == "150 of 300 ml"
  tab.click("Tip out")
  expect text_of(tab, "#water") == "0 of 300 ml" and tab.is_disabled("Tip out")
}

test "water that no wick carries dries up, and then has nothing to wake the plant with" {
  set_time_limit(120s)
  tab = open_in_real_time()
  for step in ["None", "Pour 50 ml"] { tab.click(step) }
  hide_for(tab, 48h)
  expect tab.texts(css(".welcome dd")) == List.filled(3, "Just as you left it.")
  tab.click("Back to the sill")
  expect text_of(tab, "#water") == "26 of 250 ml"
  come_back_after(tab, 52h)
  expect text_of(tab, "#water") == "0 of 250 ml"
  tab.click("Two")
  expect text_of(tab, "[aria-label=Wicks] [aria-pressed=true]") == "Two"
  expect text_of(tab, "[aria-selected=true] small, .sugar .figure") == "Dormant | 100%"
}
