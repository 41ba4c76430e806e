import test_tabs { BrowserTab, css, role, wait }
import ./helpers/browsing { fill_pan, look_at, open_in_real_time, open_sill, text_of }
import ./helpers/pointing { green_points }

with test_tabs

test "a first cycle goes as README.md says" {
  set_time_limit(120s)
  tab = open_in_real_time()
  expect text_of(tab, "[aria-selected=true] span, #date") == "Rose of Jericho | Day 1, 09:00"
  fill_pan(tab, "Off")
  expect text_of(tab, ".sugar .figure, .outlook h3, #forecast strong")
    == "70% | If you leave it now | no new whorl and 13 new scars."
  tab.click("Ajar")
  expect text_of(tab, "#forecast")
    == "Green for 5 days, and dormant in 7 days, with a new whorl at 78% and no new scars."
  tab.click("Leave for 3 months")
  expect tab.is_visible("Curled up, with a new whorl at 78% and no new scars.")
  tab.click("Back to the sill")
  expect text_of(tab, "figcaption") == "After cycle 1: 3 whorls, 0 scars"
}

test "each plant has its own rig and water, and the page remembers which one was chosen" {
  set_time_limit(120s)
  tab = open_sill()
  fill_pan(tab, "Shut")
  wait(8s)
  look_at(tab, "Sanjeevani")
  expect green_points(tab) == 0
  tab.click("Clay dish")
  tab.reload()
  expect text_of(tab, "[role=tab] small, #water") == "Green | Dormant | Dormant | 0 of 150 ml"
  look_at(tab, "Rose of Jericho")
  expect text_of(tab, ".choices [aria-pressed=true]") == "Tin pan | Two | Shut"
}

test "the page fits a phone, with a journal to show" {
  tab = open_sill()
  tab.resize(360, 740)
  for step in ["Pour 50 ml", "Leave for 3 months", "Leave", "Back to the sill"] { tab.click(step) }
  expect not tab.overflows_horizontally(css("html"))
}

test "nothing that's pressed at random breaks it" {
  set_time_limit(120s)
  open_sill().run_random_steps(40)
}

// The tooltips that show as Tab goes from the top of the page to its foot.
fn tips_by_keyboard(tab: BrowserTab) -> Text {
  var tips = List<Text>()
  tab.focus(css("[role=tab][aria-selected=true]"))
  while not tab.is_focused("Save a copy") {
    tab.press("tab")
    wait(500ms)
    tips += tab.texts(role(:tooltip))
  }

  tips.join(" | ")
}

test "the keyboard can find out which day the dry wind comes" {
  set_time_limit(120s)
  expect tips_by_keyboard(open_sill()).contains("Day 4: Dry wind")
}

// This counts the page's tooltips, so one that's added later can't be left out.
test "the keyboard can read whatever a tooltip tells the mouse" {
  set_time_limit(120s)
  tab = open_in_real_time()
  fill_pan(tab, "Shut")
  by_keyboard = tips_by_keyboard(tab)
  var tips = List<Text>()
  for parent in ["[aria-label=Pace]", ".chart", ".chart ol"] {
    for nth in 1..=tab.count(css("{parent} > *")) {
      tips.push(tab.attribute(css("{parent} > :nth-child({nth})"), "data-tip") else continue)
    }
  }

  expect tips.size == tab.count(css("[data-tip]"))
  for tip in tips { expect by_keyboard.contains(tip) }
}
