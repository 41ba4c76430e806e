import test_tabs { BrowserTab, css, wait }
import ./helpers/browsing { fill_pan, hide_for, look_at, open_in_real_time, open_sill, text_of }
import ./helpers/pointing { pause_between_taps }

with test_tabs

// Each plant's line in the question about leaving, or none if that isn't being asked.
fn lines(tab: BrowserTab) -> List<Text> { tab.texts(css(".leaving dd")) }

test "a trip ends as it was forecast to, and a second one changes nothing" {
  set_time_limit(120s)
  tab = open_sill()
  fill_pan(tab, "Ajar")
  promised = text_of(tab, "#forecast strong")
  tab.click("Leave for 3 months")
  expect tab.is_visible("You were away for 3 months")
  expect tab.texts(css(".welcome dd"))[0] == "Curled up, with {promised}"
  tab.click("Back to the sill")
  expect text_of(tab, "#date, #weather, .sugar .note")
    == "Day 91, 09:00 | Cloudy | Waking costs 32%"

  tab.click("Leave for 3 months")
  expect tab.texts(css(".welcome dd")) == List.filled(3, "Just as you left it.")
  tab.press("escape")
  expect text_of(tab, ".figure") == "0% | 100% | 0%"
}

test "leaving asks first if it would scar a plant that's out of view" {
  set_time_limit(120s)
  tab = open_in_real_time()
  fill_pan(tab, "Off")
  look_at(tab, "Iwahiba")
  fill_pan(tab, "Ajar")
  look_at(tab, "Sanjeevani")
  tab.click("Leave for 3 months")
  expect text_of(tab, "#date") == "Day 1, 09:00"
  expect text_of(tab, ".leaving dt") == "Rose of Jericho | Iwahiba | Sanjeevani"
  expect lines(tab) == [
    "Would curl up, with no new whorl and 13 new scars.",
    "Would curl up, with a new whorl at 94% and no new scars.",
    "No change.",
  ]

  tab.click("Stay")
  for name in ["Rose of Jericho", "Iwahiba"] {
    look_at(tab, name)
    expect text_of(tab, "#date, #water") == "Day 1, 09:00 | 300 of 300 ml"
  }

  pause_between_taps()
  for step in ["Leave for 3 months", "Leave"] { tab.click(step) }
  expect text_of(tab, "#date") == "Day 91, 09:00" and lines(tab).is_empty()
  expect tab.texts(css(".welcome dd")) == [
    "Curled up, with no new whorl and 13 new scars.",
    "Curled up, with a new whorl at 94% and no new scars.",
    "Just as you left it.",
  ]
}

// The tin pan is filled under that cover. With no cover named, the first rig gets one pour.
table Goodbye | cover: Str? | is_asked: Bool | outcome: Str {
  gentle      | "Ajar"      | false          | "a new whorl at 78% and no new scars."
  scarring    | "Raised"    | true           | "a new whorl at 83% and 2 new scars."
  fruitless   | none        | true           | "no new whorl and no new scars."
}

test "leaving asks just if there's a scar or a whorl at stake, whichever plant is in view" {
  set_time_limit(240s)
  goodbye = Goodbye.all[each(0..Goodbye.all.size)]
  tab = open_in_real_time()
  if goodbye.cover is some(cover) { fill_pan(tab, cover) } else { tab.click("Pour 50 ml") }
  look_at(tab, each("Rose of Jericho", "Iwahiba"))
  tab.click("Leave for 3 months")
  if goodbye.is_asked {
    expect lines(tab) == ["Would curl up, with {goodbye.outcome}", "No change.", "No change."]
    tab.click("Leave")
  }

  expect tab.texts(css(".welcome dd"))[0] == "Curled up, with {goodbye.outcome}"

  // They're all dormant now, so there's nothing to ask.
  for step in ["Back to the sill", "Leave for 3 months"] { tab.click(step) }
  expect text_of(tab, "#date") == "Day 181, 09:00" and lines(tab).is_empty()
}

fn ask_with_cover_off() -> BrowserTab {
  tab = open_in_real_time()
  fill_pan(tab, "Off")
  tab.click("Leave for 3 months")
  tab
}

test "Stay has the focus, and neither it nor Escape changes anything" {
  set_time_limit(120s)
  tab = ask_with_cover_off()
  saved = tab.stored(:unsent, "sill")
  expect tab.is_focused("Stay")
  tab.press(each("enter", "escape"))
  expect lines(tab).is_empty() and tab.is_focused("Leave for 3 months")
  expect tab.stored(:unsent, "sill") == saved
}

test "the question follows care that's given in another window" {
  set_time_limit(120s)
  tab = ask_with_cover_off()
  open_sill().click("Ajar")
  expect lines(tab)[0] == "Would curl up, with a new whorl at 78% and no new scars."
  tab.click("Leave")
  expect tab.texts(css(".welcome dd"))[0] == "Curled up, with a new whorl at 78% and no new scars."
}

test "if the sill has changed unheard, leaving shows what it would do now, and waits for a yes" {
  set_time_limit(120s)
  tab = open_in_real_time()
  fill_pan(tab, "Off")
  uncovered = tab.stored(:unsent, "sill")
  was_asking = each(false, true)
  for step in if was_asking { ["Raised", "Leave for 3 months"][..] } else { ["Ajar"][..] } {
    tab.click(step)
  }

  tab.store(:unsent, "sill", uncovered, is_heard: false)
  tab.click(if was_asking { "Leave" } else { "Leave for 3 months" })
  expect text_of(tab, "#date") == "Day 1, 09:00"
  expect lines(tab)[0] == "Would curl up, with no new whorl and 13 new scars."
  tab.click("Leave")
  expect tab.texts(css(".welcome dd"))[0] == "Curled up, with no new whorl and 13 new scars."
}

test "real time passes while the question is open" {
  set_time_limit(120s)
  tab = ask_with_cover_off()
  hide_for(tab, 1h)
  tab.click("Stay")
  expect text_of(tab, "#date") == "Day 1, 10:00"
}

test "scars that come while the question is open are no longer put down to leaving" {
  set_time_limit(120s)
  tab = ask_with_cover_off()
  hide_for(tab, 72h)
  expect tab.texts(css(".welcome dd"))[0].ends_with("moisture and 6 new scars.")
  tab.click("Back to the sill")
  expect lines(tab)[0] == "Would curl up, with no new whorl and 7 new scars."
  expect tab.is_focused("Stay")
  tab.click("Leave")
  expect tab.texts(css(".welcome dd"))[0] == "Curled up, with no new whorl and 7 new scars."
}
