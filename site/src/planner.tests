import test_tabs { BrowserTab, css, wait }
import ./helpers { hide_for, look_at, open_in_real_time, open_sill, text_of }

with test_tabs

const open_rig: List<Text> = ["Tin pan", "Two", "Off"]

// `owner` is "Start" or a step, such as "Step 1".
fn choose_rig(tab: BrowserTab, owner: Str, choices: [Text]) {
  for i, field in ["Saucer", "Wicks", "Cover"] { tab.type("{owner}: {field}", choices[i]) }
}

fn draft_open_start() -> BrowserTab {
  tab = open_in_real_time()
  tab.click("Plan a goodbye")
  choose_rig(tab, "Start", open_rig)
  tab.type("Start: Pours", "6")
  tab
}

fn outcome(tab: BrowserTab) -> Text { text_of(tab, "#preview strong") }

fn is_open(tab: BrowserTab) -> Bool { tab.count(css(".planner")) == 1 }

// The plant in view: its sugar, its water and its rig.
fn state(tab: BrowserTab) -> Text {
  text_of(tab, ".sugar .figure, #water, .choices [aria-pressed=true]")
}

test "the preview follows the start, and a draft that's canceled changes nothing" {
  set_time_limit(120s)
  tab = draft_open_start()
  expect outcome(tab) == "no new whorl and 13 new scars."
  expect tab.count(css(".planner polyline.strained")) == 1
  tab.type("Start: Cover", "Ajar")
  expect text_of(tab, "#preview")
    == "Green for 5 days, and dormant in 7 days, with a new whorl at 78% and no new scars."
  expect tab.count(css(".planner polyline.strained")) == 0
  tab.type("Start: Pours", "0")
  expect text_of(tab, "#preview").starts_with("The plant stays dormant")
  tab.type("Start: Pours", "6")
  if each(false, true) { tab.click("Cancel") } else { tab.press("escape") }
  expect not is_open(tab) and tab.is_focused("Plan a goodbye")
  expect text_of(tab, "[aria-selected=true] small") == "Dormant"
  expect state(tab) == "100% | 0 of 250 ml | Glazed bowl | Two | Raised"
}

test "setting a draft does its start, and spills what it said" {
  set_time_limit(120s)
  tab = draft_open_start()
  expect text_of(tab, "#start .told") == "Done at once, and spills nothing."
  tab.type("Start: Saucer", "Glazed bowl")
  expect text_of(tab, "#start .told") == "Done at once, and spills 50 ml."
  promised = text_of(tab, "#preview")
  tab.click("Set it")
  expect not is_open(tab) and text_of(tab, "#forecast") == promised
  expect state(tab) == "70% | 250 of 250 ml | Glazed bowl | Two | Off"
}

test "the preview follows care that's given in another window" {
  set_time_limit(120s)
  tab = draft_open_start()
  open_sill().click("Pour 50 ml")
  expect text_of(tab, "#start .told") == "Done at once, and spills 50 ml."
  tab.click("Set it")
  expect not is_open(tab) and state(tab) == "70% | 300 of 300 ml | Tin pan | Two | Off"
}

test "if the preview has changed unheard, the dialog stays open with the new one" {
  set_time_limit(120s)
  tab = open_in_real_time()
  dry = tab.stored(:unsent, "sill")
  for step in ["Pour 50 ml", "Plan a goodbye"] { tab.click(step) }
  tab.type("Start: Cover", "Ajar")
  tab.store(:unsent, "sill", dry, is_heard: false)
  tab.click("Set it")
  expect text_of(tab, "#preview").starts_with("The plant stays dormant")
  expect tab.is_visible("The preview has just changed, so nothing was set.")
  expect tab.stored(:unsent, "sill") == dry
  tab.click("Set it")
  expect not is_open(tab) and state(tab) == "100% | 0 of 250 ml | Glazed bowl | Two | Ajar"
}
