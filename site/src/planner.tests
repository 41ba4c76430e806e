import test_tabs { BrowserTab, css, wait }
import ./helpers/browsing {
  come_back_after, hide_for, look_at, open_in_real_time, open_sill, pot_state, set_back, text_of,
}
import ./helpers/drafting {
  add_step, add_timed_step, draft_gentle_goodbye, draft_open_start, is_planning, previewed,
  set_refill_plan, step_notes, step_times,
}
import ./helpers/samples { gentle_rig, open_rig }

with test_tabs

const rig_fields: List<Text> = ["Saucer", "Wicks", "Cover"]

// What's chosen in the fields of the start or a step.
fn chosen(tab: BrowserTab, owner: Str, fields: [Text]) -> Text {
  fields.map(field => tab.value("{owner}: {field}")).join(" ")
}

// Editing a draft.

test "the preview follows the start, and a draft that's canceled changes nothing" {
  set_time_limit(120s)
  tab = draft_open_start()
  expect previewed(tab) == "no new whorl and 13 new scars."
  expect tab.count(css(".planner polyline.strained")) == 1
  tab.type("Start: Cover", "Ajar")
  expect text_of(tab, "#preview")
    == "Green for 5 days, and dormant in 7 days, with a new whorl at 78% and no new scars."
  expect tab.count(css(".planner polyline.strained")) == 0
  tab.type("Start: Pours", "0")
  expect text_of(tab, "#preview").starts_with("The plant stays dormant")
  tab.type("Start: Pours", "6")
  if each(false, true) { tab.click("Cancel") } else { tab.press("escape") }
  expect not is_planning(tab) and tab.is_focused("Plan a goodbye")
  expect text_of(tab, "[aria-selected=true] small") == "Dormant"
  expect pot_state(tab) == "100% | 0 of 250 ml | Glazed bowl | Two | Raised"
}

test "steps keep their order, a new one copies the rig before it, and three is the most" {
  set_time_limit(120s)
  tab = draft_open_start()
  add_timed_step(tab, "Day 3", "12:00", Rig { saucer: :tin, wicks: 2, cover: :raised })
  _ = add_step(tab, "The new whorl is ripe", gentle_rig)
  expect step_times(tab) == ["Day 3, 12:00", "Day 3, 12:00"]
  expect previewed(tab) == "a new whorl at 100% and no new scars."
  tab.type("Step 1: Hour", "06:00")
  expect step_times(tab) == ["Day 3, 06:00", "Day 3, 11:30"]
  expect previewed(tab) == "a new whorl at 96% and no new scars."
  tab.click("Add a step")
  expect chosen(tab, "Step 3", rig_fields) == "clay 1 ajar" and tab.is_disabled("Add a step")

  for step in ["Remove step 1", "Remove step 2"] { tab.click(step) }
  expect step_times(tab) == ["Day 3, 10:30"]
    and chosen(tab, "Step 1", ["When", "Saucer"]) == "ripe clay"
  for step in ["Remove step 1", "Add a step"] { tab.click(step) }
  expect chosen(tab, "Step 1", rig_fields) == "tin 2 off"
}

test "a step says what it spills, and a second draft begins as the plan that's waiting" {
  set_time_limit(120s)
  tab = draft_open_start()
  add_timed_step(tab, "Day 1", "12:00", Rig { saucer: :clay, wicks: 2, cover: :ajar })
  expect step_notes(tab) == ["Done at Day 1, 12:00, and spills 126 ml."]
  expect previewed(tab) == "no new whorl and no new scars."
  for step in ["Set it", "Plan a goodbye"] { tab.click(step) }
  expect chosen(tab, "Start", rig_fields + ["Pours"]) == "tin 2 off 0"
  expect step_notes(tab) == ["Done at Day 1, 12:00, and spills 126 ml."]
  expect text_of(tab, ".step option:checked")
    == "A day and hour come | Day 1 | 12:00 | Clay dish | Two | Ajar | None"
  tab.type("Start: Saucer", "Clay dish")
  expect text_of(tab, "#start .told") == "Done at once, and spills 150 ml."
  tab.press("escape")
  expect text_of(tab, "#water, .waiting strong") == "300 of 300 ml | Day 1, 12:00"
}

// Setting it.

test "setting a draft does its start, and spills what it said" {
  set_time_limit(120s)
  tab = draft_open_start()
  expect text_of(tab, "#start .told") == "Done at once, and spills nothing."
  tab.type("Start: Saucer", "Glazed bowl")
  expect text_of(tab, "#start .told") == "Done at once, and spills 50 ml."
  promised = text_of(tab, "#preview")
  tab.click("Set it")
  expect not is_planning(tab) and text_of(tab, "#forecast") == promised
  expect pot_state(tab) == "70% | 250 of 250 ml | Glazed bowl | Two | Off"
}

test "a start that leaves the plant dormant keeps no steps" {
  set_time_limit(120s)
  tab = draft_gentle_goodbye()
  tab.type("Start: Wicks", "None")
  expect step_notes(tab) == ["It would never be done."]
  tab.click("Set it")
  expect pot_state(tab) == "100% | 300 of 300 ml | Tin pan | None | Off"
  expect tab.count(css(".waiting")) == 0
}

test "if the preview has changed unheard, the dialog stays open with the new one" {
  set_time_limit(120s)
  tab = open_in_real_time()
  dry = tab.stored(:unsent, "sill")
  for step in ["Pour 50 ml", "Plan a goodbye"] { tab.click(step) }
  tab.type("Start: Cover", "Ajar")
  tab.store(:unsent, "sill", dry, is_heard: false)
  tab.click("Set it")
  expect text_of(tab, "#preview").starts_with("The plant stays dormant")
  expect tab.is_visible("The preview has just changed, so nothing was set.")
  expect tab.stored(:unsent, "sill") == dry
  tab.click("Set it")
  expect not is_planning(tab) and pot_state(tab) == "100% | 0 of 250 ml | Glazed bowl | Two | Ajar"
}

test "time that has come due just as a draft is set is shown first" {
  set_time_limit(120s)
  tab = draft_open_start()
  tab.store(:unsent, "sill", set_back(tab.stored(:unsent, "sill"), 1h))
  expect text_of(tab, "#start legend") == "Start at Day 1, 09:00"
  tab.click("Set it")
  expect text_of(tab, "#start legend, .sugar .figure") == "100% | Start at Day 1, 10:00"
  tab.click("Set it")
  expect not is_planning(tab) and text_of(tab, ".sugar .figure") == "70%"
}

// What happens while the dialog is open.

test "the preview follows care that's given in another window" {
  set_time_limit(120s)
  tab = draft_open_start()
  open_sill().click("Pour 50 ml")
  expect text_of(tab, "#start .told") == "Done at once, and spills 50 ml."
  tab.click("Set it")
  expect not is_planning(tab) and pot_state(tab) == "70% | 300 of 300 ml | Tin pan | Two | Off"
}

test "a draft stays with its plant, while time passes and another window looks elsewhere" {
  set_time_limit(120s)
  tab = draft_gentle_goodbye()
  hide_for(tab, 1h)
  look_at(open_sill(), "Iwahiba")
  expect text_of(tab, ".planner h2") == "A goodbye for Rose of Jericho"
  expect chosen(tab, "Start", rig_fields + ["Pours"]) == "tin 2 off 6"
  expect step_times(tab) == ["Day 3, 11:30"]
    and previewed(tab) == "a new whorl at 95% and no new scars."
  tab.click("Set it")
  expect text_of(tab, "[role=tab] small") == "Unfurling | Dormant | Dormant"
  look_at(tab, "Rose of Jericho")
  expect text_of(tab, "#forecast strong, .waiting strong")
    == "a new whorl at 95% and no new scars. | Day 3, 11:30"
}

test "a draft outlasts the welcome, and still shows an hour that has passed" {
  set_time_limit(120s)
  tab = draft_open_start()
  add_timed_step(tab, "Day 1", "12:00", gentle_rig)
  come_back_after(tab, 24h)
  expect text_of(tab, ".step option:checked").contains("Day 1 | 12:00")
  expect step_times(tab) == ["Day 2, 09:15"]
  tab.click("Set it")
  expect text_of(tab, ".waiting strong") == "Day 2, 09:15"
}

test "a draft keeps a step that's done while it's open, and setting it makes that step wait again" {
  set_time_limit(120s)
  tab = set_refill_plan()
  come_back_after(tab, 14h)
  tab.click("Plan a goodbye")
  hide_for(tab, 15m)
  expect text_of(tab, "#date, #water") == "Day 1, 23:15 | 200 of 300 ml"
  expect tab.count(css(".step")) == 2
  tab.click("Set it")
  expect tab.texts(css(".waiting strong, .waiting small")) == [
    "Day 4, 01:45",
    "When the saucer is empty: tin pan, two wicks, cover off, then pours 200 ml",
    "Day 5, 17:00",
    "When the saucer is empty: clay dish, one wick, cover ajar",
  ]
}

// The keyboard, and small screens.

test "a plan can be made and set by keyboard alone" {
  set_time_limit(240s)
  tab = open_in_real_time()
  tab.press_in("Plan a goodbye", "enter")
  expect tab.is_focused("Start: Saucer")
  for key in ["up", "tab", "tab", "up", "tab", "end", "tab", "enter"] { tab.press(key) }
  expect tab.is_focused("Step 1: When") and previewed(tab) == "no new whorl and 13 new scars."
  for key in ["tab", "end", "tab", "up", "tab", "down", "down"] { tab.press(key) }
  expect previewed(tab) == "a new whorl at 96% and no new scars."
  for key in ["tab", "end"] { tab.press(key) }
  expect tab.is_focused("Step 1: Pours") and tab.value("Step 1: Pours") == "6"
  expect step_notes(tab) == ["Done at Day 3, 10:30, and spills 224 ml."]
  tab.press("home")

  // A second step is added and removed, and the focus isn't lost with it.
  for key in ["tab", "tab", "enter", "tab", "tab", "tab", "tab", "tab", "enter"] { tab.press(key) }
  expect tab.is_focused("Add a step") and step_times(tab) == ["Day 3, 10:30"]
  for key in ["tab", "tab", "tab", "enter"] { tab.press(key) }
  expect tab.is_focused("Plan a goodbye") and text_of(tab, ".waiting strong") == "Day 3, 10:30"
}

test "on a phone, the outcome and the buttons stay in sight, and clear of the field in use" {
  set_time_limit(240s)
  tab = draft_gentle_goodbye()
  for _ in 0..2 { add_timed_step(tab, "Day 5", "12:00", open_rig) }
  for (width, height) in [(320, 568), (390, 800), (667, 375)] {
    tab.resize(width, height)
    for name in ["Start: Saucer", "Step 3: Cover", "Step 3: Pours"] {
      tab.focus(name)
      (field, preview) = (tab.bounding_box(name), tab.bounding_box(css(".preview")))
      button = tab.bounding_box("Set it")
      expect field.height >= 44.0 and field.y >= 0.0 and field.y + field.height <= button.y
      expect field.y >= preview.y + preview.height or field.x + field.width <= preview.x
      expect preview.y >= 0.0 and preview.y + preview.height <= button.y
      expect button.y + button.height <= F64(height) and button.x + button.width <= F64(width)
      expect not tab.overflows_horizontally(css(".fields"))
    }
  }
}
