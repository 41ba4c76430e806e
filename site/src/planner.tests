import test_tabs { BrowserTab, css, wait }
import ./helpers/browsing {
  come_back_after, hide_for, look_at, offer_copy, open_in_real_time, open_sill, set_back, text_of,
}
import ./helpers/drafting {
  add_step, add_timed_step, choose_rig, draft_gentle_goodbye, draft_long_plan, draft_open_start,
  draft_refill_plan, is_planning, previewed, set_refill_plan, step_notes, step_times,
}
import ./helpers/pointing { color_at, middle_of, pause_between_taps, start_drag, tap_at }
import ./helpers/samples { before_pours, gentle_rig, open_rig }

with test_tabs

const rig_fields: List<Text> = ["Saucer", "Wicks", "Cover"]

// What's chosen in the fields of the start or a step.
fn chosen(tab: BrowserTab, owner: Str, fields: [Text]) -> Text {
  fields.map(field => tab.value("{owner}: {field}")).join(" ")
}

// The plant in view: its sugar, its water and its rig.
fn state(tab: BrowserTab) -> Text {
  text_of(tab, ".sugar .figure, #water, .choices [aria-pressed=true]")
}

test "the preview follows the start, and a draft that's canceled changes nothing" {
  set_time_limit(120s)
  tab = draft_open_start()
  expect previewed(tab) == "no new whorl and 13 new scars."
  expect tab.count(css(".planner polyline.strained")) == 1
  tab.type("Start: Cover", "Ajar")
  expect text_of(tab, "#preview")
    == "Green for 5 days, and dormant in 7 days, with a new whorl at 78% and no new scars."
  expect tab.count(css(".planner polyline.strained")) == 0
  tab.type("Start: Pours", "0")
  expect text_of(tab, "#preview").starts_with("The plant stays dormant")
  tab.type("Start: Pours", "6")
  if each(false, true) { tab.click("Cancel") } else { tab.press("escape") }
  expect not is_planning(tab) and tab.is_focused("Plan a goodbye")
  expect text_of(tab, "[aria-selected=true] small") == "Dormant"
  expect state(tab) == "100% | 0 of 250 ml | Glazed bowl | Two | Raised"
}

test "setting a draft does its start, and spills what it said" {
  set_time_limit(120s)
  tab = draft_open_start()
  expect text_of(tab, "#start .told") == "Done at once, and spills nothing."
  tab.type("Start: Saucer", "Glazed bowl")
  expect text_of(tab, "#start .told") == "Done at once, and spills 50 ml."
  promised = text_of(tab, "#preview")
  tab.click("Set it")
  expect not is_planning(tab) and text_of(tab, "#forecast") == promised
  expect state(tab) == "70% | 250 of 250 ml | Glazed bowl | Two | Off"
}

test "the preview follows care that's given in another window" {
  set_time_limit(120s)
  tab = draft_open_start()
  open_sill().click("Pour 50 ml")
  expect text_of(tab, "#start .told") == "Done at once, and spills 50 ml."
  tab.click("Set it")
  expect not is_planning(tab) and state(tab) == "70% | 300 of 300 ml | Tin pan | Two | Off"
}

test "if the preview has changed unheard, the dialog stays open with the new one" {
  set_time_limit(120s)
  tab = open_in_real_time()
  dry = tab.stored(:unsent, "sill")
  for step in ["Pour 50 ml", "Plan a goodbye"] { tab.click(step) }
  tab.type("Start: Cover", "Ajar")
  tab.store(:unsent, "sill", dry, is_heard: false)
  tab.click("Set it")
  expect text_of(tab, "#preview").starts_with("The plant stays dormant")
  expect tab.is_visible("The preview has just changed, so nothing was set.")
  expect tab.stored(:unsent, "sill") == dry
  tab.click("Set it")
  expect not is_planning(tab) and state(tab) == "100% | 0 of 250 ml | Glazed bowl | Two | Ajar"
}

test "a step is previewed at each moment, and the trip does what was set" {
  set_time_limit(120s)
  tab = draft_gentle_goodbye()
  for (moment, time, size) in [
    ("The saucer is empty", "Day 4, 01:45", 100),
    ("It has stopped being green", "Day 4, 06:00", 98),
    ("The new whorl is ripe", "Day 3, 10:30", 96),
  ] {
    tab.type("Step 1: When", moment)
    expect step_times(tab) == [time]
      and previewed(tab) == "a new whorl at {size}% and no new scars."
  }

  expect text_of(tab, ".planner .deed") == "1"
  tab.click("Set it")
  expect state(tab) == "70% | 300 of 300 ml | Tin pan | Two | Off"
  expect text_of(tab, "#forecast strong") == "a new whorl at 96% and no new scars."
  tab.click("Leave for 3 months")
  expect tab.texts(css(".welcome dd"))[0] == "Curled up, with a new whorl at 96% and no new scars."
  tab.click("Back to the sill")
  expect state(tab) == "100% | 0 of 150 ml | Clay dish | One | Ajar"
  expect tab.count(css(".waiting")) == 0
}

test "steps keep their order, a new one copies the rig before it, and three is the most" {
  set_time_limit(120s)
  tab = draft_open_start()
  add_timed_step(tab, "Day 3", "12:00", Rig { saucer: :tin, wicks: 2, cover: :raised })
  _ = add_step(tab, "The new whorl is ripe", gentle_rig)
  expect step_times(tab) == ["Day 3, 12:00", "Day 3, 12:00"]
  expect previewed(tab) == "a new whorl at 100% and no new scars."
  tab.type("Step 1: Hour", "06:00")
  expect step_times(tab) == ["Day 3, 06:00", "Day 3, 11:30"]
  expect previewed(tab) == "a new whorl at 96% and no new scars."
  tab.click("Add a step")
  expect chosen(tab, "Step 3", rig_fields) == "clay 1 ajar" and tab.is_disabled("Add a step")

  for step in ["Remove step 1", "Remove step 2"] { tab.click(step) }
  expect step_times(tab) == ["Day 3, 10:30"]
    and chosen(tab, "Step 1", ["When", "Saucer"]) == "ripe clay"
  for step in ["Remove step 1", "Add a step"] { tab.click(step) }
  expect chosen(tab, "Step 1", rig_fields) == "tin 2 off"
}

test "a step that's due just as the plant goes dormant doesn't wake it again" {
  set_time_limit(120s)
  tab = draft_open_start()
  tab.type("Start: Cover", "Ajar")
  add_timed_step(tab, "Day 1", "21:00", Rig { saucer: :tin, wicks: 0, cover: :ajar })
  add_timed_step(tab, "Day 4", "00:00", Rig { saucer: :tin, wicks: 2, cover: :ajar })
  expect step_notes(tab) == ["Done at Day 1, 21:00, and spills nothing.", "It would never be done."]
  expect previewed(tab) == "no new whorl and no new scars."
  for step in ["Set it", "Leave for 3 months", "Leave", "Back to the sill"] { tab.click(step) }
  expect state(tab) == "92% | 0 of 300 ml | Tin pan | None | Ajar"
  expect text_of(tab, "figcaption").starts_with("After cycle 1:")
    and tab.count(css(".waiting")) == 0
}

test "a step says what it spills, and a second draft begins as the plan that's waiting" {
  set_time_limit(120s)
  tab = draft_open_start()
  add_timed_step(tab, "Day 1", "12:00", Rig { saucer: :clay, wicks: 2, cover: :ajar })
  expect step_notes(tab) == ["Done at Day 1, 12:00, and spills 126 ml."]
  expect previewed(tab) == "no new whorl and no new scars."
  for step in ["Set it", "Plan a goodbye"] { tab.click(step) }
  expect chosen(tab, "Start", rig_fields + ["Pours"]) == "tin 2 off 0"
  expect step_notes(tab) == ["Done at Day 1, 12:00, and spills 126 ml."]
  expect text_of(tab, ".step option:checked")
    == "A day and hour come | Day 1 | 12:00 | Clay dish | Two | Ajar | None"
  tab.type("Start: Saucer", "Clay dish")
  expect text_of(tab, "#start .told") == "Done at once, and spills 150 ml."
  tab.press("escape")
  expect text_of(tab, "#water, .waiting strong") == "300 of 300 ml | Day 1, 12:00"
}

test "a start that leaves the plant dormant keeps no steps" {
  set_time_limit(120s)
  tab = draft_gentle_goodbye()
  tab.type("Start: Wicks", "None")
  expect step_notes(tab) == ["It would never be done."]
  tab.click("Set it")
  expect state(tab) == "100% | 300 of 300 ml | Tin pan | None | Off"
  expect tab.count(css(".waiting")) == 0
}

test "a draft stays with its plant, while time passes and another window looks elsewhere" {
  set_time_limit(120s)
  tab = draft_gentle_goodbye()
  hide_for(tab, 1h)
  look_at(open_sill(), "Iwahiba")
  expect text_of(tab, ".planner h2") == "A goodbye for Rose of Jericho"
  expect chosen(tab, "Start", rig_fields + ["Pours"]) == "tin 2 off 6"
  expect step_times(tab) == ["Day 3, 11:30"]
    and previewed(tab) == "a new whorl at 95% and no new scars."
  tab.click("Set it")
  expect text_of(tab, "[role=tab] small") == "Unfurling | Dormant | Dormant"
  look_at(tab, "Rose of Jericho")
  expect text_of(tab, "#forecast strong, .waiting strong")
    == "a new whorl at 95% and no new scars. | Day 3, 11:30"
}

test "a plan can be made and set by keyboard alone" {
  set_time_limit(240s)
  tab = open_in_real_time()
  tab.press_in("Plan a goodbye", "enter")
  expect tab.is_focused("Start: Saucer")
  for key in ["up", "tab", "tab", "up", "tab", "end", "tab", "enter"] { tab.press(key) }
  expect tab.is_focused("Step 1: When") and previewed(tab) == "no new whorl and 13 new scars."
  for key in ["tab", "end", "tab", "up", "tab", "down", "down"] { tab.press(key) }
  expect previewed(tab) == "a new whorl at 96% and no new scars."
  for key in ["tab", "end"] { tab.press(key) }
  expect tab.is_focused("Step 1: Pours") and tab.value("Step 1: Pours") == "6"
  expect step_notes(tab) == ["Done at Day 3, 10:30, and spills 224 ml."]
  tab.press("home")

  // A second step is added and removed, and the focus isn't lost with it.
  for key in ["tab", "tab", "enter", "tab", "tab", "tab", "tab", "tab", "enter"] { tab.press(key) }
  expect tab.is_focused("Add a step") and step_times(tab) == ["Day 3, 10:30"]
  for key in ["tab", "tab", "tab", "enter"] { tab.press(key) }
  expect tab.is_focused("Plan a goodbye") and text_of(tab, ".waiting strong") == "Day 3, 10:30"
}

test "on a phone, the outcome and the buttons stay in sight, and clear of the field in use" {
  set_time_limit(240s)
  tab = draft_gentle_goodbye()
  for _ in 0..2 { add_timed_step(tab, "Day 5", "12:00", open_rig) }
  for (width, height) in [(320, 568), (390, 800), (667, 375)] {
    tab.resize(width, height)
    for name in ["Start: Saucer", "Step 3: Cover", "Step 3: Pours"] {
      tab.focus(name)
      (field, preview) = (tab.bounding_box(name), tab.bounding_box(css(".preview")))
      button = tab.bounding_box("Set it")
      expect field.height >= 44.0 and field.y >= 0.0 and field.y + field.height <= button.y
      expect field.y >= preview.y + preview.height or field.x + field.width <= preview.x
      expect preview.y >= 0.0 and preview.y + preview.height <= button.y
      expect button.y + button.height <= F64(height) and button.x + button.width <= F64(width)
      expect not tab.overflows_horizontally(css(".fields"))
    }
  }
}

fn rig_and_steps(tab: BrowserTab) -> Text {
  text_of(tab, "#date, .choices [aria-pressed=true], .waiting strong")
}

fn is_clay_drawn(tab: BrowserTab) -> Bool {
  wait(2s)
  side = color_at(tab, 450.0, 688.0)
  side.r > side.b + 60
}

test "a plan outlasts a reload, an absence and a copy" {
  set_time_limit(240s)
  tab = draft_gentle_goodbye()
  tab.click("Set it")
  tab.reload()
  hide_for(tab, 49h)
  for step in ["Back to the sill", "Save a copy"] { tab.click(step) }
  expect rig_and_steps(tab) == "Day 3, 10:00 | Tin pan | Two | Off | Day 3, 10:30"
  expect not is_clay_drawn(tab)
  hide_for(tab, 1h)
  expect rig_and_steps(tab) == "Day 3, 11:00 | Clay dish | One | Ajar" and is_clay_drawn(tab)

  // Only the copy can now bring the gentle rig back.
  tab.click("Shut")
  offer_copy(tab, tab.downloads()[0].body.utf8_lossy())
  tab.click("Restore")
  expect rig_and_steps(tab) == "Day 3, 11:00 | Clay dish | One | Ajar"
  expect text_of(tab, "#forecast strong") == "a new whorl at 96% and no new scars."
}

test "a plan that's watched on Fast ends as its preview said" {
  set_time_limit(240s)
  tab = draft_gentle_goodbye()
  for step in ["Set it", "Fast"] { tab.click(step) }
  wait(40s)
  expect tab.is_visible("Rose of Jericho has curled up, with a new whorl at 96% and no new scars.")
}

test "a draft outlasts the welcome, and still shows an hour that has passed" {
  set_time_limit(120s)
  tab = draft_open_start()
  add_timed_step(tab, "Day 1", "12:00", gentle_rig)
  come_back_after(tab, 24h)
  expect text_of(tab, ".step option:checked").contains("Day 1 | 12:00")
  expect step_times(tab) == ["Day 2, 09:15"]
  tab.click("Set it")
  expect text_of(tab, ".waiting strong") == "Day 2, 09:15"
}

test "a draft keeps a step that's done while it's open, and setting it makes that step wait again" {
  set_time_limit(120s)
  tab = set_refill_plan()
  come_back_after(tab, 14h)
  tab.click("Plan a goodbye")
  hide_for(tab, 15m)
  expect text_of(tab, "#date, #water") == "Day 1, 23:15 | 200 of 300 ml"
  expect tab.count(css(".step")) == 2
  tab.click("Set it")
  expect tab.texts(css(".waiting strong, .waiting small")) == [
    "Day 4, 01:45",
    "When the saucer is empty: tin pan, two wicks, cover off, then pours 200 ml",
    "Day 5, 17:00",
    "When the saucer is empty: clay dish, one wick, cover ajar",
  ]
}

test "Escape closes only the welcome, however often it comes over a draft" {
  set_time_limit(120s)
  tab = draft_open_start()
  tab.type("Start: Pours", "2")
  for _ in 0..2 { tab.click("Add a step") }
  drafted = text_of(tab, ".planner option:checked")
  for _ in 0..5 {
    hide_for(tab, 3h)
    expect tab.count(css(".welcome")) == 1
    tab.press("escape")
    expect tab.count(css(".welcome")) == 0 and is_planning(tab)
  }

  expect text_of(tab, "#date") == "Day 2, 00:00"
  expect text_of(tab, ".planner option:checked") == drafted and tab.count(css(".step")) == 2
  tab.press("escape")
  expect not is_planning(tab) and text_of(tab, "#water") == "0 of 250 ml"
}

test "time that has come due just as a draft is set is shown first" {
  set_time_limit(120s)
  tab = draft_open_start()
  tab.store(:unsent, "sill", set_back(tab.stored(:unsent, "sill"), 1h))
  expect text_of(tab, "#start legend") == "Start at Day 1, 09:00"
  tab.click("Set it")
  expect text_of(tab, "#start legend, .sugar .figure") == "100% | Start at Day 1, 10:00"
  tab.click("Set it")
  expect not is_planning(tab) and text_of(tab, ".sugar .figure") == "70%"
}

test "a step refills the saucer, the next waits until it's empty again, and the trip counts both" {
  set_time_limit(120s)
  tab = open_in_real_time()
  draft_refill_plan(tab)
  expect tab.value("Step 2: Pours") == "0"
  expect step_notes(tab)
    == ["Done at Day 1, 23:15, and spills nothing.", "Done at Day 4, 01:45, and spills nothing."]
  expect previewed(tab) == "a new whorl at 100% and no new scars."
  tab.type("Step 1: Pours", "0")
  expect step_times(tab) == ["Day 1, 23:15", "Day 1, 23:15"]
  expect previewed(tab) == "no new whorl and no new scars."
  tab.type("Step 1: Pours", "4")
  tab.click("Set it")
  expect text_of(tab, "#water") == "100 of 300 ml"
  expect tab.texts(css(".waiting small")) == [
    "When the saucer is empty: tin pan, two wicks, cover off, then pours 200 ml",
    "When the saucer is empty: clay dish, one wick, cover ajar",
  ]

  tab.click("Leave for 3 months")
  expect tab.texts(css(".welcome dd"))[0] == "Curled up, with a new whorl at 100% and no new scars."
}

test "each plant follows its own plan, and a trip that they all gain by doesn't ask" {
  set_time_limit(240s)
  tab = open_in_real_time()
  for (name, times) in [
    ("Rose of Jericho", "Day 1, 23:15 | Day 4, 01:45"),
    ("Iwahiba", "Day 2, 01:15 | Day 4, 08:00"),
    ("Sanjeevani", "Day 1, 21:30 | Day 3, 16:15"),
  ] {
    look_at(tab, name)
    draft_refill_plan(tab)
    tab.click("Set it")
    expect text_of(tab, ".waiting strong") == times
    pause_between_taps()
  }

  tab.click("Leave for 3 months")
  expect tab.count(css(".leaving")) == 0
  expect tab.texts(css(".welcome dd"))
    == [100, 100, 84].map(size => "Curled up, with a new whorl at {size}% and no new scars.")
}

test "a refill doesn't make a plant green at once, so two steps that wait for it to fade come together" {
  set_time_limit(120s)
  tab = draft_open_start()
  tab.type("Start: Pours", "2")
  tab.type("{add_step(tab, "It has stopped being green", open_rig)}: Pours", "6")
  _ = add_step(tab, "It has stopped being green", gentle_rig)
  expect step_notes(tab)
    == ["Done at Day 2, 08:00, and spills nothing.", "Done at Day 2, 08:00, and spills 150 ml."]
  expect previewed(tab) == "a new whorl at 81% and no new scars."
}

test "a step spills what its own saucer has no room for" {
  set_time_limit(120s)
  tab = draft_open_start()
  add_timed_step(tab, "Day 1", "12:00", Rig { saucer: :clay, wicks: 2, cover: :ajar })
  tab.type("Step 1: Pours", "2")
  expect step_notes(tab) == ["Done at Day 1, 12:00, and spills 226 ml."]
  choose_rig(tab, "Start", Rig { saucer: :clay, wicks: 2, cover: :off })
  choose_rig(tab, "Step 1", open_rig)
  for owner in ["Start", "Step 1"] { tab.type("{owner}: Pours", "3") }
  expect step_notes(tab) == ["Done at Day 1, 12:00, and spills nothing."]
  tab.type("Step 1: Pours", "4")
  expect step_notes(tab) == ["Done at Day 1, 12:00, and spills 26 ml."]
  tab.click("Set it")
  expect text_of(tab, ".waiting strong, .waiting small")
    == "Day 1, 12:00 | Tin pan, two wicks, cover off, then pours 200 ml"
}

test "a refill can save a cycle, but not once the plant has gone dormant" {
  set_time_limit(120s)
  tab = draft_open_start()
  tab.type("Start: Cover", "Ajar")
  add_timed_step(tab, "Day 1", "21:00", Rig { saucer: :tin, wicks: 0, cover: :ajar })
  add_timed_step(tab, "Day 3", "23:00", Rig { saucer: :tin, wicks: 2, cover: :ajar })
  tab.type("Step 2: Pours", "6")
  expect step_notes(tab)[1] == "Done at Day 3, 23:00, and spills 199 ml."
  expect previewed(tab) == "a new whorl at 91% and 1 new scar."
  tab.type("Step 2: Day", "Day 4")
  tab.type("Step 2: Hour", "00:00")
  expect step_notes(tab)[1] == "It would never be done."
  expect previewed(tab) == "no new whorl and no new scars."
  for step in ["Set it", "Leave for 3 months", "Leave", "Back to the sill"] { tab.click(step) }
  expect state(tab) == "92% | 0 of 300 ml | Tin pan | None | Ajar"
  expect text_of(tab, "figcaption").starts_with("After cycle 1:")
  expect tab.count(css(".waiting")) == 0
}

test "a draft that would overrun 30 days says what it holds back, and is dormant in time" {
  set_time_limit(120s)
  tab = open_in_real_time()
  draft_long_plan(tab)
  expect step_notes(tab) == [
    "Done at Day 8, 07:00, and spills nothing.",
    "Done at Day 15, 15:15, and spills nothing.",
    "Done at Day 22, 07:00, and spills nothing. It pours only 200 ml of its 300 ml, so that the "
      + "plant is dormant within 30 days.",
  ]

  tab.click("Set it")
  expect tab.texts(css(".waiting small"))[2]
    == "When the saucer is empty: tin pan, one wick, cover shut. It pours only 200 ml of its 300 ml, "
      + "so that the plant is dormant within 30 days."
  tab.close()
  wait(24h * 30)
  expect text_of(open_sill(), "[role=tab] small") == "Dormant | Dormant | Dormant"
}

test "the 30 days hold back a pour even where that costs scars, as the preview says" {
  set_time_limit(120s)
  tab = open_in_real_time()
  come_back_after(tab, 24h * 10)
  draft_long_plan(tab)
  expect text_of(tab, "#date") == "Day 11, 09:00" and step_times(tab)[2] == "Day 32, 07:45"
  expect step_notes(tab)[2].contains("pours only 250 ml of its 300 ml")
  expect previewed(tab) == "a new whorl at 60% and 5 new scars."
  tab.click("Set it")
  hide_for(tab, 24h * 30)
  expect tab.texts(css(".welcome dd"))[1] == "Curled up, with a new whorl at 60% and 5 new scars."
}

fn back_to_long_plan(after: Duration) -> BrowserTab {
  tab = open_in_real_time()
  draft_long_plan(tab)
  tab.click("Set it")
  come_back_after(tab, after)
  pause_between_taps()
  tab
}

fn expect_long_plan_unspoiled(tab: BrowserTab) {
  expect text_of(tab, "#forecast strong, .waiting li:last-child strong")
    == "a new whorl at 100% and no new scars. | Day 22, 07:00"
  expect tab.has_text(css(".waiting li:last-child"), "It pours only 200 ml of its 300 ml")
}

test "touching the glass, or choosing what's already chosen, doesn't spoil a plan" {
  set_time_limit(120s)
  tab = back_to_long_plan(48h)
  for to_y in [400.0, 390.0] {
    start_drag(tab, 400.0, to_y)
    tab.pointer_up()
    expect_long_plan_unspoiled(tab)
  }

  for choice in ["Tin pan", "One", "Shut"] {
    tab.click(choice)
    expect_long_plan_unspoiled(tab)
  }

  tab.reload()
  hide_for(tab, 24h * 90)
  expect tab.texts(css(".welcome dd"))[1] == "Curled up, with a new whorl at 100% and no new scars."
}

test "pouring into a full saucer doesn't spoil a plan" {
  set_time_limit(120s)
  tab = back_to_long_plan(24h * 7 - 2h)
  expect text_of(tab, "#date, #water") == "Day 8, 07:00 | 300 of 300 ml"
  tap_at(tab, middle_of(tab, "Pour 50 ml"), :mouse)
  expect_long_plan_unspoiled(tab)
}

test "opening the glass and shutting it again is real care, which restarts the 30 days" {
  set_time_limit(120s)
  tab = back_to_long_plan(48h)
  for choice in ["Ajar", "Shut"] { tab.click(choice) }
  expect text_of(tab, "#forecast strong") == "a new whorl at 68% and 4 new scars."
  expect text_of(tab, ".waiting li:last-child small").ends_with("then pours 300 ml")
}

test "a click on the glass doesn't undo a step that's done while the button is down" {
  set_time_limit(120s)
  tab = draft_open_start()
  tab.type("Start: Cover", "Shut")
  add_timed_step(tab, "Day 1", "10:00", Rig { saucer: :tin, wicks: 2, cover: :ajar })
  for step in ["Set it", "Fast"] { tab.click(step) }
  start_drag(tab, 400.0, 400.0)
  wait(300ms)
  tab.pointer_up()
  expect rig_and_steps(tab) == "Day 1, 10:00 | Tin pan | Two | Ajar"
}

fn water_and_steps(tab: BrowserTab) -> Text {
  text_of(tab, "#date, #water, #forecast strong, .waiting strong")
}

test "a refill outlasts a reload, an absence and a copy, and is poured once" {
  set_time_limit(240s)
  tab = set_refill_plan()
  tab.reload()
  hide_for(tab, 14h)
  for step in ["Back to the sill", "Save a copy"] { tab.click(step) }
  promised = "a new whorl at 100% and no new scars."
  expect text_of(tab, "#date, #forecast strong, .waiting strong")
    == "Day 1, 23:00 | {promised} | Day 1, 23:15 | Day 4, 01:45"
  hide_for(tab, 15m)
  refilled = "Day 1, 23:15 | 200 of 300 ml | {promised} | Day 4, 01:45"
  expect water_and_steps(tab) == refilled

  // Only the copy can now bring the water back.
  tab.click("Tip out")
  offer_copy(tab, tab.downloads()[0].body.utf8_lossy())
  tab.click("Restore")
  expect water_and_steps(tab) == refilled
}

test "tipping out brings a refill forward, and a second draft has its pours" {
  set_time_limit(120s)
  tab = set_refill_plan()
  hide_for(tab, 6h)
  for step in ["Back to the sill", "Tip out"] { tab.click(step) }
  expect water_and_steps(tab)
    == "Day 1, 15:00 | 0 of 300 ml | a new whorl at 82% and no new scars. | Day 1, 15:15 | Day 3, 14:30"
  tab.click("Plan a goodbye")
  expect (tab.value("Start: Pours"), tab.value("Step 1: Pours")) == ("0", "4")
}

test "a refill that's dropped pours nothing" {
  set_time_limit(120s)
  tab = set_refill_plan()
  tab.click("Drop the plan")
  expect text_of(tab, "#water") == "100 of 300 ml"
  tab.click("Leave for 3 months")
  expect tab.texts(css(".leaving dd"))[0] == "Would curl up, with no new whorl and 4 new scars."
}

test "a step in an older copy has no pours, and a copy with seven is refused" {
  set_time_limit(120s)
  tab = set_refill_plan()
  pause_between_taps()  // The next button scrolls to where Set it was.
  tab.click("Save a copy")
  offer_copy(tab, before_pours.utf8_lossy())
  tab.click("Restore")
  expect water_and_steps(tab)
    == "Day 1, 09:00 | 300 of 300 ml | a new whorl at 96% and no new scars. | Day 3, 10:30"
  expect text_of(tab, ".waiting small")
    == "When the new whorl is ripe: clay dish, one wick, cover ajar"

  stored = tab.stored(:unsent, "sill")
  offer_copy(tab, tab.downloads()[0].body.utf8_lossy().replace(`"pours":4`, `"pours":7`))
  expect tab.is_visible("That isn't a copy of a sill, so nothing has changed.")
  expect tab.stored(:unsent, "sill") == stored
}
