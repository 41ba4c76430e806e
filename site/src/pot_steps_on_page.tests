// What the steps of a plan do on the page, from their preview to the end of the cycle.
import test_tabs { BrowserTab, css, wait }
import ./helpers/browsing {
  hide_for, look_at, offer_copy, open_in_real_time, pot_state, rig_and_steps, text_of,
  water_and_steps,
}
import ./helpers/drafting {
  add_step, add_timed_step, choose_rig, draft_gentle_goodbye, draft_open_start, draft_refill_plan,
  previewed, set_refill_plan, step_notes, step_times,
}
import ./helpers/pointing { color_at, pause_between_taps }
import ./helpers/samples { gentle_rig, open_rig }
import ./rig { Rig }

with test_tabs

test "a step is previewed at each moment, and the trip does what was set" {
  set_time_limit(120s)
  tab = draft_gentle_goodbye()
  for (moment, time, size) in [
    ("The saucer is empty", "Day 4, 01:45", 100),
    ("It has stopped being green", "Day 4, 06:00", 98),
    ("The new whorl is ripe", "Day 3, 10:30", 96),
  ] {
    tab.type("Step 1: When", moment)
    expect step_times(tab) == [time]
      and previewed(tab) == "a new whorl at {size}% and no new scars."
  }

  expect text_of(tab, ".planner .deed") == "1"
  tab.click("Set it")
  expect pot_state(tab) == "70% | 300 of 300 ml | Tin pan | Two | Off"
  expect text_of(tab, "#forecast strong") == "a new whorl at 96% and no new scars."
  tab.click("Leave for 3 months")
  expect tab.texts(css(".welcome dd"))[0] == "Curled up, with a new whorl at 96% and no new scars."
  tab.click("Back to the sill")
  expect pot_state(tab) == "100% | 0 of 150 ml | Clay dish | One | Ajar"
  expect tab.count(css(".waiting")) == 0
}

test "a plan that's watched on Fast ends as its preview said" {
  set_time_limit(240s)
  tab = draft_gentle_goodbye()
  for step in ["Set it", "Fast"] { tab.click(step) }
  wait(40s)
  expect tab.is_visible("Rose of Jericho has curled up, with a new whorl at 96% and no new scars.")
}

test "a step that's due just as the plant goes dormant doesn't wake it again" {
  set_time_limit(120s)
  tab = draft_open_start()
  tab.type("Start: Cover", "Ajar")
  add_timed_step(tab, "Day 1", "21:00", Rig { saucer: :tin, wicks: 0, cover: :ajar })
  add_timed_step(tab, "Day 4", "00:00", Rig { saucer: :tin, wicks: 2, cover: :ajar })
  expect step_notes(tab) == ["Done at Day 1, 21:00, and spills nothing.", "It would never be done."]
  expect previewed(tab) == "no new whorl and no new scars."
  for step in ["Set it", "Leave for 3 months", "Leave", "Back to the sill"] { tab.click(step) }
  expect pot_state(tab) == "92% | 0 of 300 ml | Tin pan | None | Ajar"
  expect text_of(tab, "figcaption").starts_with("After cycle 1:")
    and tab.count(css(".waiting")) == 0
}

test "a step refills the saucer, the next waits until it's empty again, and the trip counts both" {
  set_time_limit(120s)
  tab = open_in_real_time()
  draft_refill_plan(tab)
  expect tab.value("Step 2: Pours") == "0"
  expect step_notes(tab)
    == ["Done at Day 1, 23:15, and spills nothing.", "Done at Day 4, 01:45, and spills nothing."]
  expect previewed(tab) == "a new whorl at 100% and no new scars."
  tab.type("Step 1: Pours", "0")
  expect step_times(tab) == ["Day 1, 23:15", "Day 1, 23:15"]
  expect previewed(tab) == "no new whorl and no new scars."
  tab.type("Step 1: Pours", "4")
  tab.click("Set it")
  expect text_of(tab, "#water") == "100 of 300 ml"
  expect tab.texts(css(".waiting small")) == [
    "When the saucer is empty: tin pan, two wicks, cover off, then pours 200 ml",
    "When the saucer is empty: clay dish, one wick, cover ajar",
  ]

  tab.click("Leave for 3 months")
  expect tab.texts(css(".welcome dd"))[0] == "Curled up, with a new whorl at 100% and no new scars."
}

test "each plant follows its own plan, and a trip that they all gain by doesn't ask" {
  set_time_limit(240s)
  tab = open_in_real_time()
  for (name, times) in [
    ("Rose of Jericho", "Day 1, 23:15 | Day 4, 01:45"),
    ("Iwahiba", "Day 2, 01:15 | Day 4, 08:00"),
    ("Sanjeevani", "Day 1, 21:30 | Day 3, 16:15"),
  ] {
    look_at(tab, name)
    draft_refill_plan(tab)
    tab.click("Set it")
    expect text_of(tab, ".waiting strong") == times
    pause_between_taps()
  }

  tab.click("Leave for 3 months")
  expect tab.count(css(".leaving")) == 0
  expect tab.texts(css(".welcome dd"))
    == [100, 100, 84].map(size => "Curled up, with a new whorl at {size}% and no new scars.")
}

test "a refill doesn't make a plant green at once, so two steps that wait for it to fade come together" {
  set_time_limit(120s)
  tab = draft_open_start()
  tab.type("Start: Pours", "2")
  tab.type("{add_step(tab, "It has stopped being green", open_rig)}: Pours", "6")
  _ = add_step(tab, "It has stopped being green", gentle_rig)
  expect step_notes(tab)
    == ["Done at Day 2, 08:00, and spills nothing.", "Done at Day 2, 08:00, and spills 150 ml."]
  expect previewed(tab) == "a new whorl at 81% and no new scars."
}

test "a step spills what its own saucer has no room for" {
  set_time_limit(120s)
  tab = draft_open_start()
  add_timed_step(tab, "Day 1", "12:00", Rig { saucer: :clay, wicks: 2, cover: :ajar })
  tab.type("Step 1: Pours", "2")
  expect step_notes(tab) == ["Done at Day 1, 12:00, and spills 226 ml."]
  choose_rig(tab, "Start", Rig { saucer: :clay, wicks: 2, cover: :off })
  choose_rig(tab, "Step 1", open_rig)
  for owner in ["Start", "Step 1"] { tab.type("{owner}: Pours", "3") }
  expect step_notes(tab) == ["Done at Day 1, 12:00, and spills nothing."]
  tab.type("Step 1: Pours", "4")
  expect step_notes(tab) == ["Done at Day 1, 12:00, and spills 26 ml."]
  tab.click("Set it")
  expect text_of(tab, ".waiting strong, .waiting small")
    == "Day 1, 12:00 | Tin pan, two wicks, cover off, then pours 200 ml"
}

test "a refill can save a cycle, but not once the plant has gone dormant" {
  set_time_limit(120s)
  tab = draft_open_start()
  tab.type("Start: Cover", "Ajar")
  add_timed_step(tab, "Day 1", "21:00", Rig { saucer: :tin, wicks: 0, cover: :ajar })
  add_timed_step(tab, "Day 3", "23:00", Rig { saucer: :tin, wicks: 2, cover: :ajar })
  tab.type("Step 2: Pours", "6")
  expect step_notes(tab)[1] == "Done at Day 3, 23:00, and spills 199 ml."
  expect previewed(tab) == "a new whorl at 91% and 1 new scar."
  tab.type("Step 2: Day", "Day 4")
  tab.type("Step 2: Hour", "00:00")
  expect step_notes(tab)[1] == "It would never be done."
  expect previewed(tab) == "no new whorl and no new scars."
  for step in ["Set it", "Leave for 3 months", "Leave", "Back to the sill"] { tab.click(step) }
  expect pot_state(tab) == "92% | 0 of 300 ml | Tin pan | None | Ajar"
  expect text_of(tab, "figcaption").starts_with("After cycle 1:")
  expect tab.count(css(".waiting")) == 0
}

test "tipping out brings a refill forward, and a second draft has its pours" {
  set_time_limit(120s)
  tab = set_refill_plan()
  hide_for(tab, 6h)
  for step in ["Back to the sill", "Tip out"] { tab.click(step) }
  expect water_and_steps(tab)
    == "Day 1, 15:00 | 0 of 300 ml | a new whorl at 82% and no new scars. | Day 1, 15:15 | Day 3, 14:30"
  tab.click("Plan a goodbye")
  expect (tab.value("Start: Pours"), tab.value("Step 1: Pours")) == ("0", "4")
}

fn is_clay_drawn(tab: BrowserTab) -> Bool {
  wait(2s)
  side = color_at(tab, 450.0, 688.0)
  side.r > side.b + 60
}

test "a plan outlasts a reload, an absence and a copy" {
  set_time_limit(240s)
  tab = draft_gentle_goodbye()
  tab.click("Set it")
  tab.reload()
  hide_for(tab, 49h)
  for step in ["Back to the sill", "Save a copy"] { tab.click(step) }
  expect rig_and_steps(tab) == "Day 3, 10:00 | Tin pan | Two | Off | Day 3, 10:30"
  expect not is_clay_drawn(tab)
  hide_for(tab, 1h)
  expect rig_and_steps(tab) == "Day 3, 11:00 | Clay dish | One | Ajar" and is_clay_drawn(tab)

  // Only the copy can now bring the gentle rig back.
  tab.click("Shut")
  offer_copy(tab, tab.downloads()[0].body.utf8_lossy())
  tab.click("Restore")
  expect rig_and_steps(tab) == "Day 3, 11:00 | Clay dish | One | Ajar"
  expect text_of(tab, "#forecast strong") == "a new whorl at 96% and no new scars."
}

test "a refill outlasts a reload, an absence and a copy, and is poured once" {
  set_time_limit(240s)
  tab = set_refill_plan()
  tab.reload()
  hide_for(tab, 14h)
  for step in ["Back to the sill", "Save a copy"] { tab.click(step) }
  promised = "a new whorl at 100% and no new scars."
  expect text_of(tab, "#date, #forecast strong, .waiting strong")
    == "Day 1, 23:00 | {promised} | Day 1, 23:15 | Day 4, 01:45"
  hide_for(tab, 15m)
  refilled = "Day 1, 23:15 | 200 of 300 ml | {promised} | Day 4, 01:45"
  expect water_and_steps(tab) == refilled

  // Only the copy can now bring the water back.
  tab.click("Tip out")
  offer_copy(tab, tab.downloads()[0].body.utf8_lossy())
  tab.click("Restore")
  expect water_and_steps(tab) == refilled
}
