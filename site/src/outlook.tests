import json
import test_tabs { BrowserTab, css }
import ./helpers/browsing { look_at, offer_copy, open_in_real_time, text_of }
import ./helpers/drafting { set_refill_plan }
import ./helpers/samples { gentle_rig, open_rig }
import ./plan { Draft }
import ./rig { Rig }
import ./sill { Sill }

with test_tabs

const gently = Step { cue: :ripe, rig: gentle_rig }

// Rose of Jericho has a full tin pan, the cover off, and these steps waiting.
fn open_with_steps(steps: List<Step>) -> BrowserTab {
  var sill = Sill()
  sill.begin(Draft { species: :jericho, rig: open_rig, pours: 6, steps })
  tab = open_in_real_time()
  offer_copy(tab, json.encode(sill))
  tab.click("Restore")
  tab
}

test "waiting steps are listed with their times, and marked on the chart" {
  set_time_limit(120s)
  tab = open_with_steps([gently, Step { cue: :at(29 * 96), rig: Rig { wicks: 0 } }])
  expect tab.texts(css(".waiting strong, .waiting small")) == [
    "Day 3, 10:30",
    "When the new whorl is ripe: clay dish, one wick, cover ajar",
    "Will never be done",
    "At Day 30, 00:00: glazed bowl, no wicks, cover raised",
  ]

  // The step comes 49.5 hours into the chart's seven days, which touch eight dates.
  expect tab.count(css(".chart li")) == 8
  (chart, mark) = (tab.bounding_box(css(".chart > svg")), tab.bounding_box(css(".deed .mark")))
  expect (mark.x + mark.width / 2.0 - chart.x - chart.width * 49.5 / 168.0).abs() < 1.0
  look_at(tab, "Iwahiba")
  expect tab.count(css(".waiting, .deed")) == 0
}

test "a step's own hour is given beside its time only if they differ" {
  set_time_limit(120s)
  timed = [48, 44, 29 * 96].map(hour => Step { ..gently, cue: :at(hour), pours: 1 })
  expect open_with_steps(timed).texts(css(".waiting strong, .waiting small")) == [
    "Day 1, 12:00",
    "Clay dish, one wick, cover ajar, then pours 50 ml",
    "Day 1, 12:00",
    "At Day 1, 11:00: clay dish, one wick, cover ajar, then pours 50 ml",
    "Will never be done",
    "At Day 30, 00:00: clay dish, one wick, cover ajar, then pours 50 ml",
  ]
}

test "care by hand leaves a step waiting, and dropping the plan changes nothing else" {
  set_time_limit(120s)
  tab = open_with_steps([gently])
  tab.click("Raised")
  expect text_of(tab, "#forecast strong, .waiting strong")
    == "a new whorl at 100% and no new scars. | Day 3, 15:30"
  for step in ["Off", "Drop the plan"] { tab.click(step) }
  expect tab.count(css(".waiting, .deed")) == 0 and tab.is_focused("Plan a goodbye")
  expect text_of(tab, "#water, .choices [aria-pressed=true]")
    == "300 of 300 ml | Tin pan | Two | Off"
  tab.click("Leave for 3 months")
  expect tab.texts(css(".leaving dd"))[0] == "Would curl up, with no new whorl and 13 new scars."
}

test "a refill that's dropped pours nothing" {
  set_time_limit(120s)
  tab = set_refill_plan()
  tab.click("Drop the plan")
  expect text_of(tab, "#water") == "100 of 300 ml"
  tab.click("Leave for 3 months")
  expect tab.texts(css(".leaving dd"))[0] == "Would curl up, with no new whorl and 4 new scars."
}

test "the question about leaving counts the waiting steps" {
  set_time_limit(120s)
  tab = open_with_steps([gently])
  look_at(tab, "Iwahiba")
  for step in ["Pour 50 ml", "Leave for 3 months"] { tab.click(step) }
  expect tab.texts(css(".leaving dd"))[0]
    == "Would curl up, with a new whorl at 96% and no new scars."
}
