// The 30 days on the page: what a plan holds back, and which care starts them again.
import test_tabs { BrowserTab, css, wait }
import ./helpers/browsing {
  come_back_after, fill_pan, hide_for, look_at, open_in_real_time, open_sill, text_of,
}
import ./helpers/drafting { draft_long_plan, previewed, step_notes, step_times }
import ./helpers/pointing { middle_of, pause_between_taps, start_drag, tap_at }

with test_tabs

test "the slowest goodbyes are over after 30 real days, even if someone looks in" {
  set_time_limit(120s)
  var tab = open_sill()
  for name in ["Rose of Jericho", "Iwahiba", "Sanjeevani"] {
    look_at(tab, name)
    fill_pan(tab, "Shut")
  }

  for (days, state) in [(2, "Green"), (28, "Dormant")] {
    tab.close()
    wait(24h * days)
    tab = open_sill()
    expect tab.is_visible("You were away for {days} days")
    tab.click("Back to the sill")
    expect tab.texts(css("[role=tab] small")) == List<Text>.filled(3, state)
  }
}

test "a draft that would overrun 30 days says what it holds back, and is dormant in time" {
  set_time_limit(120s)
  tab = open_in_real_time()
  draft_long_plan(tab)
  expect step_notes(tab) == [
    "Done at Day 8, 07:00, and spills nothing.",
    "Done at Day 15, 15:15, and spills nothing.",
    "Done at Day 22, 07:00, and spills nothing. It pours only 200 ml of its 300 ml, so that the "
      + "plant is dormant within 30 days.",
  ]

  tab.click("Set it")
  expect tab.texts(css(".waiting small"))[2]
    == "When the saucer is empty: tin pan, one wick, cover shut. It pours only 200 ml of its 300 ml, "
      + "so that the plant is dormant within 30 days."
  tab.close()
  wait(24h * 30)
  expect text_of(open_sill(), "[role=tab] small") == "Dormant | Dormant | Dormant"
}

test "the 30 days hold back a pour even where that costs scars, as the preview says" {
  set_time_limit(120s)
  tab = open_in_real_time()
  come_back_after(tab, 24h * 10)
  draft_long_plan(tab)
  expect text_of(tab, "#date") == "Day 11, 09:00" and step_times(tab)[2] == "Day 32, 07:45"
  expect step_notes(tab)[2].contains("pours only 250 ml of its 300 ml")
  expect previewed(tab) == "a new whorl at 60% and 5 new scars."
  tab.click("Set it")
  hide_for(tab, 24h * 30)
  expect tab.texts(css(".welcome dd"))[1] == "Curled up, with a new whorl at 60% and 5 new scars."
}

fn back_to_long_plan(after: Duration) -> BrowserTab {
  tab = open_in_real_time()
  draft_long_plan(tab)
  tab.click("Set it")
  come_back_after(tab, after)
  pause_between_taps()
  tab
}

fn expect_long_plan_unspoiled(tab: BrowserTab) {
  expect text_of(tab, "#forecast strong, .waiting li:last-child strong")
    == "a new whorl at 100% and no new scars. | Day 22, 07:00"
  expect tab.has_text(css(".waiting li:last-child"), "It pours only 200 ml of its 300 ml")
}

test "touching the glass, or choosing what's already chosen, doesn't spoil a plan" {
  set_time_limit(120s)
  tab = back_to_long_plan(48h)
  for to_y in [400.0, 390.0] {
    start_drag(tab, 400.0, to_y)
    tab.pointer_up()
    expect_long_plan_unspoiled(tab)
  }

  for choice in ["Tin pan", "One", "Shut"] {
    tab.click(choice)
    expect_long_plan_unspoiled(tab)
  }

  tab.reload()
  hide_for(tab, 24h * 90)
  expect tab.texts(css(".welcome dd"))[1] == "Curled up, with a new whorl at 100% and no new scars."
}

test "pouring into a full saucer doesn't spoil a plan" {
  set_time_limit(120s)
  tab = back_to_long_plan(24h * 7 - 2h)
  expect text_of(tab, "#date, #water") == "Day 8, 07:00 | 300 of 300 ml"
  tap_at(tab, middle_of(tab, "Pour 50 ml"), :mouse)
  expect_long_plan_unspoiled(tab)
}

test "opening the glass and shutting it again is real care, which restarts the 30 days" {
  set_time_limit(120s)
  tab = back_to_long_plan(48h)
  for choice in ["Ajar", "Shut"] { tab.click(choice) }
  expect text_of(tab, "#forecast strong") == "a new whorl at 68% and 4 new scars."
  expect text_of(tab, ".waiting li:last-child small").ends_with("then pours 300 ml")
}
