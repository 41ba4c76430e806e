import test_tabs { BrowserTab, css, role, wait }
import ./helpers/browsing {
  come_back_after, fill_pan, hide_for, look_at, open_in_real_time, open_sill, text_of,
}
import ./helpers/drafting { add_step, draft_open_start }
import ./helpers/pointing { color_at }
import ./helpers/samples { gentle_rig }

with test_tabs

// How many of seven points across the plant's middle are green.
fn green_points(tab: BrowserTab) -> Int {
  colors = List.filled_by(7, i => color_at(tab, 405.0 + 15.0 * F64(i), 415.0))
  colors.count(color => color.g > color.r + 10 and color.g > color.b + 10)
}

test "water turns the brown ball green" {
  tab = open_sill()
  expect green_points(tab) == 0
  for _ in 0..3 { tab.click("Pour 50 ml") }
  wait(9s)
  expect green_points(tab) >= 5
}

test "the window is blue in the morning and dark at midnight" {
  tab = open_sill()
  expect color_at(tab, 640.0, 170.0).b > 180
  tab.click("Pour 50 ml")
  wait(15s)
  expect color_at(tab, 640.0, 170.0).b < 90
}

test "a saucer fills only to its brim, and a smaller one spills the rest" {
  tab = open_sill()
  tab.click("None")
  for _ in 0..5 { tab.click("Pour 50 ml") }
  expect text_of(tab, "#water") == "250 of 250 ml" and tab.is_disabled("Pour 50 ml")
  tab.click("Clay dish")
  tab.click("Tin pan")
  expect text_of(tab, "#water") == "150 of 300 ml"
  tab.click("Tip out")
  expect text_of(tab, "#water") == "0 of 300 ml" and tab.is_disabled("Tip out")
}

test "the rig and its water are drawn, and are still there after a reload" {
  tab = open_sill()
  for choice in ["Clay dish", "None", "Ajar"] { tab.click(choice) }
  wait(2s)
  dry = color_at(tab, 540.0, 640.0)
  expect dry.r > dry.b + 60
  tab.click("Pour 50 ml")
  tab.reload()
  expect text_of(tab, ".choices [aria-pressed=true]") == "Clay dish | None | Ajar"
  wet = color_at(tab, 540.0, 640.0)
  expect wet.b > wet.r + 30
}

test "waking costs what the page said, once, and only when a wick is wet" {
  tab = open_sill()
  expect text_of(tab, ".sugar .note") == "Waking costs 30%"
  for choice in ["None", "Pour 50 ml"] { tab.click(choice) }
  expect tab.has_text(css(".phase"), "until a wick carries it")
  expect text_of(tab, ".figure") == "0% | 100% | 0%"
  for choice in ["One", "None", "Two", "Pour 50 ml"] { tab.click(choice) }
  expect text_of(tab, ".phase h2, .figure") == "Unfurling | 0% | 70% | 0%"
  expect (tab.attribute(css(".sugar .track span"), "style") else "").contains("width: 70%")
}

test "water that no wick carries dries up, and then has nothing to wake the plant with" {
  set_time_limit(120s)
  tab = open_in_real_time()
  for step in ["None", "Pour 50 ml"] { tab.click(step) }
  hide_for(tab, 48h)
  expect tab.texts(css(".welcome dd")) == List.filled(3, "Just as you left it.")
  tab.click("Back to the sill")
  expect text_of(tab, "#water") == "26 of 250 ml"
  come_back_after(tab, 52h)
  expect text_of(tab, "#water") == "0 of 250 ml"
  tab.click("Two")
  expect text_of(tab, "[aria-label=Wicks] [aria-pressed=true]") == "Two"
  expect text_of(tab, "[aria-selected=true] small, .sugar .figure") == "Dormant | 100%"
}

test "a plant in the open goes through each phase in turn, and buds only on a full store" {
  set_time_limit(120s)
  tab = open_sill()
  fill_pan(tab, "Off")
  var titles = List<Text>()
  for _ in 0..71 {
    title = text_of(tab, ".phase h2")
    if not titles.has(title) { titles.push(title) }
    expect text_of(tab, ".bud .figure") == "0%" or text_of(tab, ".sugar .figure") == "100%"
    wait(1s)
  }

  expect titles == [
    "Unfurling",
    "Green, and repaying its sugar",
    "Starting new fronds",
    "The new whorl is ripe",
    "Drying too fast",
  ]

  for choice in ["Clay dish", "Ajar"] { tab.click(choice) }
  expect text_of(tab, ".phase h2") == "Curling up gently"
}

test "the sky, the heading, the gauges and the tab each say how a planned cycle stands" {
  set_time_limit(120s)
  tab = draft_open_start()
  _ = add_step(tab, "The saucer is empty", gentle_rig)
  tab.click("Set it")
  come_back_after(tab, 12h)
  expect text_of(tab, "#date, #weather, .sugar .figure, .sugar .note")
    == "Day 1, 21:00 | Clear | 90% | Has to refill first"
  come_back_after(tab, 60h)
  expect text_of(tab, "#date, .phase h2, .moisture .figure, .sugar .note")
    == "Day 4, 09:00 | The new whorl is full grown | 74% | Waking is repaid"
  come_back_after(tab, 12h)
  expect text_of(tab, "[aria-selected=true] small, #date, .moisture .figure")
    == "Curling | Day 4, 21:00 | 40%"
}

test "each plant has its own rig and water, and the page remembers which one was chosen" {
  set_time_limit(120s)
  tab = open_sill()
  fill_pan(tab, "Shut")
  wait(8s)
  look_at(tab, "Sanjeevani")
  expect green_points(tab) == 0
  tab.click("Clay dish")
  tab.reload()
  expect text_of(tab, "[role=tab] small, #water") == "Green | Dormant | Dormant | 0 of 150 ml"
  look_at(tab, "Rose of Jericho")
  expect text_of(tab, ".choices [aria-pressed=true]") == "Tin pan | Two | Shut"
}

test "the page fits a phone, with a journal to show" {
  tab = open_sill()
  tab.resize(360, 740)
  for step in ["Pour 50 ml", "Leave for 3 months", "Leave", "Back to the sill"] { tab.click(step) }
  expect not tab.overflows_horizontally(css("html"))
}

test "nothing that's pressed at random breaks it" {
  set_time_limit(120s)
  open_sill().run_random_steps(40)
}

// The tooltips that show as Tab goes from the top of the page to its foot.
fn tips_by_keyboard(tab: BrowserTab) -> Text {
  var tips = List<Text>()
  tab.focus(css("[role=tab][aria-selected=true]"))
  while not tab.is_focused("Save a copy") {
    tab.press("tab")
    wait(500ms)
    tips += tab.texts(role(:tooltip))
  }

  tips.join(" | ")
}

test "the keyboard can find out which day the dry wind comes" {
  set_time_limit(120s)
  expect tips_by_keyboard(open_sill()).contains("Day 4: Dry wind")
}

// This counts the page's tooltips, so one that's added later can't be left out.
test "the keyboard can read whatever a tooltip tells the mouse" {
  set_time_limit(120s)
  tab = open_in_real_time()
  fill_pan(tab, "Shut")
  by_keyboard = tips_by_keyboard(tab)
  var tips = List<Text>()
  for parent in ["[aria-label=Pace]", ".chart", ".chart ol"] {
    for nth in 1..=tab.count(css("{parent} > *")) {
      tips.push(tab.attribute(css("{parent} > :nth-child({nth})"), "data-tip") else continue)
    }
  }

  expect tips.size == tab.count(css("[data-tip]"))
  for tip in tips { expect by_keyboard.contains(tip) }
}
