import test_tabs { css, wait }
import ./helpers/browsing { come_back_after, fill_pan, open_sill, text_of }
import ./helpers/drafting { add_step, draft_open_start }
import ./helpers/samples { gentle_rig }

with test_tabs

test "waking costs what the page said, once, and only when a wick is wet" {
  tab = open_sill()
  expect text_of(tab, ".sugar .note") == "Waking costs 30%"
  for choice in ["None", "Pour 50 ml"] { tab.click(choice) }
  expect tab.has_text(css(".phase"), "until a wick carries it")
  expect text_of(tab, ".figure") == "0% | 100% | 0%"
  for choice in ["One", "None", "Two", "Pour 50 ml"] { tab.click(choice) }
  expect text_of(tab, ".phase h2, .figure") == "Unfurling | 0% | 70% | 0%"
  expect (tab.attribute(css(".sugar .track span"), "style") else "").contains("width: 70%")
}

test "a plant in the open goes through each phase in turn, and buds only on a full store" {
  set_time_limit(120s)
  tab = open_sill()
  fill_pan(tab, "Off")
  var titles = List<Text>()
  for _ in 0..71 {
    title = text_of(tab, ".phase h2")
    if not titles.has(title) { titles.push(title) }
    expect text_of(tab, ".bud .figure") == "0%" or text_of(tab, ".sugar .figure") == "100%"
    wait(1s)
  }

  expect titles == [
    "Unfurling",
    "Green, and repaying its sugar",
    "Starting new fronds",
    "The new whorl is ripe",
    "Drying too fast",
  ]

  for choice in ["Clay dish", "Ajar"] { tab.click(choice) }
  expect text_of(tab, ".phase h2") == "Curling up gently"
}

test "the sky, the heading, the gauges and the tab each say how a planned cycle stands" {
  set_time_limit(120s)
  tab = draft_open_start()
  _ = add_step(tab, "The saucer is empty", gentle_rig)
  tab.click("Set it")
  come_back_after(tab, 12h)
  expect text_of(tab, "#date, #weather, .sugar .figure, .sugar .note")
    == "Day 1, 21:00 | Clear | 90% | Has to refill first"
  come_back_after(tab, 60h)
  expect text_of(tab, "#date, .phase h2, .moisture .figure, .sugar .note")
    == "Day 4, 09:00 | The new whorl is full grown | 74% | Waking is repaid"
  come_back_after(tab, 12h)
  expect text_of(tab, "[aria-selected=true] small, #date, .moisture .figure")
    == "Curling | Day 4, 21:00 | 40%"
}
