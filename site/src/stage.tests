import test_tabs { BrowserTab, css, wait }
import ./helpers/browsing { open_in_real_time, open_sill, text_of }
import ./helpers/pointing {
  Hand, color_at, double_tap_at, middle_of, pause_between_taps, point, spot_in_scene, start_drag,
  tap_at,
}

with test_tabs

fn water_and_cover(tab: BrowserTab) -> Text {
  text_of(tab, "#water, [aria-label=Cover] [aria-pressed=true]")
}

test "a click on the saucer pours, and one on the glass or the wall does nothing" {
  tab = open_sill()
  for (x, y) in [(560.0, 630.0), (450.0, 200.0), (20.0, 300.0)] {
    point(tab, x, y)
    tab.pointer_down()
    tab.pointer_up()
    expect water_and_cover(tab) == "50 of 250 ml | Raised"
  }
}

test "a dragged cover settles at the nearest height, and a drag that ends on the saucer doesn't pour" {
  tab = open_sill()
  drags = [(200.0, 250.0, "Ajar"), (400.0, 100.0, "Off"), (20.0, 650.0, "Shut")]
  for (from, to, cover) in drags {
    start_drag(tab, from, to)
    tab.pointer_up()
    expect water_and_cover(tab) == "0 of 250 ml | {cover}"
  }
}

test "sliding off the saucer before letting go doesn't wake the plant" {
  tab = open_sill()
  start_drag(tab, 640.0, 300.0)
  tab.pointer_up()
  expect water_and_cover(tab) == "0 of 250 ml | Raised"
}

test "a finger that scrolls the page moves nothing in the picture" {
  tab = open_sill()
  tab.resize(390, 700)
  tab.finger_down(css("#sill"), 180.0, each(150.0, 255.0))
  tab.finger_move(css("#sill"), 180.0, 40.0)
  tab.finger_up()
  wait(1s)
  expect water_and_cover(tab) == "0 of 250 ml | Raised"

  // The canceled gesture doesn't get in the way of the next one.
  point(tab, 560.0, 630.0)
  tab.pointer_down()
  tab.pointer_up()
  expect water_and_cover(tab) == "50 of 250 ml | Raised"
}

test "a double tap on Back to the sill doesn't wake the plant under it" {
  set_time_limit(120s)
  tab = open_in_real_time()
  tab.resize(820, 1180)
  tab.click("Leave for 3 months")
  double_tap_at(tab, middle_of(tab, "Back to the sill"), each(Hand.mouse, Hand.finger))
  expect tab.count(css("dialog[open]")) == 0
  expect text_of(tab, "[aria-selected=true] small, .sugar .figure, #water")
    == "Dormant | 100% | 0 of 250 ml"
}

test "a double tap on Stay doesn't pour into the saucer under it" {
  set_time_limit(120s)
  tab = open_in_real_time()
  tab.resize(820, 1180)
  for step in ["Pour 50 ml", "Pour 50 ml", "Leave for 3 months"] { tab.click(step) }
  double_tap_at(tab, middle_of(tab, "Stay"), each(Hand.mouse, Hand.finger))
  expect tab.count(css("dialog[open]")) == 0
  expect text_of(tab, "#water, #forecast strong")
    == "100 of 250 ml | no new whorl and no new scars."
}

test "a double tap on the saucer pours twice, unless it closes the welcome" {
  set_time_limit(120s)
  hand = each(Hand.mouse, Hand.finger)
  tab = open_in_real_time()
  tab.click("Leave for 3 months")
  saucer = spot_in_scene(tab, 300.0, 630.0)
  double_tap_at(tab, saucer, hand)
  expect tab.count(css("dialog[open]")) == 0 and text_of(tab, "#water") == "0 of 250 ml"
  pause_between_taps()
  tap_at(tab, saucer, hand)
  expect text_of(tab, "#water") == "50 of 250 ml"
  double_tap_at(tab, saucer, hand)
  expect text_of(tab, "#water") == "150 of 250 ml"
}

test "the raised cover's knob is all in the picture, on a phone too" {
  set_time_limit(120s)
  tab = open_sill()
  tab.resize(each(1280, 360), 800)
  wait(1s)

  // These are beside the cord. The knob is brass, and the wall above it is green.
  (knob, above) = (color_at(tab, 442.0, 36.0), color_at(tab, 442.0, 8.0))
  expect knob.r > knob.b + 60 and above.g > above.r
}
