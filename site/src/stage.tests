import test_tabs { BrowserTab, css, wait }
import ./helpers/browsing { open_sill, rig_and_steps, text_of }
import ./helpers/drafting { add_timed_step, draft_open_start }
import ./helpers/pointing { color_at, green_points, point, start_drag }
import ./rig { Rig }

with test_tabs

// What is painted.

test "water turns the brown ball green" {
  tab = open_sill()
  expect green_points(tab) == 0
  for _ in 0..3 { tab.click("Pour 50 ml") }
  wait(9s)
  expect green_points(tab) >= 5
}

test "the window is blue in the morning and dark at midnight" {
  tab = open_sill()
  expect color_at(tab, 640.0, 170.0).b > 180
  tab.click("Pour 50 ml")
  wait(15s)
  expect color_at(tab, 640.0, 170.0).b < 90
}

test "the rig and its water are drawn, and are still there after a reload" {
  tab = open_sill()
  for choice in ["Clay dish", "None", "Ajar"] { tab.click(choice) }
  wait(2s)
  dry = color_at(tab, 540.0, 640.0)
  expect dry.r > dry.b + 60
  tab.click("Pour 50 ml")
  tab.reload()
  expect text_of(tab, ".choices [aria-pressed=true]") == "Clay dish | None | Ajar"
  wet = color_at(tab, 540.0, 640.0)
  expect wet.b > wet.r + 30
}

test "the raised cover's knob is all in the picture, on a phone too" {
  set_time_limit(120s)
  tab = open_sill()
  tab.resize(each(1280, 360), 800)
  wait(1s)

  // These are beside the cord. The knob is brass, and the wall above it is green.
  (knob, above) = (color_at(tab, 442.0, 36.0), color_at(tab, 442.0, 8.0))
  expect knob.r > knob.b + 60 and above.g > above.r
}

// Presses and drags. Double taps are in dialogs.tests.

fn water_and_cover(tab: BrowserTab) -> Text {
  text_of(tab, "#water, [aria-label=Cover] [aria-pressed=true]")
}

test "a click on the saucer pours, and one on the glass or the wall does nothing" {
  tab = open_sill()
  for (x, y) in [(560.0, 630.0), (450.0, 200.0), (20.0, 300.0)] {
    point(tab, x, y)
    tab.pointer_down()
    tab.pointer_up()
    expect water_and_cover(tab) == "50 of 250 ml | Raised"
  }
}

test "a click on the glass doesn't undo a step that's done while the button is down" {
  set_time_limit(120s)
  tab = draft_open_start()
  tab.type("Start: Cover", "Shut")
  add_timed_step(tab, "Day 1", "10:00", Rig { saucer: :tin, wicks: 2, cover: :ajar })
  for step in ["Set it", "Fast"] { tab.click(step) }
  start_drag(tab, 400.0, 400.0)
  wait(300ms)
  tab.pointer_up()
  expect rig_and_steps(tab) == "Day 1, 10:00 | Tin pan | Two | Ajar"
}

test "a dragged cover settles at the nearest height, and a drag that ends on the saucer doesn't pour" {
  tab = open_sill()
  drags = [(200.0, 250.0, "Ajar"), (400.0, 100.0, "Off"), (20.0, 650.0, "Shut")]
  for (from, to, cover) in drags {
    start_drag(tab, from, to)
    tab.pointer_up()
    expect water_and_cover(tab) == "0 of 250 ml | {cover}"
  }
}

test "sliding off the saucer before letting go doesn't wake the plant" {
  tab = open_sill()
  start_drag(tab, 640.0, 300.0)
  tab.pointer_up()
  expect water_and_cover(tab) == "0 of 250 ml | Raised"
}

test "a finger that scrolls the page moves nothing in the picture" {
  tab = open_sill()
  tab.resize(390, 700)
  tab.finger_down(css("#sill"), 180.0, each(150.0, 255.0))
  tab.finger_move(css("#sill"), 180.0, 40.0)
  tab.finger_up()
  wait(1s)
  expect water_and_cover(tab) == "0 of 250 ml | Raised"

  // The canceled gesture doesn't get in the way of the next one.
  point(tab, 560.0, 630.0)
  tab.pointer_down()
  tab.pointer_up()
  expect water_and_cover(tab) == "50 of 250 ml | Raised"
}
