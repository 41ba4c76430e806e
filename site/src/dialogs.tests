import test_tabs { BoundingBox, BrowserTab, css, wait }
import ./helpers/browsing { Dialog, hide_for, open_dialog, open_in_real_time, text_of }
import ./helpers/drafting { draft_open_start, is_planning }
import ./helpers/pointing {
  Hand, Spot, double_tap_at, middle_of, pause_between_taps, spot_in_scene, tap_at,
}

with test_tabs

// Its plant is awake, has room for a pour, and would be the worse for a trip.
fn open_watered() -> BrowserTab {
  tab = open_in_real_time()
  for _ in 0..3 { tab.click("Pour 50 ml") }
  tab
}

// Double taps.

test "a double tap on Back to the sill doesn't wake the plant under it" {
  set_time_limit(120s)
  tab = open_in_real_time()
  tab.resize(820, 1180)
  tab.click("Leave for 3 months")
  double_tap_at(tab, middle_of(tab, "Back to the sill"), each(Hand.mouse, Hand.finger))
  expect tab.count(css("dialog[open]")) == 0
  expect text_of(tab, "[aria-selected=true] small, .sugar .figure, #water")
    == "Dormant | 100% | 0 of 250 ml"
}

test "a double tap on Stay doesn't pour into the saucer under it" {
  set_time_limit(120s)
  tab = open_in_real_time()
  tab.resize(820, 1180)
  for step in ["Pour 50 ml", "Pour 50 ml", "Leave for 3 months"] { tab.click(step) }
  double_tap_at(tab, middle_of(tab, "Stay"), each(Hand.mouse, Hand.finger))
  expect tab.count(css("dialog[open]")) == 0
  expect text_of(tab, "#water, #forecast strong")
    == "100 of 250 ml | no new whorl and no new scars."
}

test "a double tap on the saucer pours twice, unless it closes the welcome" {
  set_time_limit(120s)
  hand = each(Hand.mouse, Hand.finger)
  tab = open_in_real_time()
  tab.click("Leave for 3 months")
  saucer = spot_in_scene(tab, 300.0, 630.0)
  double_tap_at(tab, saucer, hand)
  expect tab.count(css("dialog[open]")) == 0 and text_of(tab, "#water") == "0 of 250 ml"
  pause_between_taps()
  tap_at(tab, saucer, hand)
  expect text_of(tab, "#water") == "50 of 250 ml"
  double_tap_at(tab, saucer, hand)
  expect text_of(tab, "#water") == "150 of 250 ml"
}

// On a screen of this size, Leave appears just where the first click fell.
test "a double click doesn't agree to a question that nobody has read" {
  set_time_limit(120s)
  tab = open_in_real_time()
  tab.resize(390, 760)
  tab.click("Pour 50 ml")
  tab.double_click("Leave for 3 months")
  expect text_of(tab, "#date") == "Day 1, 09:00" and tab.is_visible("Stay")
}

// What's shown, what's saved, where the focus is, and how many lists have dropped down.
fn everything(tab: BrowserTab) -> (Text, Text?, List<BoundingBox>, Int) {
  focus = tab.bounding_boxes(css(":root, :focus"))
  (tab.screen(), tab.stored(:unsent, "sill"), focus, tab.count(css("select:open")))
}

// The second tap falls a little way from the first, as a finger's does.
fn expect_second_tap_to_do_nothing(tab: BrowserTab, spot: Spot, hand: Hand) {
  pause_between_taps()
  covering = text_of(tab, "dialog[open] h2")
  tap_at(tab, spot, hand)
  expect text_of(tab, "dialog[open] h2") != covering
  closed = everything(tab)
  wait(100ms)
  tap_at(tab, (spot.0 + 4.0, spot.1 - 3.0), hand)
  expect everything(tab) == closed
}

test "a double tap on any dialog's button does just what one tap does, at any size" {
  set_time_limit(480s)
  dialog = Dialog.all[each(0..Dialog.all.size)]
  (width, height) = each((390, 760), (820, 1180), (1280, 800))
  hand = each(Hand.mouse, Hand.finger)
  tab = open_watered()
  tab.resize(width, height)
  for way in [some(dialog.way_out), dialog.way_on] {
    button = way else continue
    open_dialog(tab, dialog)
    expect_second_tap_to_do_nothing(tab, middle_of(tab, button), hand)
    pause_between_taps()
  }
}

// This finds the controls that are in view, so it covers any that's added later.
test "a double tap that closes the welcome reaches no control, on the page or in another dialog" {
  set_time_limit(480s)
  under: Dialog? = each(none, some(Dialog.leaving), some(Dialog.planning))
  hand = each(Hand.mouse, Hand.finger)
  tab = open_watered()
  (width, height) = if under is none { (820, 1180) } else { (1280, 800) }
  tab.resize(width, height)
  if under is some(dialog) { open_dialog(tab, dialog) }
  scope = if under is none { "main" } else { "dialog" }
  var tried = 0
  for box in tab.bounding_boxes(css("{scope} :is(button, select, canvas, label.button)")) {
    // On the sill's canvas, this is the saucer.
    spot = (box.x + box.width / 2.0, box.y + box.height * 0.8)
    if spot.1 > F64(height) { continue }
    open_dialog(tab, :welcome)
    if box.overlaps(tab.bounding_box(css(".welcome"))) {
      tab.press("enter")
    } else {
      expect_second_tap_to_do_nothing(tab, spot, hand)
      tried += 1
    }
  }

  expect tried >= 2

  // On a phone, the welcome's own button is over the other dialog.
  tab.resize(390, 760)
  open_dialog(tab, :welcome)
  expect_second_tap_to_do_nothing(tab, middle_of(tab, "Back to the sill"), hand)
}

test "a press that's somewhere else, half a second later or by a key isn't a double tap" {
  set_time_limit(120s)
  tab = open_in_real_time()
  tab.resize(820, 1180)
  tab.click("Leave for 3 months")
  over_saucer = middle_of(tab, "Back to the sill")
  tap_at(tab, over_saucer, :mouse)
  tab.click("Pour 50 ml")
  expect text_of(tab, "#water") == "50 of 250 ml"
  wait(490ms)
  tap_at(tab, over_saucer, :mouse)
  expect text_of(tab, "#water") == "50 of 250 ml"
  tab.press("enter")
  expect text_of(tab, "#water") == "100 of 250 ml"
  wait(20ms)
  tap_at(tab, over_saucer, :mouse)
  expect text_of(tab, "#water") == "150 of 250 ml"
}

test "a second tap on the saucer is ignored at 90 pixels from the first, and pours at 110" {
  set_time_limit(120s)
  (gap, water) = each((90.0, 0), (110.0, 50))
  tab = open_in_real_time()
  tab.resize(820, 1180)
  tab.click("Leave for 3 months")
  (x, y) = middle_of(tab, "Back to the sill")
  tap_at(tab, (x, y), :mouse)
  wait(100ms)
  tap_at(tab, (x - gap, y), :mouse)
  expect tab.count(css("dialog[open]")) == 0 and text_of(tab, "#water") == "{water} of 250 ml"
}

// Escape, and keys that are held.

test "Escape closes only the welcome, however often it comes over a draft" {
  set_time_limit(120s)
  tab = draft_open_start()
  tab.type("Start: Pours", "2")
  for _ in 0..2 { tab.click("Add a step") }
  drafted = text_of(tab, ".planner option:checked")
  for _ in 0..5 {
    hide_for(tab, 3h)
    expect tab.count(css(".welcome")) == 1
    tab.press("escape")
    expect tab.count(css(".welcome")) == 0 and is_planning(tab)
  }

  expect text_of(tab, "#date") == "Day 2, 00:00"
  expect text_of(tab, ".planner option:checked") == drafted and tab.count(css(".step")) == 2
  tab.press("escape")
  expect not is_planning(tab) and text_of(tab, "#water") == "0 of 250 ml"
}

fn hold(tab: BrowserTab, key: Str, repeats: Int) {
  tab.key_down(key)
  for _ in 0..repeats {
    wait(300ms)
    tab.key_repeat(key)
  }

  tab.key_up(key)
}

test "one Escape closes just the dialog on top, however long it's held and however often" {
  set_time_limit(240s)
  others = Dialog.all.filter(dialog => dialog != :welcome)
  under = others[each(0..others.size)]
  repeats = each(0, 3)
  tab = open_watered()
  open_dialog(tab, under)
  title = text_of(tab, "dialog[open] h2")
  for _ in 0..4 {
    open_dialog(tab, :welcome)
    expect tab.count(css("dialog[open]")) == 2
    hold(tab, "escape", repeats)
    expect text_of(tab, "dialog[open] h2") == title
  }

  hold(tab, "escape", repeats)
  expect tab.count(css("dialog[open]")) == 0
}

test "a key that's held to close the welcome doesn't press what gets the focus back" {
  set_time_limit(120s)
  tab = open_watered()
  open_dialog(tab, :welcome)
  saved = tab.stored(:unsent, "sill")
  hold(tab, each("enter", "space", "escape"), 3)
  expect tab.is_focused("Pour 50 ml") and tab.stored(:unsent, "sill") == saved
}
