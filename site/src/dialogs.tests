import test_tabs { BoundingBox, BrowserTab, css, wait }
import ./helpers/browsing { Dialog, open_dialog, open_in_real_time, text_of }
import ./helpers/pointing { Hand, Spot, middle_of, pause_between_taps, tap_at }

with test_tabs

// Its plant is awake, has room for a pour, and would be the worse for a trip.
fn open_watered() -> BrowserTab {
  tab = open_in_real_time()
  for _ in 0..3 { tab.click("Pour 50 ml") }
  tab
}

// What's shown, what's saved, where the focus is, and how many lists have dropped down.
fn everything(tab: BrowserTab) -> (Text, Text?, List<BoundingBox>, Int) {
  focus = tab.bounding_boxes(css(":root, :focus"))
  (tab.screen(), tab.stored(:unsent, "sill"), focus, tab.count(css("select:open")))
}

// The second tap falls a little way from the first, as a finger's does.
fn expect_second_tap_to_do_nothing(tab: BrowserTab, spot: Spot, hand: Hand) {
  pause_between_taps()
  covering = text_of(tab, "dialog[open] h2")
  tap_at(tab, spot, hand)
  expect text_of(tab, "dialog[open] h2") != covering
  closed = everything(tab)
  wait(100ms)
  tap_at(tab, (spot.0 + 4.0, spot.1 - 3.0), hand)
  expect everything(tab) == closed
}

test "a double tap on any dialog's button does just what one tap does, at any size" {
  set_time_limit(480s)
  dialog = Dialog.all[each(0..Dialog.all.size)]
  (width, height) = each((390, 760), (820, 1180), (1280, 800))
  hand = each(Hand.mouse, Hand.finger)
  tab = open_watered()
  tab.resize(width, height)
  for way in [some(dialog.way_out), dialog.way_on] {
    button = way else continue
    open_dialog(tab, dialog)
    expect_second_tap_to_do_nothing(tab, middle_of(tab, button), hand)
    pause_between_taps()
  }
}

// This finds the controls that are in view, so it covers any that's added later.
test "a double tap that closes the welcome reaches no control, on the page or in another dialog" {
  set_time_limit(480s)
  under: Dialog? = each(none, some(Dialog.leaving), some(Dialog.planning))
  hand = each(Hand.mouse, Hand.finger)
  tab = open_watered()
  (width, height) = if under is none { (820, 1180) } else { (1280, 800) }
  tab.resize(width, height)
  if under is some(dialog) { open_dialog(tab, dialog) }
  scope = if under is none { "main" } else { "dialog" }
  var tried = 0
  for box in tab.bounding_boxes(css("{scope} :is(button, select, canvas, label.button)")) {
    // On the sill's canvas, this is the saucer.
    spot = (box.x + box.width / 2.0, box.y + box.height * 0.8)
    if spot.1 > F64(height) { continue }
    open_dialog(tab, :welcome)
    if box.overlaps(tab.bounding_box(css(".welcome"))) {
      tab.press("enter")
    } else {
      expect_second_tap_to_do_nothing(tab, spot, hand)
      tried += 1
    }
  }

  expect tried >= 2

  // On a phone, the welcome's own button is over the other dialog.
  tab.resize(390, 760)
  open_dialog(tab, :welcome)
  expect_second_tap_to_do_nothing(tab, middle_of(tab, "Back to the sill"), hand)
}

test "a press that's somewhere else, half a second later or by a key isn't a double tap" {
  set_time_limit(120s)
  tab = open_in_real_time()
  tab.resize(820, 1180)
  tab.click("Leave for 3 months")
  over_saucer = middle_of(tab, "Back to the sill")
  tap_at(tab, over_saucer, :mouse)
  tab.click("Pour 50 ml")
  expect text_of(tab, "#water") == "50 of 250 ml"
  wait(490ms)
  tap_at(tab, over_saucer, :mouse)
  expect text_of(tab, "#water") == "50 of 250 ml"
  tab.press("enter")
  expect text_of(tab, "#water") == "100 of 250 ml"
  wait(20ms)
  tap_at(tab, over_saucer, :mouse)
  expect text_of(tab, "#water") == "150 of 250 ml"
}

test "a second tap on the saucer is ignored at 90 pixels from the first, and pours at 110" {
  set_time_limit(120s)
  (gap, water) = each((90.0, 0), (110.0, 50))
  tab = open_in_real_time()
  tab.resize(820, 1180)
  tab.click("Leave for 3 months")
  (x, y) = middle_of(tab, "Back to the sill")
  tap_at(tab, (x, y), :mouse)
  wait(100ms)
  tap_at(tab, (x - gap, y), :mouse)
  expect tab.count(css("dialog[open]")) == 0 and text_of(tab, "#water") == "{water} of 250 ml"
}

fn hold(tab: BrowserTab, key: Str, repeats: Int) {
  tab.key_down(key)
  for _ in 0..repeats {
    wait(300ms)
    tab.key_repeat(key)
  }

  tab.key_up(key)
}

test "one Escape closes just the dialog on top, however long it's held and however often" {
  set_time_limit(240s)
  under = each(Dialog.leaving, Dialog.restoring, Dialog.planning)
  repeats = each(0, 3)
  tab = open_watered()
  open_dialog(tab, under)
  title = text_of(tab, "dialog[open] h2")
  for _ in 0..4 {
    open_dialog(tab, :welcome)
    expect tab.count(css("dialog[open]")) == 2
    hold(tab, "escape", repeats)
    expect text_of(tab, "dialog[open] h2") == title
  }

  hold(tab, "escape", repeats)
  expect tab.count(css("dialog[open]")) == 0
}

test "a key that's held to close the welcome doesn't press what gets the focus back" {
  set_time_limit(120s)
  tab = open_watered()
  open_dialog(tab, :welcome)
  saved = tab.stored(:unsent, "sill")
  hold(tab, each("enter", "space", "escape"), 3)
  expect tab.is_focused("Pour 50 ml") and tab.stored(:unsent, "sill") == saved
}
