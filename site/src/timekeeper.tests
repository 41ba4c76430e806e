import test_tabs { BrowserTab, css, wait }
import ./helpers/browsing {
  Dialog, fill_pan, hide_for, look_at, offer_copy, open_dialog, open_in_real_time, open_sill,
  set_back, text_of,
}
import ./home { Pace }

with test_tabs

test "each pace is as fast as it says, and a dormant plant's day isn't hurried" {
  tab = open_sill()
  wait(2s)
  expect text_of(tab, "#date, #weather") == "Day 1, 09:00 | Sunny"
  tab.click("Pour 50 ml")
  for (pace, time) in [("Time-lapse", "11:00"), ("Real time", "11:00"), ("Fast", "19:00")] {
    tab.click(pace)
    wait(2s)
    expect text_of(tab, "#date") == "Day 1, {time}"
  }
}

test "looking at a dormant plant doesn't hurry another through the night" {
  set_time_limit(120s)
  tab = open_sill()
  fill_pan(tab, "Off")
  wait(11s)
  look_at(tab, "Iwahiba")
  wait(12s)
  expect text_of(tab, "#date") == "Day 1, 20:00"

  // Once they're all dormant, it does run on to the morning.
  for step in ["Leave for 3 months", "Leave", "Back to the sill"] { tab.click(step) }
  wait(13s)
  expect text_of(tab, "#date") == "Day 92, 07:30"
}

test "only real time passes behind any dialog, and then the chosen pace resumes" {
  set_time_limit(240s)
  dialog = Dialog.all[each(0..Dialog.all.size)]
  (label, hours_a_second) = each(("Time-lapse", 1), ("Fast", 4))
  tab = open_sill()
  fill_pan(tab, "Off")
  tab.click(label)
  open_dialog(tab, dialog)
  hour = if dialog == :welcome { 11 } else { 9 }
  wait(30s)
  tab.click(dialog.way_out)
  expect text_of(tab, "#date") == "Day 1, {hour.zero_pad(2)}:00"
  wait(1s)
  expect text_of(tab, "#date") == "Day 1, {hour + hours_a_second}:00"
}

test "a plant isn't hurried while the question about restoring is open" {
  set_time_limit(120s)
  tab = open_in_real_time()
  fill_pan(tab, "Off")
  for step in ["Save a copy", "Fast"] { tab.click(step) }
  offer_copy(tab, tab.downloads()[0].body.utf8_lossy())
  wait(30s)
  tab.click("Cancel")
  expect text_of(tab, "#date, figcaption") == "Day 1, 09:00 | As it came to you: 2 whorls, 0 scars"
  wait(1s)
  expect text_of(tab, "#date") == "Day 1, 13:00"
}

test "behind another tab an hour takes an hour, and the sill waits while the news is read" {
  tab = open_sill()
  fill_pan(tab, "Off")
  tab.hide()
  wait(3h)
  tab.show()
  wait(2s)
  expect tab.is_visible("Still awake, with 33% moisture and no new scars.")
  tab.click("Back to the sill")
  expect text_of(tab, "#date") == "Day 1, 12:00"
}

test "a plant finishes its cycle while the page is closed for years" {
  set_time_limit(120s)
  first = open_sill()
  fill_pan(first, "Off")
  first.close()
  wait(24h * 1100)
  tab = open_sill()
  expect tab.is_visible("You were away for 3 years")
  expect tab.is_visible("Curled up, with no new whorl and 13 new scars.")
}

// A device that sleeps wakes partway through a beat, with its clock far past the save's.
fn sleep_device(tab: BrowserTab, time: Duration) {
  tab.store(:unsent, "sill", set_back(tab.stored(:unsent, "sill"), time))
}

test "an hour's sleep isn't called two" {
  tab = open_sill()
  for step in ["Fast", "Pour 50 ml"] { tab.click(step) }
  sleep_device(tab, 1h)
  wait(1s)
  expect text_of(tab, "#date, .welcome h2") == "Day 1, 14:00"
}

type Leaving = hiding | closing | sleeping

test "an absence is as long as it really was, at any pace and however it began" {
  set_time_limit(120s)
  var tab = open_sill()
  for step in [Pace.all[each(0..Pace.all.size)].label, "Pour 50 ml"] { tab.click(step) }
  match Leaving.all[each(0..Leaving.all.size)] {
    :hiding => hide_for(tab, 3h)
    :sleeping => sleep_device(tab, 3h)
    :closing => {
      tab.close()
      wait(3h)
      tab = open_sill()
    }
  }

  wait(1s)
  expect text_of(tab, "#date, .welcome h2") == "Day 1, 12:00 | You were away for 3 hours"
}
