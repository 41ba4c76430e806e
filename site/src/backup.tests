import json
import test_tabs { BrowserTab, css, open_blank_tab, wait }
import ./helpers/browsing {
  fill_pan, look_at, offer_copy, open_in_real_time, open_sill, text_of, water_and_steps,
}
import ./helpers/drafting { set_refill_plan }
import ./helpers/pointing { pause_between_taps }
import ./helpers/samples { before_pours, first_release }
import ./sill { Sill }

with test_tabs

test "a saved copy brings the plants back, but only if the person agrees" {
  set_time_limit(120s)
  tab = open_in_real_time()
  fill_pan(tab, "Ajar")
  tab.click("Save a copy")
  tab.add_file("copy.json", "application/json", tab.downloads()[0].body)
  tab.click("Tip out")
  for (answer, water) in [("Cancel", "0"), ("Restore", "300")] {
    tab.type(css("#restore"), "copy.json")
    pause_between_taps()
    tab.click(answer)
    expect text_of(tab, "#water") == "{water} of 300 ml"
  }
}

test "some other file is refused" {
  tab = open_sill()
  tab.add_file("other.json", "application/json", `{"pots":[],"now":0}`.bytes)
  tab.type(css("#restore"), "other.json")
  expect tab.is_visible("That isn't a copy of a sill, so nothing has changed.")
}

test "a damaged save is set aside, and the person is told" {
  tab = open_sill()
  tab.store(:unsent, "sill", "damaged")
  wait(1s)
  expect tab.count(css(".toast")) == 0  // An open page still has its plants.
  tab.reload()
  wait(1s)
  expect tab.count(css(".toast")) == 1
  expect tab.has_text(css(".toasts"), "couldn't be read")
  expect tab.has_text(css(".toasts"), "download the unreadable save")
  expect tab.stored(:unsent, "sill.unread") == "damaged"
}

fn new_sill_with(part: Str, replacement: Str) -> Text {
  json.encode(Sill()).replace(part, replacement)
}

fn impossible_sills() -> List<Text> {
  [
    new_sill_with("jericho", "iwahiba"),
    new_sill_with(`"now":36`, `"now":9223372036854775800`),
    new_sill_with(`"now":36`, `"now":36,"settled_ms":9223372036854775800`),
    new_sill_with(`"now":36`, `"now":36,"settled_ms":-9223372036854775800`),
  ]
}

test "an impossible copy is refused, and the plants stay as they were" {
  set_time_limit(120s)
  tab = open_sill()
  for step in ["Real time", "Pour 50 ml"] { tab.click(step) }
  saved = tab.stored(:unsent, "sill") else panic("a pour is saved")
  offer_copy(tab, impossible_sills()[each(0..4)])
  expect tab.is_visible("That isn't a copy of a sill, so nothing has changed.")
  expect tab.stored(:unsent, "sill") == saved
}

test "an impossible save is set aside, as a damaged one is" {
  set_time_limit(120s)
  text = impossible_sills()[each(0..4)]
  tab = open_sill()
  tab.store(:unsent, "sill", text)
  tab.reload()
  wait(1s)
  expect tab.has_text(css(".toasts"), "couldn't be read")
  expect tab.stored(:unsent, "sill.unread") == text
}

fn open_with_older_save(text: Str) -> BrowserTab {
  blank = open_blank_tab()
  blank.store(:local, "sill", text)
  blank.close()
  open_sill()
}

test "an earlier release's save is carried on from, and is left as it was" {
  set_time_limit(120s)
  text = first_release.utf8_lossy()
  tab = open_with_older_save(text)
  expect text_of(tab, "figcaption") == "After cycle 1: 2 whorls, 5 scars"
  for step in ["Back to the sill", "Pour 50 ml", "Leave for 3 months", "Leave"] { tab.click(step) }
  tab.reload()
  expect text_of(tab, "figcaption").starts_with("After cycle 2:")
  expect tab.stored(:local, "sill") == text

  tab.store(:unsent, "sill", "damaged")
  tab.reload()
  expect tab.has_text(css(".toasts"), "couldn't be read, so these are from an earlier save")
  expect text_of(tab, "figcaption") == "After cycle 1: 2 whorls, 5 scars"
}

test "if an earlier release's save can't be read, it's kept, and the person is told once" {
  tab = open_with_older_save("damaged")
  expect tab.has_text(css(".toasts"), "couldn't be read, so these are new")
  tab.reload()
  expect tab.count(css(".toast")) == 0
  expect download_unreadable(tab) == ["damaged"]
  expect tab.stored(:local, "sill") == "damaged"
}

test "the oldest copy that's taken can be played, and is still there after a reload" {
  set_time_limit(120s)
  tab = open_sill()
  offer_copy(tab, new_sill_with(`"now":36`, `"now":35040000000,"settled_ms":-9007199254740992`))
  for step in ["Restore", "Back to the sill", "Pour 50 ml", "Leave for 3 months", "Leave"] {
    tab.click(step)
  }

  tab.reload()
  expect text_of(tab, "figcaption").starts_with("After cycle 1:")
}

// It was saved on the 15th of January, and a test's clock starts on the 1st of March.
test "a copy from the first release keeps its past, and lives through the time since it was saved" {
  set_time_limit(120s)
  tab = open_sill()
  offer_copy(tab, first_release.utf8_lossy())
  tab.click("Restore")
  expect tab.is_visible("You were away for 45 days")
  tab.click("Back to the sill")
  expect text_of(tab, "figcaption") == "After cycle 1: 2 whorls, 5 scars"
  look_at(tab, "Sanjeevani")
  expect text_of(tab, ".history h2") == "Sanjeevani Selaginella bryopteris"
  expect text_of(tab, "figcaption").starts_with("After cycle 11: 12 whorls")
  tab.type("Cycle to show", "4")
  expect text_of(tab, "figcaption") == "After cycle 4: 6 whorls, 0 scars"
}

type RefusingBrowser {}

RefusingBrowser is Lasting {
  fn ask(self) -> Lasting.ask { :refused }
}

test "the browser is asked to keep the plants, once a visit, if any has been woken"
    with Lasting = RefusingBrowser {} {
  set_time_limit(120s)
  tab = open_sill()
  tab.click("Ajar")
  expect Lasting.ask.calls.size == 0
  for step in ["Pour 50 ml", "Leave for 3 months", "Leave", "Back to the sill"] {
    tab.click(step)
    expect Lasting.ask.calls.size == 1
  }

  tab.reload()
  expect Lasting.ask.calls.size == 2
}

// Downloads each unreadable save that's offered, and returns what the files hold.
fn download_unreadable(tab: BrowserTab) -> List<Text> {
  earlier = tab.downloads().size
  for label in tab.texts(css(".backup button", showing: "unreadable")) { tab.click(label) }
  tab.downloads()[earlier..].map(file => file.body.utf8() else panic("a save is text"))
}

test "each save that couldn't be read is offered as a file, on later visits too" {
  set_time_limit(120s)
  tab = open_in_real_time()
  expect download_unreadable(tab).is_empty()
  for text in ["first", "second"] {
    tab.store(:unsent, "sill", text)
    tab.reload()
  }

  tab.reload()
  expect download_unreadable(tab) == ["first", "second"]
  expect tab.downloads().map(file => file.name)
    == ["windowsill-unreadable-1.txt", "windowsill-unreadable-2.txt"]

  tab.reload()
  expect download_unreadable(tab) == ["first", "second"]
  for step in ["Pour 50 ml", "Save a copy"] { tab.click(step) }
  good = tab.downloads()[4]
  expect good.name == "windowsill.json" and good.body.utf8() == tab.stored(:unsent, "sill")
}

// The ways that a browser comes to hold a save that can't be read.
type Mishap =
  | before_a_visit
  | with_no_room_to_set_it_aside
  | during_a_visit
  | unheard_until_the_next_save
  | in_an_earlier_release
  | set_aside_by_an_earlier_release

test "whatever the browser holds that couldn't be read is offered, exactly and once" {
  set_time_limit(480s)
  text = each(new_sill_with("iwahiba", "iwahida"), "\u{feff} 岩檜葉\r\n\0", "")
  tab = open_in_real_time()
  match Mishap.all[each(0..Mishap.all.size)] {
    :before_a_visit => {
      tab.store(:unsent, "sill", text, is_heard: false)
      tab.reload()
    }
    :with_no_room_to_set_it_aside => {
      tab.store(:unsent, "sill", text, is_heard: false)
      tab.set_storage_full(true)
      tab.reload()
    }
    :during_a_visit => tab.store(:unsent, "sill", text)
    :unheard_until_the_next_save => {
      tab.store(:unsent, "sill", text, is_heard: false)
      tab.click("Ajar")
    }
    :in_an_earlier_release => tab.store(:local, "sill", text)
    :set_aside_by_an_earlier_release => tab.store(:local, "sill.unread", text)
  }

  expect download_unreadable(tab) == [text]
  tab.click("Shut")
  expect download_unreadable(tab) == [text]
  tab.reload()
  expect download_unreadable(tab) == [text]
}

test "unreadable saves are numbered from the oldest, however many there are" {
  set_time_limit(120s)
  tab = open_in_real_time()
  texts = List.filled_by(11, i => "damaged {i}")
  for text in texts {
    tab.store(:unsent, "sill", text)
    tab.click(if tab.is_disabled("Tip out") { "Pour 50 ml" } else { "Tip out" })
  }

  for i, text in texts {
    tab.click("Download unreadable save {i + 1}")
    wait(1s)  // A browser drops downloads that come too quickly.
    expect tab.downloads()[i].body.utf8() == text
  }
}

test "a step in an older copy has no pours, and a copy with seven is refused" {
  set_time_limit(120s)
  tab = set_refill_plan()
  pause_between_taps()  // The next button scrolls to where Set it was.
  tab.click("Save a copy")
  offer_copy(tab, before_pours.utf8_lossy())
  tab.click("Restore")
  expect water_and_steps(tab)
    == "Day 1, 09:00 | 300 of 300 ml | a new whorl at 96% and no new scars. | Day 3, 10:30"
  expect text_of(tab, ".waiting small")
    == "When the new whorl is ripe: clay dish, one wick, cover ajar"

  stored = tab.stored(:unsent, "sill")
  offer_copy(tab, tab.downloads()[0].body.utf8_lossy().replace(`"pours":4`, `"pours":7`))
  expect tab.is_visible("That isn't a copy of a sill, so nothing has changed.")
  expect tab.stored(:unsent, "sill") == stored
}
