import test_tabs { BrowserTab, css, wait }
import ./helpers/browsing { open_in_real_time, open_sill, open_with_older_save }
import ./helpers/samples { impossible_sills, new_sill_with }

with test_tabs

// Downloads each unreadable save that's offered, and returns what the files hold.
fn download_unreadable(tab: BrowserTab) -> List<Text> {
  earlier = tab.downloads().size
  for label in tab.texts(css(".backup button", showing: "unreadable")) { tab.click(label) }
  tab.downloads()[earlier..].map(file => file.body.utf8() else panic("a save is text"))
}

test "a damaged save is set aside, and the person is told" {
  tab = open_sill()
  tab.store(:unsent, "sill", "damaged")
  wait(1s)
  expect tab.count(css(".toast")) == 0  // An open page still has its plants.
  tab.reload()
  wait(1s)
  expect tab.count(css(".toast")) == 1
  expect tab.has_text(css(".toasts"), "couldn't be read")
  expect tab.has_text(css(".toasts"), "download the unreadable save")
  expect tab.stored(:unsent, "sill.unread") == "damaged"
}

test "an impossible save is set aside, as a damaged one is" {
  set_time_limit(120s)
  text = impossible_sills()[each(0..4)]
  tab = open_sill()
  tab.store(:unsent, "sill", text)
  tab.reload()
  wait(1s)
  expect tab.has_text(css(".toasts"), "couldn't be read")
  expect tab.stored(:unsent, "sill.unread") == text
}

test "if an earlier release's save can't be read, it's kept, and the person is told once" {
  tab = open_with_older_save("damaged")
  expect tab.has_text(css(".toasts"), "couldn't be read, so these are new")
  tab.reload()
  expect tab.count(css(".toast")) == 0
  expect download_unreadable(tab) == ["damaged"]
  expect tab.stored(:local, "sill") == "damaged"
}

test "each save that couldn't be read is offered as a file, on later visits too" {
  set_time_limit(120s)
  tab = open_in_real_time()
  expect download_unreadable(tab).is_empty()
  for text in ["first", "second"] {
    tab.store(:unsent, "sill", text)
    tab.reload()
  }

  tab.reload()
  expect download_unreadable(tab) == ["first", "second"]
  expect tab.downloads().map(file => file.name)
    == ["windowsill-unreadable-1.txt", "windowsill-unreadable-2.txt"]

  tab.reload()
  expect download_unreadable(tab) == ["first", "second"]
  for step in ["Pour 50 ml", "Save a copy"] { tab.click(step) }
  good = tab.downloads()[4]
  expect good.name == "windowsill.json" and good.body.utf8() == tab.stored(:unsent, "sill")
}

// The ways that a browser comes to hold a save that can't be read.
type Mishap =
  | before_a_visit
  | with_no_room_to_set_it_aside
  | during_a_visit
  | unheard_until_the_next_save
  | in_an_earlier_release
  | set_aside_by_an_earlier_release

test "whatever the browser holds that couldn't be read is offered, exactly and once" {
  set_time_limit(480s)
  text = each(new_sill_with("iwahiba", "iwahida"), "\u{feff} 岩檜葉\r\n\0", "")
  tab = open_in_real_time()
  match Mishap.all[each(0..Mishap.all.size)] {
    :before_a_visit => {
      tab.store(:unsent, "sill", text, is_heard: false)
      tab.reload()
    }
    :with_no_room_to_set_it_aside => {
      tab.store(:unsent, "sill", text, is_heard: false)
      tab.set_storage_full(true)
      tab.reload()
    }
    :during_a_visit => tab.store(:unsent, "sill", text)
    :unheard_until_the_next_save => {
      tab.store(:unsent, "sill", text, is_heard: false)
      tab.click("Ajar")
    }
    :in_an_earlier_release => tab.store(:local, "sill", text)
    :set_aside_by_an_earlier_release => tab.store(:local, "sill.unread", text)
  }

  expect download_unreadable(tab) == [text]
  tab.click("Shut")
  expect download_unreadable(tab) == [text]
  tab.reload()
  expect download_unreadable(tab) == [text]
}

test "unreadable saves are numbered from the oldest, however many there are" {
  set_time_limit(120s)
  tab = open_in_real_time()
  texts = List.filled_by(11, i => "damaged {i}")
  for text in texts {
    tab.store(:unsent, "sill", text)
    tab.click(if tab.is_disabled("Tip out") { "Pour 50 ml" } else { "Tip out" })
  }

  for i, text in texts {
    tab.click("Download unreadable save {i + 1}")
    wait(1s)  // A browser drops downloads that come too quickly.
    expect tab.downloads()[i].body.utf8() == text
  }
}
