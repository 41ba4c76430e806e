import random
import test_tabs { BrowserTab, css, open_blank_tab, wait }
import ./helpers/browsing { fill_pan, open_sill, text_of }
import ./weather { ticks_per_hour }
import ./words

with test_tabs

test "with two windows in view, an hour still takes a second" {
  (one, two) = (open_sill(), open_sill())
  one.click("Pour 50 ml")
  wait(2s)
  for tab in [one, two] { expect text_of(tab, "#date") == "Day 1, 11:00" }
}

// A cycle's end is announced by the window that saved its last tick.
test "the window that was last used keeps time, so no other saves over it" {
  set_time_limit(120s)
  windows = [open_sill(), open_sill()]
  used = each(0, 1)
  for step in ["Pour 50 ml", "Tip out"] { windows[used].click(step) }
  wait(1s)
  for number, tab in windows { expect tab.count(css(".toast")) == Int(number == used) }
}

test "a window takes its turn, and gives it up, even with no room to save that" {
  tab = open_blank_tab()
  tab.store(:local, "turn", `"a window that crashed"`)
  tab.set_storage_full(true)
  tab.visit("/")
  tab.set_frame_rate(1)
  tab.click("Pour 50 ml")
  wait(1s)
  tab.hide()
  wait(1s)
  tab.show()
  expect text_of(tab, "#date") == "Day 1, 10:00"
}

type Move = press | hide | show | reload | close

test "however windows come and go, an hour passes each second that any is in view" {
  set_time_limit(480s)
  var moves = random.new(1)
  var windows = Map<Int, BrowserTab>(), in_view = Set.of([0]), ticks = 9 * ticks_per_hour
  windows[0] = open_sill()
  fill_pan(windows[0], "Shut")
  for _ in 0..50 {
    number = moves.below(3)
    if not windows.has(number) {
      windows[number] = open_sill()
      in_view.add(number)
    }

    tab = copy windows[number]
    move = Move.all[moves.below(Move.all.size)]
    match move {
      :press => if in_view.has(number) { tab.click("Shut") }
      :reload => if in_view.has(number) { tab.reload() }
      :hide => tab.hide()
      :show => tab.show()
      :close => tab.close()
    }

    if move == :show { in_view.add(number) }
    if move is :hide | :close { in_view.swap_remove(number) }
    if move == :close { _ = windows.swap_remove(number) }
    wait(1s)
    if not in_view.is_empty() { ticks += ticks_per_hour }
    for seen in in_view { expect text_of(windows[seen], "#date") == words.clock(ticks) }
  }
}
