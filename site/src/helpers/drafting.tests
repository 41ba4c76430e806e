// Filling in the dialog "Plan a goodbye", and reading it.
import test_tabs { BrowserTab, css }
import ../rig { Rig }
import ../words
import ./browsing { look_at, open_in_real_time, text_of }
import ./samples { gentle_rig, open_rig, shut_rig }

// `owner` is "Start" or a step, such as "Step 1".
pub fn choose_rig(tab: BrowserTab, owner: Str, arranged: Rig) {
  tab.type("{owner}: Saucer", arranged.saucer.label)
  tab.type("{owner}: Wicks", words.wick_count(arranged.wicks))
  tab.type("{owner}: Cover", arranged.cover.label)
}

// Opens the dialog for the plant in view.
fn draft_start(tab: BrowserTab, arranged: Rig, pours: Int) {
  tab.click("Plan a goodbye")
  choose_rig(tab, "Start", arranged)
  tab.type("Start: Pours", "{pours}")
}

// Adds a step, and returns its name.
pub fn add_step(tab: BrowserTab, moment: Str, arranged: Rig) -> Text {
  tab.click("Add a step")
  owner = "Step {tab.count(css(".step"))}"
  tab.type("{owner}: When", moment)
  choose_rig(tab, owner, arranged)
  owner
}

pub fn add_timed_step(tab: BrowserTab, day: Str, hour: Str, arranged: Rig) {
  owner = add_step(tab, "A day and hour come", arranged)
  tab.type("{owner}: Day", day)
  tab.type("{owner}: Hour", hour)
}

pub fn draft_open_start() -> BrowserTab {
  tab = open_in_real_time()
  draft_start(tab, open_rig, 6)
  tab
}

pub fn draft_gentle_goodbye() -> BrowserTab {
  tab = draft_open_start()
  _ = add_step(tab, "The new whorl is ripe", gentle_rig)
  tab
}

pub fn draft_refill_plan(tab: BrowserTab) {
  draft_start(tab, open_rig, 2)
  tab.type("{add_step(tab, "The saucer is empty", open_rig)}: Pours", "4")
  _ = add_step(tab, "The saucer is empty", gentle_rig)
}

pub fn set_refill_plan() -> BrowserTab {
  tab = open_in_real_time()
  draft_refill_plan(tab)
  tab.click("Set it")
  tab
}

// All of its pours would keep the Iwahiba awake for over 30 days.
pub fn draft_long_plan(tab: BrowserTab) {
  look_at(tab, "Iwahiba")
  draft_start(tab, shut_rig, 6)
  for _ in 0..3 {
    tab.type("{add_step(tab, "The saucer is empty", shut_rig)}: Pours", "6")
  }
}

// What each step says of itself.
pub fn step_notes(tab: BrowserTab) -> List<Text> { tab.texts(css(".step .told")) }

pub fn step_times(tab: BrowserTab) -> List<Text> {
  step_notes(tab).map(line => line.cut_text(", and ").0.replace("Done at ", ""))
}

pub fn previewed(tab: BrowserTab) -> Text { text_of(tab, "#preview strong") }

pub fn is_planning(tab: BrowserTab) -> Bool { tab.count(css(".planner")) == 1 }
