// Opening the page, using it, reading it and leaving it.
import test_tabs { BrowserTab, css, open_blank_tab, open_tab, wait }

// The canvas is repainted on every frame, so a low frame rate keeps long waits quick.
pub fn open_sill() -> BrowserTab {
  tab = open_tab("/")
  tab.set_frame_rate(1)
  tab
}

pub fn open_in_real_time() -> BrowserTab {
  tab = open_sill()
  tab.click("Real time")
  tab
}

pub fn open_with_older_save(text: Str) -> BrowserTab {
  blank = open_blank_tab()
  blank.store(:local, "sill", text)
  blank.close()
  open_sill()
}

// What to click to look at a plant.
pub fn plant_tab(name: Str) -> Text { css("[role=tab] span", text: name) }

pub fn look_at(tab: BrowserTab, name: Str) { tab.click(plant_tab(name)) }

pub fn hide_for(tab: BrowserTab, time: Duration) {
  tab.hide()
  wait(time)
  tab.show()
}

// Stays away for long enough to be welcomed, and closes the welcome.
pub fn come_back_after(tab: BrowserTab, time: Duration) {
  hide_for(tab, time)
  tab.click("Back to the sill")
}

// A test's clock can't jump, so this moves a save's back.
pub fn set_back(save: Text?, time: Duration) -> Text {
  text = save else panic("nothing is saved")
  (front, rest) = text.cut_last(':')
  settled_ms = rest?.strip_suffix("}")?.to_int() else panic("a save ends with its time")
  "{front}:{settled_ms - time.ms()}\}"
}

pub fn offer_copy(tab: BrowserTab, text: Str) {
  tab.add_file("copy.json", "application/json", text.bytes)
  tab.type(css("#restore"), "copy.json")
}

pub fn text_of(tab: BrowserTab, selector: Str) -> Text { tab.texts(css(selector)).join(" | ") }

// The plant in view: its sugar, its water and its rig.
pub fn pot_state(tab: BrowserTab) -> Text {
  text_of(tab, ".sugar .figure, #water, .choices [aria-pressed=true]")
}

pub fn rig_and_steps(tab: BrowserTab) -> Text {
  text_of(tab, "#date, .choices [aria-pressed=true], .waiting strong")
}

pub fn water_and_steps(tab: BrowserTab) -> Text {
  text_of(tab, "#date, #water, #forecast strong, .waiting strong")
}

pub fn fill_pan(tab: BrowserTab, cover: Str) {
  for choice in ["Tin pan", cover] { tab.click(choice) }
  for _ in 0..6 { tab.click("Pour 50 ml") }
}

// Every dialog that the page has. `way_out` closes it with no more done, and `way_on` agrees to it.
pub table Dialog | way_out: Str       | way_on: Str? {
  leaving        | "Stay"             | "Leave"
  restoring      | "Cancel"           | "Restore"
  planning       | "Cancel"           | "Set it"
  welcome        | "Back to the sill" | none
}

// A plant has to be awake, and the worse for a trip. The welcome takes two hours to come.
pub fn open_dialog(tab: BrowserTab, dialog: Dialog) {
  match dialog {
    :leaving => tab.click("Leave for 3 months")
    :restoring => offer_copy(tab, tab.stored(:unsent, "sill") else panic("care is saved"))
    :planning => tab.click("Plan a goodbye")
    :welcome => hide_for(tab, 2h)
  }
}

// Takes some steps, and then ends as a killed browser does, whose local storage forgets them. A
// blank tab sees all of that storage as `:local`, whichever area the page meant.
pub fn crash_after(tab: BrowserTab, steps: fn()) {
  blank = open_blank_tab()
  on_disk = Map.of(blank.stored_keys(:local), key => (key, blank.stored(:local, key) else ""))
  expect on_disk.any((key, _) => key.ends_with("sill"))
  steps()
  tab.close()
  for key in blank.stored_keys(:local) { blank.store(:local, key, on_disk.get(key)) }
  blank.close()
}
