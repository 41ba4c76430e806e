// Plants with a known past, and steps on the page, for the tests of other files.
import test_tabs { BrowserTab, TestColor, css, open_tab, wait }
import ./plant { Conditions, Level, Plant, full }

// The page saved this before steps could pour, just after a plan with one step had been set.
pub const before_pours: [u8] = embed "golden/before_pours.json"

// A whole cycle that fills the bud, and then loses this much moisture in each tick.
pub fn run_cycle(edit plant: Plant, loss: Level) {
  plant.wake()
  while plant.bud() < full { plant.live(Conditions { supply: full, loss: 0, light: 100 }) }
  while not plant.is_dormant() { plant.live(Conditions { supply: 0, loss, light: 0 }) }
}

// Its first cycle adds a whorl and two scars, its second thirteen scars, and its third a whorl.
pub fn veteran() -> Plant {
  var plant = Plant(:jericho)
  for loss in [75, 147, 50] { run_cycle(edit plant, loss) }
  plant
}

// The canvas is repainted on every frame, so a low frame rate keeps long waits quick.
pub fn open_sill() -> BrowserTab {
  tab = open_tab("/")
  tab.set_frame_rate(1)
  tab
}

pub fn open_in_real_time() -> BrowserTab {
  tab = open_sill()
  tab.click("Real time")
  tab
}

pub fn look_at(tab: BrowserTab, name: Str) { tab.click(css("[role=tab] span", text: name)) }

pub fn hide_for(tab: BrowserTab, time: Duration) {
  tab.hide()
  wait(time)
  tab.show()
}

// A test's clock can't jump, so this moves a save's back.
pub fn set_back(save: Text?, time: Duration) -> Text {
  text = save else panic("nothing is saved")
  (front, rest) = text.cut_last(':')
  settled_ms = rest?.strip_suffix("}")?.to_int() else panic("a save ends with its time")
  "{front}:{settled_ms - time.ms()}\}"
}

pub fn offer_copy(tab: BrowserTab, text: Str) {
  tab.add_file("copy.json", "application/json", text.bytes)
  tab.type(css("#restore"), "copy.json")
}

// The color at a point of the scene, which is 900 wide.
pub fn color_at(tab: BrowserTab, x: F64, y: F64) -> TestColor {
  scale = tab.bounding_box(css("#sill")).width / 900.0
  tab.color_at(css("#sill"), x * scale, y * scale)
}

pub fn point(tab: BrowserTab, x: F64, y: F64) {
  scale = tab.bounding_box(css("#sill")).width / 900.0
  tab.point_at(css("#sill"), x * scale, y * scale)
}

pub fn start_drag(tab: BrowserTab, from_y: F64, to_y: F64) {
  point(tab, 450.0, from_y)
  tab.pointer_down()
  point(tab, 450.0, to_y)
}

pub type Hand = mouse | finger

// A point of the window, in pixels.
pub type Spot = (F64, F64)

pub fn middle_of(tab: BrowserTab, target: Str) -> Spot {
  box = tab.bounding_box(target)
  (box.x + box.width / 2.0, box.y + box.height / 2.0)
}

// Taps whatever is at that spot, as a person does.
pub fn tap_at(tab: BrowserTab, spot: Spot, hand: Hand) {
  top = css(if tab.count(css("dialog[open]")) == 0 { "html" } else { "dialog:focus-within" })
  box = tab.bounding_box(top)
  (x, y) = (spot.0 - box.x, spot.1 - box.y)
  match hand {
    :mouse => {
      tab.point_at(top, x, y)
      tab.pointer_down()
      tab.pointer_up()
    }
    :finger => {
      tab.finger_down(top, x, y)
      tab.finger_up()
    }
  }
}

pub fn double_tap_at(tab: BrowserTab, spot: Spot, hand: Hand) {
  tap_at(tab, spot, hand)
  wait(100ms)
  tap_at(tab, spot, hand)
}

pub fn text_of(tab: BrowserTab, selector: Str) -> Text { tab.texts(css(selector)).join(" | ") }

pub fn fill_pan(tab: BrowserTab, cover: Str) {
  for choice in ["Tin pan", cover] { tab.click(choice) }
  for _ in 0..6 { tab.click("Pour 50 ml") }
}
