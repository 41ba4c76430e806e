// Looking at the picture, and pressing the page at a place, whatever is there.
import test_tabs { BrowserTab, TestColor, css, wait }

pub type Hand = mouse | finger

// A point of the window, in pixels.
pub type Spot = (F64, F64)

// Where a point of the scene, which is 900 wide, is on its canvas.
fn on_canvas(tab: BrowserTab, x: F64, y: F64) -> (F64, F64) {
  scale = tab.bounding_box(css("#sill")).width / 900.0
  (x * scale, y * scale)
}

pub fn spot_in_scene(tab: BrowserTab, x: F64, y: F64) -> Spot {
  (canvas, (across, down)) = (tab.bounding_box(css("#sill")), on_canvas(tab, x, y))
  (canvas.x + across, canvas.y + down)
}

pub fn color_at(tab: BrowserTab, x: F64, y: F64) -> TestColor {
  (across, down) = on_canvas(tab, x, y)
  tab.color_at(css("#sill"), across, down)
}

// How many of seven points across the plant's middle are green.
pub fn green_points(tab: BrowserTab) -> Int {
  colors = List.filled_by(7, i => color_at(tab, 405.0 + 15.0 * F64(i), 415.0))
  colors.count(color => color.g > color.r + 10 and color.g > color.b + 10)
}

pub fn point(tab: BrowserTab, x: F64, y: F64) {
  (across, down) = on_canvas(tab, x, y)
  tab.point_at(css("#sill"), across, down)
}

pub fn start_drag(tab: BrowserTab, from_y: F64, to_y: F64) {
  point(tab, 450.0, from_y)
  tab.pointer_down()
  point(tab, 450.0, to_y)
}

pub fn middle_of(tab: BrowserTab, target: Str) -> Spot {
  box = tab.bounding_box(target)
  (box.x + box.width / 2.0, box.y + box.height / 2.0)
}

// Taps whatever is at that spot, as a person does.
pub fn tap_at(tab: BrowserTab, spot: Spot, hand: Hand) {
  top = css(if tab.count(css("dialog[open]")) == 0 { "html" } else { "dialog:focus-within" })
  box = tab.bounding_box(top)
  (x, y) = (spot.0 - box.x, spot.1 - box.y)
  match hand {
    :mouse => {
      tab.point_at(top, x, y)
      tab.pointer_down()
      tab.pointer_up()
    }
    :finger => {
      tab.finger_down(top, x, y)
      tab.finger_up()
    }
  }
}

pub fn double_tap_at(tab: BrowserTab, spot: Spot, hand: Hand) {
  tap_at(tab, spot, hand)
  wait(100ms)
  tap_at(tab, spot, hand)
}

// A test's presses take no time, so two in one place would otherwise be a double tap.
pub fn pause_between_taps() { wait(1s) }
