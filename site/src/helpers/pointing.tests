// Looking at the picture, and pressing the page at a place, whatever is there.
import test_tabs { BrowserTab, TestColor, css, wait }

pub type Hand = mouse | finger

// A point of the window, in pixels.
pub type Spot = (F64, F64)

// The color at a point of the scene, which is 900 wide.
pub fn color_at(tab: BrowserTab, x: F64, y: F64) -> TestColor {
  scale = tab.bounding_box(css("#sill")).width / 900.0
  tab.color_at(css("#sill"), x * scale, y * scale)
}

pub fn point(tab: BrowserTab, x: F64, y: F64) {
  scale = tab.bounding_box(css("#sill")).width / 900.0
  tab.point_at(css("#sill"), x * scale, y * scale)
}

pub fn start_drag(tab: BrowserTab, from_y: F64, to_y: F64) {
  point(tab, 450.0, from_y)
  tab.pointer_down()
  point(tab, 450.0, to_y)
}

pub fn middle_of(tab: BrowserTab, target: Str) -> Spot {
  box = tab.bounding_box(target)
  (box.x + box.width / 2.0, box.y + box.height / 2.0)
}

// Taps whatever is at that spot, as a person does.
pub fn tap_at(tab: BrowserTab, spot: Spot, hand: Hand) {
  top = css(if tab.count(css("dialog[open]")) == 0 { "html" } else { "dialog:focus-within" })
  box = tab.bounding_box(top)
  (x, y) = (spot.0 - box.x, spot.1 - box.y)
  match hand {
    :mouse => {
      tab.point_at(top, x, y)
      tab.pointer_down()
      tab.pointer_up()
    }
    :finger => {
      tab.finger_down(top, x, y)
      tab.finger_up()
    }
  }
}

pub fn double_tap_at(tab: BrowserTab, spot: Spot, hand: Hand) {
  tap_at(tab, spot, hand)
  wait(100ms)
  tap_at(tab, spot, hand)
}
