// Paints the watering can, whose spout reaches in under the cover.
import browser
import math { pi }
import ./blend { mix, ramp, rgb }
import ./brush { Pen, fill_oval, rightward, stroke }
import ./scene { middle, width }

const spout_x = middle + 150.0
const spout_y = 555.0

// At 0 the can is out of the picture, and at 1 it's pouring.
pub fn paint(pen: Pen, pouring: F64) {
  if pouring == 0.0 { return }
  x = mix(width + 30.0, spout_x, ramp(pouring, 0.0, 0.6))
  flow = ramp(pouring, 0.55, 0.75)
  pen.line_cap = :round
  pen.begin_path()
  pen.move_to(x, spout_y)
  pen.quadratic_curve_to(x - 20.0, spout_y + 12.0, x - 24.0, spout_y + 62.0)
  stroke(pen, rgb(0xd2f0fa).css(0.9 * flow), 5.0)

  pen.save()
  pen.translate(x, spout_y)
  pen.rotate(-0.3 * ramp(pouring, 0.3, 0.8))
  paint_body(pen)
  pen.restore()
}

// The tip of the spout is at the origin.
fn paint_body(pen: Pen) {
  pen.begin_path()
  pen.move_to(0, 0)
  pen.bezier_curve_to(55, -4, 80, 66, 140, 70)
  pen.move_to(224, 8)
  pen.arc(224, 38, 30, -pi / 2.0, pi / 2.0)
  stroke(pen, "#d0a64e", 9.0)
  pen.fill_style = rightward(pen, 132.0, 228.0, ["#a07a2e", "#f2d58a", "#c1963f", "#76561e"])
  pen.fill_rect(132, -4, 96, 88)
  fill_oval(pen, 180.0, 84.0, 48.0, 10.0)
  pen.fill_style = "#4d3813"
  fill_oval(pen, 180.0, -4.0, 47.0, 10.0)
  stroke(pen, "#f2d58a", 2.5)
}
