// Paints the saucer, the cup that the plant sits in, the wicks and the glass cover.
import browser
import math { pi }
import ./blend { mix, ramp, rgb, scatter }
import ./brush { Pen, downward, fill_oval, glow, oval, rightward, stroke }
import ./rig { Rig, Saucer }
import ./scene { Pose, cover_height, cover_radius, crown_y, floor_y, middle, tilt }

const cup_radius = 66.0

data Dish { radius: F64, foot: F64, depth: F64, outside: Int, inside: Int }

table dish_of(saucer: Saucer) -> Dish {
  :tin  => Dish { radius: 240.0, foot: 230.0, depth: 34.0, outside: 0xaab2b5, inside: 0x8d9699 }
  :bowl => Dish { radius: 205.0, foot: 120.0, depth: 66.0, outside: 0x35628a, inside: 0xefe9da }
  :clay => Dish { radius: 190.0, foot: 165.0, depth: 32.0, outside: 0xc8703f, inside: 0xa65830 }
}

fn Dish.rim_y(self) -> F64 { floor_y + 14.0 - @depth }

// The light falls on round things from the left.
fn rounded(pen: Pen, radius: F64, color: Int) -> CanvasGradient {
  colors = [0.72, 1.08, 1.0, 0.85, 0.58].map(tone => (rgb(color) * tone).css())
  rightward(pen, middle - radius, middle + radius, colors)
}

pub fn paint_base(pen: Pen, rig: Rig, pose: Pose) {
  dish = dish_of(rig.saucer)
  glow(
    pen,
    middle + 10.0,
    floor_y + 24.0,
    dish.radius * 1.3,
    dish.radius * 0.33,
    rgb(0x241205),
    0.7,
  )

  // The cover's shadow shows how far it is from the sill.
  oval(pen, middle, floor_y + 4.0, cover_radius, cover_radius * tilt)
  stroke(pen, rgb(0x3a2009).css(0.15 * (1.0 - ramp(pose.lift, 0.0, 170.0))), 8.0 + pose.lift / 20.0)
  paint_dish(pen, dish)
  paint_water(pen, dish, pose)
  paint_cup(pen, dish.rim_y() + 6.0)
  for offset in [-1.0, 1.0, 0.15][..rig.wicks] { paint_wick(pen, offset, dish.rim_y(), pose) }
}

fn paint_dish(pen: Pen, dish: Dish) {
  (rim, base) = (dish.rim_y(), dish.rim_y() + dish.depth)
  pen.begin_path()
  pen.move_to(middle + dish.radius, rim)
  pen.quadratic_curve_to(
    middle + dish.radius - 6.0,
    base - 14.0,
    middle + dish.foot * 0.96,
    base + dish.foot * tilt * 0.28,
  )
  pen.ellipse(middle, base, dish.foot, dish.foot * tilt, 0, 0.28, pi - 0.28)
  pen.quadratic_curve_to(middle - dish.radius + 6.0, base - 14.0, middle - dish.radius, rim)
  pen.fill_style = rounded(pen, dish.radius, dish.outside)
  pen.fill()

  inside = rgb(dish.inside)
  pen.fill_style = downward(pen, rim - 50.0, rim + 50.0, [(inside * 0.72).css(), inside.css()])
  fill_oval(pen, middle, rim, dish.radius, dish.radius * tilt)
  stroke(pen, (rgb(dish.outside) * 1.2).css(), 6.0)
}

// The pool sinks and shrinks as the saucer empties.
fn paint_water(pen: Pen, dish: Dish, pose: Pose) {
  radius = dish.radius * mix(0.55, 0.97, pose.water.sqrt())
  y = dish.rim_y() + mix(19.0, 3.0, pose.water)
  pen.save()
  oval(pen, middle, dish.rim_y(), dish.radius - 3.0, dish.radius * tilt - 3.0)
  pen.clip()
  pen.global_alpha = ramp(pose.water, 0.0, 0.04)
  pen.fill_style = downward(pen, y - 45.0, y + 45.0, ["#b4dfe8", "#4f9dbd"])
  fill_oval(pen, middle, y, radius, radius * tilt)
  stroke(pen, "rgb(255 255 255 / 0.5)", 1.5)
  for ring in 0..3 {
    age = (pose.time / 14.0 + F64(ring) / 3.0).floor_mod(1.0)
    reach = mix(50.0, radius, age)
    oval(pen, middle, y, reach, reach * tilt)
    stroke(pen, rgb(0xffffff).css(0.45 * (1.0 - age)), 1.3)
  }

  pen.restore()
}

fn paint_cup(pen: Pen, foot_y: F64) {
  (top, foot) = (crown_y + 4.0, 44.0)
  glow(pen, middle + 6.0, foot_y + 4.0, 75.0, 20.0, rgb(0x1b2226), 0.5)
  pen.begin_path()
  pen.move_to(middle + cup_radius, top)
  pen.bezier_curve_to(middle + 72.0, top + 80.0, middle + 8.0, foot_y - 50.0, middle + foot, foot_y)
  pen.ellipse(middle, foot_y, foot, foot * tilt, 0, 0, pi)
  pen.bezier_curve_to(
    middle - 8.0,
    foot_y - 50.0,
    middle - 72.0,
    top + 80.0,
    middle - cup_radius,
    top,
  )
  pen.fill_style = rounded(pen, cup_radius, 0xe6dcc6)
  pen.fill()
  pen.fill_style = "#3b2c20"
  fill_oval(pen, middle, top, cup_radius, cup_radius * 0.3)
  stroke(pen, "#f3ebd9", 4.0)
  for pebble in 0..40 {
    (angle, reach) = (F64(pebble) * 2.4, 56.0 * (F64(pebble) / 40.0).sqrt())
    pen.fill_style = (rgb(0x8d7f6c) * mix(0.6, 1.3, scatter(pebble, 13))).css()
    fill_oval(pen, middle + reach * angle.cos(), top + reach * angle.sin() * 0.26, 7.0, 4.0)
  }
}

// A wet wick is dark, and beads of water climb it.
fn paint_wick(pen: Pen, offset: F64, rim_y: F64, pose: Pose) {
  wetness = ramp(pose.water, 0.0, 0.03)
  top = crown_y + 24.0 - 8.0 * offset.abs()
  pen.line_cap = :round
  pen.begin_path()
  pen.move_to(middle + 112.0 * offset, rim_y + 34.0 - 14.0 * offset.abs())
  pen.bezier_curve_to(
    middle + 45.0 * offset,
    rim_y + 20.0,
    middle + 100.0 * offset,
    top,
    middle + 48.0 * offset,
    top,
  )
  stroke(pen, "rgb(50 35 20 / 0.55)", 9.5)
  stroke(pen, rgb(0xf1e3c2).toward(rgb(0x6b98a6), wetness).css(), 7.0)
  pen.set_line_dash([0.5, 11.0])
  pen.line_dash_offset = if wetness > 0.0 { -(pose.time * 5.0).floor_mod(11.5) } else { 0.0 }
  stroke(pen, rgb(0xc9b488).toward(rgb(0xdcf6ff), wetness).css(), 4.0)
  pen.set_line_dash(List<F64>())
}

// The cover hangs from a cord, and mists up when it's low over a wet plant.
pub fn paint_cover(pen: Pen, pose: Pose) {
  pen.save()
  pen.translate(middle, floor_y - pose.lift)
  trace_bell(pen)
  sheen = [0.34, 0.1, 0.04, 0.03, 0.03, 0.08, 0.28].map(opacity => rgb(0xe4f6f2).css(opacity))
  pen.fill_style = rightward(pen, -cover_radius, cover_radius, sheen)
  pen.fill()
  stroke(pen, "rgb(70 110 110 / 0.35)", 5.0)
  stroke(pen, "rgb(245 255 252 / 0.8)", 2.0)
  paint_mist(pen, pose.moisture * (1.0 - ramp(pose.lift, 0.0, 75.0)))

  pen.line_cap = :round
  pen.begin_path()
  pen.ellipse(0, 0, cover_radius, cover_radius * tilt, 0, -0.45, pi + 0.45)
  stroke(pen, "rgb(215 242 235 / 0.6)", 7.0)
  pen.begin_path()
  pen.arc(0, cover_radius - cover_height, cover_radius - 26.0, 1.06 * pi, 1.3 * pi)
  stroke(pen, "rgb(255 255 255 / 0.5)", 11.0)
  paint_handle(pen)
  pen.restore()
}

fn trace_bell(pen: Pen) {
  pen.begin_path()
  pen.arc(0, cover_radius - cover_height, cover_radius, pi, 0)
  pen.ellipse(0, 0, cover_radius, cover_radius * tilt, 0, 0, pi)
  pen.close_path()
}

fn paint_mist(pen: Pen, thickness: F64) {
  if thickness == 0.0 { return }
  pen.save()
  pen.clip()
  pen.global_alpha = thickness
  glow(pen, 0.0, -cover_height, 520.0, 330.0, rgb(0xf2fbfa), 0.55)
  pen.fill_style = "rgb(255 255 255 / 0.5)"
  for bead in 0..130 {
    x = cover_radius * mix(-1.0, 1.0, scatter(bead, 14))
    y = -cover_height * mix(1.0, 0.35, scatter(bead, 15).powi(2))
    size = mix(0.8, 3.0, scatter(bead, 16))
    fill_oval(pen, x, y, size, size * 1.3)
  }

  pen.restore()
}

fn paint_handle(pen: Pen) {
  pen.begin_path()
  pen.move_to(0, -cover_height - 30.0)
  pen.line_to(0, -floor_y)
  stroke(pen, "#8a6a3e", 3.5)
  pen.fill_style = rightward(pen, -26.0, 26.0, ["#a07a2e", "#f2d58a", "#c1963f", "#76561e"])
  fill_oval(pen, 0.0, -cover_height, 30.0, 7.0)
  fill_oval(pen, 0.0, -cover_height - 19.0, 16.0, 17.0)
}
