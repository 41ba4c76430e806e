// Paints the view, the window and the sill.
import browser
import math { pi }
import ./blend { mix, rgb, scatter }
import ./brush { Pen, downward, fill_oval, glow, stroke }
import ./scene { height, middle, width }
import ./sky { Sky }

const sill_y = 560.0
const sill_front_y = 738.0
const window_radius = 360.0
const arch_y = 270.0

pub fn paint(pen: Pen, now: Sky) {
  horizon = now.tint(rgb(0xf4ecd6)).toward(rgb(0xf59e68), now.twilight())
  pen.fill_style = downward(pen, 0.0, 470.0, [now.tint(rgb(0x8dbfdc)).css(), horizon.css()])
  pen.fill_rect(0, 0, width, sill_y)
  paint_stars(pen, now)
  paint_sun_and_moon(pen, now)
  paint_clouds(pen, now)
  paint_hills(pen, now)
  if now.rain > 0.0 { paint_rain(pen, now) }
  if now.wind > 0.0 { paint_wind(pen, now) }
  paint_wall(pen)
  paint_sill(pen, now)
}

// Goes over everything else. At night the room is dim, but for a lamp's light on the plant.
pub fn paint_lamplight(pen: Pen, now: Sky) {
  dark = 1.0 - now.daylight
  shade = pen.create_radial_gradient(middle, 480, 130, middle, 440, 600)
  shade.add_color_stop(0, rgb(0x1c1838).css(0.08 * dark))
  shade.add_color_stop(1, rgb(0x0d0c1e).css(mix(0.12, 0.72, dark)))
  pen.fill_style = shade
  pen.fill_rect(0, 0, width, height)
}

fn paint_stars(pen: Pen, now: Sky) {
  pen.fill_style = rgb(0xfff6dc).css((1.0 - now.daylight).powi(3) * (1.0 - now.cloud))
  for star in 0..70 {
    size = mix(0.6, 1.7, scatter(star, 1))
    fill_oval(pen, width * scatter(star, 2), 400.0 * scatter(star, 3), size, size)
  }
}

fn paint_sun_and_moon(pen: Pen, now: Sky) {
  clearness = 1.0 - 0.9 * now.cloud
  paint_orb(pen, (now.hours - 5.0).floor_mod(24.0) / 16.0, 32.0, 0xfff3c4, clearness)
  paint_orb(pen, (now.hours - 20.0).floor_mod(24.0) / 10.0, 18.0, 0xe6ecff, clearness)
}

// `crossed` is how far it has come from rising to setting.
fn paint_orb(pen: Pen, crossed: F64, radius: F64, color: Int, opacity: F64) {
  if crossed > 1.0 { return }
  (x, y) = (mix(120.0, 780.0, crossed), 470.0 - 370.0 * (crossed * pi).sin())
  glow(pen, x, y, radius * 4.0, radius * 4.0, rgb(color), 0.45 * opacity)
  pen.fill_style = rgb(color).toward(rgb(0xffffff), 0.5).css(opacity)
  fill_oval(pen, x, y, radius, radius)
}

fn paint_clouds(pen: Pen, now: Sky) {
  for cloud in 0..10 {
    opacity = (now.cloud * 9.0 + 1.5 - F64(cloud)).clamp(0.0, 1.0)
    size = mix(0.7, 1.4, scatter(cloud, 4))
    x = (F64(cloud) * 437.0 + now.hours * 16.0 * size).floor_mod(width + 200.0) - 100.0
    y = mix(110.0, 330.0, scatter(cloud, 5))
    pen.fill_style = now.tint(rgb(0xffffff)).css(0.65 * opacity)
    pen.begin_path()
    for (offset, radius) in [(-52.0, 22.0), (-18.0, 38.0), (24.0, 29.0), (56.0, 16.0)] {
      pen.ellipse(x + offset * size, y, radius * size * 1.15, radius * size, 0, pi, 0)
    }

    pen.fill()
  }
}

fn paint_hills(pen: Pen, now: Sky) {
  for ridge, color in [0xc9c0c4, 0xd3bca6, 0xdcc7a0] {
    phase = F64(ridge) * 2.3
    pen.fill_style = now.tint(rgb(color)).toward(rgb(0x0a0d1c), 0.55 * (1.0 - now.daylight)).css()
    pen.begin_path()
    pen.move_to(0, sill_y)
    for step in 0..=90 {
      x = F64(step) * 10.0

      // Cutting the tops off the waves turns them into mesas.
      wave = (1.7 * (x / 105.0 + phase).sin()).clamp(-1.0, 0.9) + 0.1 * (x / 23.0 + phase).sin()
      pen.line_to(x, 425.0 + 42.0 * F64(ridge) - wave * 34.0 / F64(ridge + 1))
    }

    pen.line_to(width, sill_y)
    pen.fill()
  }
}

fn paint_rain(pen: Pen, now: Sky) {
  pen.begin_path()
  for drop in 0..110 {
    y = (sill_y * scatter(drop, 6) + now.hours * 420.0).floor_mod(sill_y)
    x = (width + 60.0) * scatter(drop, 7) - y / 8.0
    pen.move_to(x, y)
    pen.line_to(x - 2.5, y + 20.0)
  }

  stroke(pen, rgb(0xe8f1f7).css(0.45 * now.rain), 1.2)
}

fn paint_wind(pen: Pen, now: Sky) {
  pen.begin_path()
  for gust in 0..16 {
    x = (width * scatter(gust, 8) + now.hours * 330.0).floor_mod(width) - 60.0
    y = mix(110.0, 530.0, scatter(gust, 9))
    pen.move_to(x, y)
    pen.bezier_curve_to(x + 40.0, y - 12.0, x + 75.0, y + 10.0, x + 120.0, y - 5.0)
  }

  stroke(pen, rgb(0xfff6e0).css(0.55 * now.wind), 1.6)
}

fn trace_window(pen: Pen, margin: F64) {
  radius = window_radius + margin
  pen.move_to(middle - radius, sill_y + 10.0)
  pen.ellipse(middle, arch_y, radius, 232.0 + margin, 0, pi, 0)
  pen.line_to(middle + radius, sill_y + 10.0)
}

fn paint_wall(pen: Pen) {
  pen.begin_path()
  pen.rect(0, 0, width, height)
  trace_window(pen, 0.0)
  pen.fill_style = downward(pen, 0.0, sill_y, ["#4d6660", "#61796d"])
  pen.fill(:evenodd)
  for (margin, color, thickness) in [
    (12.0, 0x3e544f, 24.0), (7.0, 0xeee4cd, 20.0), (-4.0, 0xc5b89c, 5.0),
  ] {
    pen.begin_path()
    trace_window(pen, margin)
    stroke(pen, rgb(color).css(), thickness)
  }
}

fn paint_sill(pen: Pen, now: Sky) {
  pen.fill_style = downward(pen, sill_y, sill_front_y, ["#8d623d", "#b5854f", "#bd8f5a"])
  pen.fill_rect(0, sill_y, width, sill_front_y - sill_y)
  for line in 0..26 {
    y = mix(sill_y + 8.0, sill_front_y - 6.0, scatter(line, 10))
    wander = 22.0 * (scatter(line, 11) - 0.5)
    pen.begin_path()
    pen.move_to(0, y)
    pen.bezier_curve_to(300, y + wander, 600, y - wander, width, y)
    stroke(pen, "rgb(80 45 15 / 0.11)", mix(0.6, 2.0, scatter(line, 12)))
  }

  // The patch of sunlight moves against the sun.
  patch_x = middle - 32.0 * (now.hours.floor_mod(24.0) - 13.0)
  glow(pen, patch_x, 650.0, 430.0, 90.0, rgb(0xffe9b0), 0.5 * now.daylight * (1.0 - now.cloud))
  pen.fill_style = downward(pen, sill_front_y, height, ["#7c5431", "#553720"])
  pen.fill_rect(0, sill_front_y, width, height - sill_front_y)
}
