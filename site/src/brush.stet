// Shapes and gradients that all the painters use.
import browser
import math { tau }
import ./blend { Rgb }

pub type Pen = CanvasRenderingContext2D

// Starts a path that is one ellipse.
pub fn oval(pen: Pen, x: F64, y: F64, radius_x: F64, radius_y: F64) {
  pen.begin_path()
  pen.ellipse(x, y, radius_x, radius_y, 0, 0, tau)
}

pub fn fill_oval(pen: Pen, x: F64, y: F64, radius_x: F64, radius_y: F64) {
  oval(pen, x, y, radius_x, radius_y)
  pen.fill()
}

pub fn stroke(pen: Pen, color: Str, width: F64) {
  pen.stroke_style = color
  pen.line_width = width
  pen.stroke()
}

// These two space their colors evenly.
pub fn downward(pen: Pen, top: F64, bottom: F64, colors: [Text]) -> CanvasGradient {
  with_stops(pen.create_linear_gradient(0, top, 0, bottom), colors)
}

pub fn rightward(pen: Pen, left: F64, right: F64, colors: [Text]) -> CanvasGradient {
  with_stops(pen.create_linear_gradient(left, 0, right, 0), colors)
}

fn with_stops(gradient: CanvasGradient, colors: [Text]) -> CanvasGradient {
  for index, color in colors {
    gradient.add_color_stop(F64(index) / F64(colors.size - 1), color)
  }

  gradient
}

// A patch of light or shadow that fades to nothing at its edge.
pub fn glow(pen: Pen, x: F64, y: F64, radius_x: F64, radius_y: F64, color: Rgb, opacity: F64) {
  colors = [color.css(opacity), color.css(opacity * 0.6), color.css(0.0)]
  pen.save()
  pen.transform(radius_x, 0, 0, radius_y, x, y)
  pen.fill_style = with_stops(pen.create_radial_gradient(0, 0, 0, 0, 0, 1), colors)
  pen.fill_rect(-1, -1, 2, 2)
  pen.restore()
}
