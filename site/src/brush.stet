// Shapes and gradients that all the painters use.
import browser
import math { tau }
import ./blend { Rgb }

pub type Pen = CanvasRenderingContext2D

// Gives the pen's canvas a pixel for each of the screen's, and scales the pen to a picture of this
// size. Returns true if the canvas had to be resized, which wipes it.
pub fn fit(pen: Pen, width: F64, height: F64) -> Bool {
  canvas = pen.canvas
  pixels = (F64(canvas.client_width) * window.device_pixel_ratio).round().to_int_clamped(1, 1800)
  scale = F64(pixels) / width
  is_resized = canvas.width != pixels
  if is_resized {
    canvas.width = pixels
    canvas.height = (height * scale).to_int_clamped()
  }

  pen.set_transform(scale, 0, 0, scale, 0, 0)
  is_resized
}

// Starts a path that is one ellipse.
pub fn oval(pen: Pen, x: F64, y: F64, radius_x: F64, radius_y: F64) {
  pen.begin_path()
  pen.ellipse(x, y, radius_x, radius_y, 0, 0, tau)
}

pub fn fill_oval(pen: Pen, x: F64, y: F64, radius_x: F64, radius_y: F64) {
  oval(pen, x, y, radius_x, radius_y)
  pen.fill()
}

pub fn stroke(pen: Pen, color: Str, width: F64) {
  pen.stroke_style = color
  pen.line_width = width
  pen.stroke()
}

// These two space their colors evenly.
pub fn downward(pen: Pen, top: F64, bottom: F64, colors: [Text]) -> CanvasGradient {
  with_stops(pen.create_linear_gradient(0, top, 0, bottom), colors)
}

pub fn rightward(pen: Pen, left: F64, right: F64, colors: [Text]) -> CanvasGradient {
  with_stops(pen.create_linear_gradient(left, 0, right, 0), colors)
}

fn with_stops(gradient: CanvasGradient, colors: [Text]) -> CanvasGradient {
  for index, color in colors {
    gradient.add_color_stop(F64(index) / F64(colors.size - 1), color)
  }

  gradient
}

// A patch of light or shadow that fades to nothing at its edge.
pub fn glow(pen: Pen, x: F64, y: F64, radius_x: F64, radius_y: F64, color: Rgb, opacity: F64) {
  colors = [color.css(opacity), color.css(opacity * 0.6), color.css(0.0)]
  pen.save()
  pen.transform(radius_x, 0, 0, radius_y, x, y)
  pen.fill_style = with_stops(pen.create_radial_gradient(0, 0, 0, 0, 0, 1), colors)
  pen.fill_rect(-1, -1, 2, 2)
  pen.restore()
}
