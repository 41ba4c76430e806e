// Small helpers for pictures: blending numbers and colors, and scattering things.

pub fn mix(from: F64, to: F64, amount: F64) -> F64 { from + (to - from) * amount }

// Rises smoothly from 0 to 1 as `value` goes from `low` to `high`.
pub fn ramp(value: F64, low: F64, high: F64) -> F64 {
  t = ((value - low) / (high - low)).clamp(0.0, 1.0)
  t * t * (3.0 - 2.0 * t)
}

// A number from 0 to 1 that looks random, and is always the same for the same arguments.
pub fn scatter(index: Int, salt: Int) -> F64 {
  ((F64(index) * 12.9898 + F64(salt) * 78.233).sin() * 43758.5453).floor_mod(1.0)
}

pub data Rgb { r: F64, g: F64, b: F64 }
pub Rgb is vector

pub fn rgb(hex: Int) -> Rgb {
  Rgb { r: F64(hex >> 16), g: F64((hex >> 8) & 255), b: F64(hex & 255) }
}

pub fn Rgb.toward(self, other: Rgb, amount: F64) -> Rgb { self + (other - self) * amount }

pub fn Rgb.css(self, opacity: F64 = 1.0) -> Text {
  "rgb({@r.round()} {@g.round()} {@b.round()} / {opacity.to_fixed(2)})"
}

expect rgb(0x102030).toward(rgb(0x304050), 0.5).css(0.5) == "rgb(32 48 64 / 0.50)"
