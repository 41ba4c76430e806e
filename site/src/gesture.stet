// What a pointer can take hold of in the picture. Positions are in the scene's units.
import ./rig { Cover }
import ./scene { cover_radius, floor_y, lift_of, middle, tilt }

// A cover that's let go above this height is taken off.
const highest_rest = 170.0

pub type Part = saucer | cover | nothing

// The saucer comes first, so that it can be reached through the glass.
pub fn part_at(x: F64, y: F64, cover: Cover) -> Part {
  if ((x - middle) / 235.0).hypot((y - floor_y + 10.0) / 85.0) < 1.0 { return :saucer }
  rim = floor_y - lift_of(cover) + cover_radius * tilt
  if (x - middle).abs() < cover_radius and y < rim + 10.0 { :cover } else { :nothing }
}

// A cover that's being dragged by the pointer with this id.
pub data Grip { pointer: Int, cover: Cover, from_y: F64, y: F64 }

pub fn Grip.lift(self) -> F64 { (lift_of(@cover) + @from_y - @y).clamp(0.0, lift_of(:off)) }

pub fn Grip.resting_place(self) -> Cover {
  if @lift() > highest_rest { return :off }
  Cover.all.min_by(cover => (lift_of(cover) - @lift()).abs()) else panic("there are no covers")
}
