// Where things stand in the picture, and the quantities in it that glide from tick to tick.
import ./plant { full }
import ./pot { Pot }
import ./rig { Cover }
import ./weather { Ticks }

pub const width = 900.0
pub const height = 760.0
pub const middle = width / 2.0
pub const crown_y = 465.0
pub const floor_y = 648.0
pub const cover_radius = 328.0

// Any taller, and the raised cover's knob would touch the top of the picture.
pub const cover_height = 508.0

// A circle that lies on the sill looks this much as tall as it's wide.
pub const tilt = 0.23

pub table lift_of(cover: Cover) -> F64 {
  :off    => 625.0
  :raised => 85.0
  :ajar   => 32.0
  :shut   => 0.0
}

// `time` is in ticks, `lift` is the cover's height above the sill, and the rest run from 0 to 1.
pub data Pose { time: F64, moisture: F64, water: F64, lift: F64, pouring: F64 = 0.0 }
pub Pose is vector

pub fn pose_of(pot: Pot, now: Ticks) -> Pose {
  Pose {
    time: F64(now),
    moisture: F64(pot.plant.moisture()) / F64(full),
    water: F64(pot.water) / F64(pot.rig.saucer.capacity()),
    lift: lift_of(pot.rig.cover),
  }
}

fn Pose.is_near(self, other: Pose) -> Bool {
  gap = self - other
  [gap.time / 10.0, gap.moisture, gap.water, gap.lift / 100.0, gap.pouring].all(
    part => part.abs() < 0.001
  )
}

// What's shown chases a lead, which chases the truth. Two stages turn steps into steady motion.
pub type Glide { pub readonly shown: Pose, lead: Pose }

pub fn Glide.new(pose: Pose) -> Glide { Glide { shown: pose, lead: pose } }

pub fn Glide.follow(edit self, target: Pose, seconds: F64) {
  // Racing through a long absence would make the sky flash, so that's skipped.
  if (target.time - @shown.time).abs() > 48.0 {
    (@shown.time, @lead.time) = (target.time, target.time)
  }

  pull = 1.0 - (-7.0 * seconds).exp()
  @lead = @lead + (target - @lead) * pull
  @shown = @shown + (@lead - @shown) * pull
  if @shown.is_near(target) and @lead.is_near(target) { (@shown, @lead) = (target, target) }
}
