// Where things stand in the picture, and the quantities in it that glide from tick to tick.
import ./plant { full }
import ./pot { Pot }
import ./weather { Ticks }

pub const width = 900.0
pub const height = 760.0
pub const middle = width / 2.0
pub const crown_y = 455.0

// `time` is in ticks, and the rest run from 0 to 1.
pub data Pose { time: F64, moisture: F64 }
pub Pose is vector

pub fn pose_of(pot: Pot, now: Ticks) -> Pose {
  Pose { time: F64(now), moisture: F64(pot.plant.moisture()) / F64(full) }
}

fn Pose.is_near(self, other: Pose) -> Bool {
  gap = self - other
  [gap.time / 10.0, gap.moisture].all(part => part.abs() < 0.001)
}

// What's shown chases a lead, which chases the truth. Two stages turn steps into steady motion.
pub type Glide { pub readonly shown: Pose, lead: Pose }

pub fn Glide.new(pose: Pose) -> Glide { Glide { shown: pose, lead: pose } }

pub fn Glide.follow(edit self, target: Pose, seconds: F64) {
  // Racing through a long absence would make the sky flash, so that's skipped.
  if (target.time - @shown.time).abs() > 48.0 {
    (@shown.time, @lead.time) = (target.time, target.time)
  }

  pull = 1.0 - (-7.0 * seconds).exp()
  @lead = @lead + (target - @lead) * pull
  @shown = @shown + (@lead - @shown) * pull
  if @shown.is_near(target) and @lead.is_near(target) { (@shown, @lead) = (target, target) }
}
