// What the machine can do, and the part of that which the therapist allows.
import json { Json }

pub const top_speed = 2000
pub const top_jolt = 1000
pub const top_slope = 1500

// A belt's speed, in mm/s. The belts only run one way.
pub type Speed = Int where 0 <= it <= top_speed

// The size of a sudden change of speed, in mm/s.
pub type Jolt = Int where 0 <= it <= top_jolt

// How far the deck tilts, up or down, in hundredths of a degree.
pub type Tilt = Int where 0 <= it <= top_slope

pub data Limits is Json {
  max_speed: Speed = 1500,
  max_split: Speed = 700,  // the difference between the two belts
  max_jolt: Jolt = 500,
  max_uphill: Tilt = 600,
  max_downhill: Tilt = 300,
}

pub spec fn Limits.allow_speeds(self, one: Int, other: Int) -> Bool {
  0 <= one <= @max_speed and 0 <= other <= @max_speed and (one - other).abs() <= @max_split
}

pub spec fn Limits.is_within(self, widest: Limits) -> Bool {
  @max_speed <= widest.max_speed
    and @max_split <= widest.max_split
    and @max_jolt <= widest.max_jolt
    and @max_uphill <= widest.max_uphill
    and @max_downhill <= widest.max_downhill
}

// Whether any limit on the belts is lower than it was, even if another is higher.
pub fn Limits.is_tighter_on_belts(self, earlier: Limits) -> Bool {
  @max_speed < earlier.max_speed or @max_split < earlier.max_split or @max_jolt < earlier.max_jolt
}

// The deck's slope, in hundredths of a degree. Uphill is positive.
pub type Slope = Int where -top_slope <= it <= top_slope
