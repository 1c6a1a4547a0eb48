// The force plate under a belt. Its readings are all that the treadmill knows of the walker.
import random
import ./ticks
import ./walker { Foot }

// The most that an ordinary reading is off by, in newtons.
pub type Noise = Int where 0 <= it <= 30

// The sensor's ranges, at whose ends it saturates. Places are in mm forward of the deck's middle.
pub const top_force = 4000
pub const far_end = 2000
pub type Newtons = Int where -top_force <= it <= top_force
pub type Place = Int where -far_end <= it <= far_end

// `place` is the center of pressure, which means little unless the force is large.
pub data Reading { force: Newtons, place: Place }

// A glitch is one reading that's off by up to ten times the noise. They come about once a second.
const glitch_scale = 10.0
const glitch_chance = 1.0 / F64(ticks.per_second)
const ticks_between_glitches = ticks.per_second / 4

// Noise acts as a stray force up to this many mm from the foot.
const noise_lever = 40.0

pub type Plate { noise: Noise, rng: random.Rng, ticks_without_glitches: Size = 0 }

pub fn Plate.new(noise: Noise, take rng: random.Rng) -> Plate { Plate { noise, rng } }

fn Plate.error(edit self) -> F64 { (@rng.float() - @rng.float()) * F64(@noise) }

pub fn Plate.read(edit self, foot: Foot) -> Reading {
  var error = @error()
  if @ticks_without_glitches > 0 {
    @ticks_without_glitches -= 1
  } else if @rng.chance(glitch_chance) {
    error *= glitch_scale
    @ticks_without_glitches = ticks_between_glitches
  }

  center = if foot.is_planted { foot.position * 1000.0 } else { 0.0 }
  place = center + @error() * noise_lever / max(foot.force, 1.0)
  Reading {
    force: (foot.force + error).round().to_int_clamped(-top_force, top_force),
    place: place.round().to_int_clamped(-far_end, far_end),
  }
}
