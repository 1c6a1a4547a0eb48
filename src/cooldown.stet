// How long each belt must wait to jump again, so that the walker has time to recover from a jolt.
import ./limits { Speed }
import ./motors { gentle }
import ./sides { Pair, Side, both }

// How long a belt cools down after a jump, in ms.
pub type Cooldown = Int where 0 <= it <= 10_000

pub type Cooldowns {
  pub readonly length: Cooldown,
  pub readonly jumped_at: Pair<Size?> = both(none),  // the time of each belt's latest jump
}

pub fn Cooldowns.new(length: Cooldown) -> Cooldowns { Cooldowns { length } }

// Which belts are cooling down at this time.
pub fn Cooldowns.cooling_at(self, time: Size) -> Pair<Bool> {
  Pair { left: @is_cooling(:left, time), right: @is_cooling(:right, time) }
}

fn Cooldowns.is_cooling(self, side: Side, time: Size) -> Bool {
  @jumped_at.at(side) is some(jump) and time - jump < @length
}

// Starts the cooldown of each belt that jumped in the tick at this time.
pub fn Cooldowns.observe(edit self, before: Pair<Speed>, after: Pair<Speed>, time: Size) {
  if (after.left - before.left).abs() > gentle { @jumped_at.left = time }
  if (after.right - before.right).abs() > gentle { @jumped_at.right = time }
}
