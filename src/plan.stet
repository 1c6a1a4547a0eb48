// What a game has asked for, and so what to demand of the motors at each tick.
import ./limits { Limits, Slope, Speed }
import ./motors { Demand }
import ./protocol { Refusal, SlopeOrder, SpeedOrder }
import ./sides { Pair, both }
import ./ticks

// This is longer than any stride, so if no liftoff has come by then, the walker is standing.
const longest_wait = 3 * ticks.per_second

type BeltPlan {
  speed: Speed = 0,
  next_speed: Speed? = none,  // to jump to at the next liftoff
  waited: Size = 0,           // in ticks, for that liftoff
}

// Newer requests don't restart the wait, or a stream of them could put it off forever.
fn BeltPlan.request(edit self, speed: Speed, at_liftoff: Bool) {
  if at_liftoff { @next_speed = speed } else { self = BeltPlan { speed } }
}

// Returns true if the belt should jump now.
fn BeltPlan.advance(edit self, has_lifted: Bool) -> Bool {
  speed = @next_speed else return false
  @waited += 1
  if has_lifted or @waited >= longest_wait { self = BeltPlan { speed } }
  has_lifted
}

pub type Plan { belts: Pair<BeltPlan> = both(BeltPlan {}), slope: Slope = 0 }

pub fn Plan.new() -> Plan { Plan {} }

// The motors would keep to the limits anyway. Checking here lets the game know.
fn checked_speeds(limits: Limits, left: Int, right: Int) -> Pair<Speed> fails Refusal {
  if not (0 <= left <= limits.max_speed and 0 <= right <= limits.max_speed) {
    fail :over_speed_limit
  }

  if (left - right).abs() > limits.max_split { fail :over_split_limit }
  Pair { left, right }
}

pub fn Plan.set_speeds(edit self, order: SpeedOrder, limits: Limits) {
  claim succeeds
    == (0 <= order.left <= limits.max_speed
      and 0 <= order.right <= limits.max_speed
      and (order.left - order.right).abs() <= limits.max_split)
  claim if fails { self == old self }

  speeds = checked_speeds(limits, order.left, order.right)
  @belts.left.request(speeds.left, order.at_liftoff)
  @belts.right.request(speeds.right, order.at_liftoff)
}

pub fn Plan.set_slope(edit self, order: SlopeOrder, limits: Limits) {
  claim succeeds == (-limits.max_downhill <= order.slope <= limits.max_uphill)
  claim if fails { self == old self }

  if not (-limits.max_downhill <= order.slope <= limits.max_uphill) {
    fail Refusal.over_slope_limit
  }

  @slope = order.slope
}

// Moves on by one tick.
pub fn Plan.advance(edit self, has_lifted: Pair<Bool>) -> Demand {
  is_sudden = Pair {
    left: @belts.left.advance(has_lifted.left),
    right: @belts.right.advance(has_lifted.right),
  }

  Demand {
    speeds: Pair { left: @belts.left.speed, right: @belts.right.speed },
    is_sudden,
    slope: @slope,
  }
}
