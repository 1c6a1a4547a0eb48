// What a game has asked for, and so what to demand of the motors at each tick.
import ./limits { Limits, Slope, Speed }
import ./motors { Demand }
import ./protocol { Refusal, SlopeOrder, SpeedOrder }
import ./sides { Pair }

pub type Plan { speeds: Pair<Speed> = Pair { left: 0, right: 0 }, slope: Slope = 0 }

pub fn Plan.new() -> Plan { Plan {} }

// The motors would keep to the limits anyway. Checking here lets the game know.
fn checked_speeds(limits: Limits, left: Int, right: Int) -> Pair<Speed> fails Refusal {
  if not (0 <= left <= limits.max_speed and 0 <= right <= limits.max_speed) {
    fail :over_speed_limit
  }

  if (left - right).abs() > limits.max_split { fail :over_split_limit }
  Pair { left, right }
}

pub fn Plan.set_speeds(edit self, order: SpeedOrder, limits: Limits) {
  claim succeeds
    == (0 <= order.left <= limits.max_speed
      and 0 <= order.right <= limits.max_speed
      and (order.left - order.right).abs() <= limits.max_split)
  claim if fails { self == old self }

  @speeds = checked_speeds(limits, order.left, order.right)
}

pub fn Plan.set_slope(edit self, order: SlopeOrder, limits: Limits) {
  claim succeeds == (-limits.max_downhill <= order.slope <= limits.max_uphill)
  claim if fails { self == old self }

  if not (-limits.max_downhill <= order.slope <= limits.max_uphill) {
    fail Refusal.over_slope_limit
  }

  @slope = order.slope
}

pub fn Plan.demand(self) -> Demand { Demand { speeds: @speeds, slope: @slope } }
