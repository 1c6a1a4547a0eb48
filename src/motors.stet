// The belts and the deck. Nothing outside this module can move them, and it keeps to the
// therapist's limits whatever it's asked for.
import ./limits { Limits, Slope, Speed, top_slope, top_speed }
import ./sides { Pair, Side, both }

// A gentle change of speed in one tick, in mm/s. That's 0.5 m/s².
pub const gentle = 5

pub type Motors {
  pub readonly widest: Limits,  // those at startup
  pub readonly limits: Limits,
  pub readonly speeds: Pair<Speed> = Pair { left: 0, right: 0 },
  pub readonly slope: Slope = 0,
}
  claim @speeds.left <= @widest.max_speed and @speeds.right <= @widest.max_speed
  claim (@speeds.left - @speeds.right).abs() <= @widest.max_split
  claim -@widest.max_downhill <= @slope <= @widest.max_uphill
  claim @limits.is_within(@widest)
  claim every method { @widest == old @widest }
  claim every method except [set_limits] { @limits == old @limits }

pub fn Motors.new(limits: Limits) -> Motors {
  claim result.widest == limits and result.limits == limits and result.is_at_rest()

  Motors { widest: limits, limits }
}

// Nothing moves until the next tick, so this can leave the belts or the deck outside the limits.
pub fn Motors.set_limits(edit self, limits: Limits) {
  proved require limits.is_within(@widest)

  @limits = limits
}

pub fn Motors.is_settling(self) -> Bool {
  claim result == not @limits.allow_speeds(@speeds.left, @speeds.right)

  max(@speeds.left, @speeds.right) > @limits.max_speed
    or (@speeds.left - @speeds.right).abs() > @limits.max_split
}

// How much a belt's speed differs from that of the earlier motors, either way.
pub spec fn Motors.change_from(self, earlier: Motors, side: Side) -> Int {
  (@speeds.at(side) - earlier.speeds.at(side)).abs()
}

// Whether a ramp would get both belts to these speeds in this many ms. It takes 2 for each mm/s.
pub spec fn Motors.can_ramp_to(self, goals: Pair<Int>, time: Int) -> Bool {
  2 * max((@speeds.left - goals.left).abs(), (@speeds.right - goals.right).abs()) <= time
}

// Whether these are inside each limit, or else no further outside it than the earlier ones were.
pub spec fn Motors.is_no_further_out(self, earlier: Motors) -> Bool {
  (was, now) = (earlier.speeds, @speeds)
  now.left <= max(was.left, @limits.max_speed)
    and now.right <= max(was.right, @limits.max_speed)
    and (now.left - now.right).abs() <= max((was.left - was.right).abs(), @limits.max_split)
    and min(earlier.slope, -@limits.max_downhill) <= @slope
    and @slope <= max(earlier.slope, @limits.max_uphill)
}

pub fn Motors.is_at_rest(self) -> Bool {
  claim result == (max(@speeds.left, @speeds.right) == 0)

  @speeds.left == 0 and @speeds.right == 0
}

// What the motors are asked to do in one tick.
pub data Demand {
  speeds: Pair<Speed> = Pair { left: 0, right: 0 },
  is_sudden: Pair<Bool> = both(false),
  slope: Slope = 0,
}

pub spec fn Demand.jumps(self, side: Side, has_lifted: Pair<Bool>) -> Bool {
  @is_sudden.at(side) and has_lifted.at(side)
}

fn toward(from: Int, goal: Int, at_most: Speed) -> Int {
  require -top_slope <= from <= top_speed  // It is a slope or a speed.

  goal.clamp(from - at_most, from + at_most)
}

// Where the demand is over a limit, it's the faster belt that gives way.
pub fn allowed_speed(limits: Limits, speeds: Pair<Speed>, side: Side) -> Speed {
  min(min(speeds.at(side), limits.max_speed), speeds.at(side.other()) + limits.max_split)
}

// Whether the limits would hold this belt below its speed, if these were demanded.
pub fn Motors.gives_way(self, speeds: Pair<Speed>, side: Side) -> Bool {
  allowed_speed(@limits, speeds, side) < speeds.at(side)
}

// Runs for one tick. A belt changes suddenly only if that's demanded and its foot has just lifted,
// and never while the belts are settling.
pub fn Motors.run(edit self, demand: Demand, has_lifted: Pair<Bool>) {
  claim @is_no_further_out(old self)
  claim every side: Side {
    spec change = @change_from(old self, side)
    change <= gentle
      or (change <= @limits.max_jolt and has_lifted.at(side) and demand.is_sudden.at(side))
  }

  // A jump heads for the speed that's demanded, and never passes it.
  claim every side: Side {
    spec from = (old @speeds).at(side)
    spec wanted = demand.speeds.at(side)
    @change_from(old self, side) <= gentle
      or min(from, wanted) <= @speeds.at(side) <= max(from, wanted)
  }

  // A ramp goes at full pace, as far as the limits allow. So does a jump, unless both belts make
  // one.
  claim every side: Side {
    spec from = (old @speeds).at(side)
    spec wanted = demand.speeds.at(side)
    spec allowed =
      min(min(wanted, @limits.max_speed), demand.speeds.at(side.other()) + @limits.max_split)
    spec jolt = max(@limits.max_jolt, gentle)
    spec beside = @speeds.at(side.other())
    if (old self).is_settling() or not demand.jumps(side, has_lifted) {
      @speeds.at(side) == allowed.clamp(from - gentle, from + gentle)
    } else if wanted == allowed and not demand.jumps(side.other(), has_lifted) {
      @speeds.at(side) == wanted
        .clamp(from - jolt, from + jolt)
        .clamp(beside - @limits.max_split, beside + @limits.max_split)
    }
  }

  claim (@slope - old @slope).abs() <= 1
  claim if -@limits.max_downhill <= demand.slope <= @limits.max_uphill {
    @slope == old @slope + (demand.slope - old @slope).sign()
  }

  before = @speeds
  may_jump = not @is_settling()
  goals: Pair<Speed> = Pair {
    left: allowed_speed(@limits, demand.speeds, :left),
    right: allowed_speed(@limits, demand.speeds, :right),
  }

  @speeds = Pair {
    left: toward(before.left, goals.left, gentle),
    right: toward(before.right, goals.right, gentle),
  }

  if may_jump and has_lifted.left and demand.is_sudden.left {
    goal = sudden_goal(demand.speeds.left, allowed: goals.left, ramped: @speeds.left)
    @speeds.left = jump(@limits, before.left, goal, beside: @speeds.right)
  }

  if may_jump and has_lifted.right and demand.is_sudden.right {
    goal = sudden_goal(demand.speeds.right, allowed: goals.right, ramped: @speeds.right)
    @speeds.right = jump(@limits, before.right, goal, beside: @speeds.left)
  }

  @slope = toward(@slope, demand.slope.clamp(-@limits.max_downhill, @limits.max_uphill), 1)
}

// Where these motors would be after one tick.
pub fn Motors.after(take self, demand: Demand, has_lifted: Pair<Bool>) -> Motors {
  @run(demand, has_lifted)
  self
}

// A belt gives way only at the pace of its ramp, since nobody asked for a jump below `demanded`.
fn sudden_goal(demanded: Speed, allowed: Speed, ramped: Speed) -> Speed {
  max(allowed, min(demanded, ramped))
}

// Gets as near to the goal as the limits allow, while the other belt runs at `beside`.
fn jump(limits: Limits, from: Speed, goal: Speed, beside: Speed) -> Speed {
  toward(beside, toward(from, goal, max(limits.max_jolt, gentle)), limits.max_split)
}
