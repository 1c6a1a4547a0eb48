// A balance challenge is one footfall on a belt that's faster or slower than the walker expects.
// The belt jumps as that foot lifts, and jumps back when it lifts again.
import ./limit_rules
import ./limits { Limits, Speed, top_jolt, top_speed }
import ./motors { Demand, Motors }
import ./protocol { ChallengeOrder, ChallengeReport, ChallengeState, Refusal }
import ./sides { Pair, Side }
import ./steps { StepLog }
import ./ticks { longest_stride }

pub type Change = Int where -top_jolt <= it <= top_jolt

// The number of the step that landed on a challenge, and how much of the change it met.
data Landing { step: Int, delivered: Int }

pub type Challenge {
  seq: Size,
  pub readonly side: Side,
  pub readonly change: Change,
  pub readonly after_step: Size,
  pub readonly state: ChallengeState = :waiting,
  pub readonly unchallenged: Motors,  // while it runs, what the belts would be doing without it
  ticks_run: Size = 0,
  steps_before: Size = 0,  // the count when it began
  landing: Landing? = none,
}
  claim if @state is :running { @ticks_run < longest_stride }

// What the schedule depends on, at one tick. `planned` is what the belts would otherwise be asked
// for.
pub data Stride {
  has_lifted: Pair<Bool>,
  is_cooling: Pair<Bool>,
  planned: Demand,
  motors: read Motors,
  steps: read StepLog,
}

// `requested` are the speeds that the game last asked for.
pub fn Challenge.new(
  seq: Size,
  order: ChallengeOrder,
  requested: Pair<Speed>,
  limits: Limits,
) -> Challenge {
  claim if succeeds {
    result.state is :waiting and result.side == order.side and result.change == order.change
  }

  if not (-limits.max_jolt <= order.change <= limits.max_jolt) { fail Refusal.over_jolt_limit }
  speed = requested.at(order.side) + order.change
  if limit_rules.speed_refusal(limits, speed, requested.at(order.side.other())) is some(refusal) {
    fail refusal
  }

  Challenge {
    seq,
    side: order.side,
    change: order.change,
    after_step: order.after_step,
    unchallenged: Motors.new(limits),  // a stand-in, which `begin` replaces before any use
  }
}

pub fn Challenge.is_over(self) -> Bool { @state is :done | :canceled | :over_limits }

pub fn Challenge.added_to(self, side: Side) -> Change {
  if @state is :running and side == @side { @change } else { 0 }
}

pub fn Challenge.cancel(edit self) {
  if not @is_over() { @state = :canceled }
}

pub fn Challenge.carry_on_under(edit self, limits: Limits) {
  proved require if @state is :running { limits.is_within(@unchallenged.widest) }

  if @state is :running { @unchallenged.set_limits(limits) }
}

// What to demand at this tick, from the opening jump to the closing one. These are one tick's
// speeds and not a ramp's goals, so that a jump can't skip the rest of the ramp.
fn Challenge.speeds(self) -> Pair<Speed> {
  var speeds = @unchallenged.speeds
  if @state is :running {
    speeds.at(@side) = (speeds.at(@side) + @change).clamp(0, top_speed)
  }

  speeds
}

// Until it's over, it's within the limit on jolts, and the belts aren't settling. While it runs,
// its belt is no further than `change` from the speed that it would have had.
pub spec fn Challenge.accounts_for(self, motors: Motors) -> Bool {
  (@is_over() or (@change.abs() <= motors.limits.max_jolt and not motors.is_settling()))
    and if @state is :running {
      @unchallenged.limits == motors.limits
        and @unchallenged.widest == motors.widest
        and not @unchallenged.is_settling()
        and (motors.speeds.at(@side) - @unchallenged.speeds.at(@side)).abs() <= @change.abs()
    }
}

// Whether this is the earlier challenge one tick later. Its moment is the first liftoff of its foot
// outside a cooldown, once `after_step` has been taken. It ends at the very next one, or after
// three seconds without one.
pub spec fn Challenge.follows(
  self,
  earlier: Challenge,
  has_lifted: Bool,
  is_cooling: Bool,
  last_step: Int,
) -> Bool {
  @seq == earlier.seq
    and @side == earlier.side
    and @change == earlier.change
    and @after_step == earlier.after_step
    and match earlier.state {
      :waiting if has_lifted and not is_cooling and last_step >= @after_step =>
        (@state is :running and @ticks_run == 0) or @state is :over_limits
      :running if has_lifted or earlier.ticks_run + 1 == longest_stride => @state is :done
      :running => @state is :running and @ticks_run == earlier.ticks_run + 1
      :waiting | :done | :canceled | :over_limits => self == earlier
    }
}

// Whether this is the earlier challenge, apart from the limits that it runs under.
pub spec fn Challenge.carries_on(self, earlier: Challenge) -> Bool {
  self == Challenge { ..earlier, unchallenged: @unchallenged }
    and @unchallenged.speeds == earlier.unchallenged.speeds
}

// Moves on by one tick, and returns what to demand in place of `stride.planned`.
pub fn Challenge.steer(edit self, stride: Stride) -> Demand {
  var demand = stride.planned
  jumps = @advance(stride)
  if jumps { demand.is_sudden.at(@side) = true }
  if @state is :running or (jumps and not @closes_at_new_speed(stride)) {
    demand.speeds = @speeds()
  }

  demand
}

// If a change at liftoff is due as it ends, the closing jump heads straight for that speed. But a
// belt that has to give way can't jump there, and would keep what the challenge added.
fn Challenge.closes_at_new_speed(self, stride: Stride) -> Bool {
  stride.planned.is_sudden.at(@side) and not stride.motors.gives_way(stride.planned.speeds, @side)
}

// Moves on by one tick, and returns true if the belt should jump now.
fn Challenge.advance(edit self, stride: Stride) -> Bool {
  // It runs once, from a liftoff of its foot until the next, or until that's overdue.
  spec lifted = stride.has_lifted.at(old @side)
  claim if @state is :running {
    if old @state is :running {
      not lifted and @ticks_run == old @ticks_run + 1
    } else {
      old @state is :waiting and lifted and stride.steps.count >= @after_step
    }
  }

  claim if @state is :waiting { old @state is :waiting }

  // Meanwhile, `unchallenged` does just what the game asked for.
  claim if old @state is :running {
    @unchallenged == (old @unchallenged).after(stride.planned, stride.has_lifted)
  }

  claim if old @state is :waiting and @state is :running {
    @unchallenged == stride.motors.after(stride.planned, stride.has_lifted)
  }

  // A cooldown holds back only the opening jump. If the closing one waited too, the walker would
  // land on the changed belt more than once.
  has_lifted = stride.has_lifted.at(@side)
  match @state {
    :waiting if stride.is_cooling.at(@side) => false
    :waiting => has_lifted and stride.steps.count >= @after_step and @begin(stride)
    :running => {
      @unchallenged = @unchallenged.after(stride.planned, stride.has_lifted)
      @ticks_run += 1
      if has_lifted or @ticks_run >= longest_stride { @state = :done }
      has_lifted
    }
    :done | :canceled | :over_limits => false
  }
}

// The speeds may have changed since it was accepted. If it no longer fits, it's dropped, since a
// weaker one isn't what the game is expecting.
fn Challenge.begin(edit self, stride: Stride) -> Bool {
  @unchallenged = stride.motors.after(stride.planned, stride.has_lifted)
  if not @fits(stride) {
    @state = :over_limits
    return false
  }

  @steps_before = stride.steps.count
  @ticks_run = 0
  @state = :running
  true
}

fn Challenge.fits(self, stride: Stride) -> Bool {
  limits = stride.motors.limits
  speed = @unchallenged.speeds.at(@side) + @change
  beside = @unchallenged.speeds.at(@side.other())
  if limit_rules.speed_refusal(limits, speed, beside) is not none { return false }

  // A change at liftoff counts toward the jolt. A tick's ramp doesn't, since it can catch up later.
  jolt = (speed - stride.motors.speeds.at(@side)).abs()
  if stride.planned.is_sudden.at(@side) and jolt > limits.max_jolt { return false }

  // The other belt mustn't be heading out of reach, unless this one is going with it.
  goals = stride.planned.speeds
  beside_goal = goals.at(@side.other())
  (speed - beside_goal).abs() <= limits.max_split
    or (goals.at(@side) + @change - beside_goal).abs() <= limits.max_split
}

// Call this once the motors have run, so that it sees the speeds that a status shows at this time.
pub fn Challenge.note_landing(edit self, steps: StepLog, motors: Motors) {
  if @landing is none
      and steps.kept.last() is some(step)
      and step.side == @side
      and step.number > @steps_before {
    delivered = motors.speeds.at(@side) - @unchallenged.speeds.at(@side)
    @landing = Landing { step: step.number, delivered }
  }
}

pub fn Challenge.report(self) -> ChallengeReport {
  ChallengeReport { seq: @seq, state: @state, step: @landing?.step, delivered: @landing?.delivered }
}
