// A balance challenge is one footfall on a belt that's faster or slower than the walker expects.
// The belt jumps as that foot lifts, and jumps back when it lifts again.
import ./limits { Limits, Speed, top_jolt }
import ./motors { Motors }
import ./protocol { ChallengeOrder, ChallengeReport, ChallengeState, Refusal }
import ./sides { Pair, Side }
import ./steps { StepLog }
import ./ticks { longest_stride }

type Change = Int where -top_jolt <= it <= top_jolt

pub type Challenge {
  seq: Size,
  pub readonly side: Side,
  pub readonly change: Change,
  after_step: Size,
  pub readonly state: ChallengeState = :waiting,
  speed: Speed = 0,  // the belt's, while it runs
  ticks_run: Size = 0,
  steps_before: Size = 0,  // the count when it began
  step: Int? = none,       // the number of the step that landed on it
}
  claim if @state is :running { @ticks_run < longest_stride }

// What the schedule depends on, at one tick. `planned` is what the belts would otherwise be asked
// for.
pub data Stride {
  has_lifted: Pair<Bool>,
  planned: Pair<Speed>,
  motors: read Motors,
  steps: read StepLog,
}

// `requested` are the speeds that the game last asked for.
pub fn Challenge.new(
  seq: Size,
  order: ChallengeOrder,
  requested: Pair<Speed>,
  limits: Limits,
) -> Challenge {
  claim if succeeds {
    result.state is :waiting and result.side == order.side and result.change == order.change
  }

  if requested.left == 0 and requested.right == 0 { fail Refusal.not_walking }
  if not (-limits.max_jolt <= order.change <= limits.max_jolt) { fail Refusal.over_jolt_limit }
  speed = requested.at(order.side) + order.change
  if protocol.speed_refusal(limits, speed, requested.at(order.side.other())) is some(refusal) {
    fail refusal
  }

  Challenge { seq, side: order.side, change: order.change, after_step: order.after_step }
}

pub fn Challenge.is_over(self) -> Bool { @state is :done | :canceled | :over_limits }

pub fn Challenge.cancel(edit self) {
  if not @is_over() { @state = :canceled }
}

// The speed that it holds its belt at, if it's running.
pub fn Challenge.held_speed(self) -> Speed? {
  if @state is :running { @speed } else { none }
}

// Moves on by one tick, and returns true if the belt should jump now.
pub fn Challenge.advance(edit self, stride: Stride) -> Bool {
  // It runs once, from a liftoff of its foot until the next, or until that's overdue.
  spec lifted = stride.has_lifted.at(old @side)
  claim if @state is :running {
    if old @state is :running {
      not lifted and @ticks_run == old @ticks_run + 1
    } else {
      old @state is :waiting and lifted and stride.steps.count >= @after_step
    }
  }

  claim if @state is :waiting { old @state is :waiting }

  has_lifted = stride.has_lifted.at(@side)
  match @state {
    :waiting => has_lifted and stride.steps.count >= @after_step and @begin(stride)
    :running => {
      if stride.steps.kept.last() is some(step)
          and step.side == @side
          and step.number > @steps_before {
        @step = step.number
      }

      @ticks_run += 1
      if has_lifted or @ticks_run >= longest_stride { @state = :done }
      has_lifted
    }
    :done | :canceled | :over_limits => false
  }
}

// The speeds may have changed since it was accepted. If it no longer fits, it's dropped, since a
// weaker one isn't what the game is expecting.
fn Challenge.begin(edit self, stride: Stride) -> Bool {
  speed = stride.motors.speeds.at(@side) + @change
  for beside in [stride.motors.speeds.at(@side.other()), stride.planned.at(@side.other())] {
    if protocol.speed_refusal(stride.motors.limits, speed, beside) is not none {
      @state = :over_limits
      return false
    }
  }

  @speed = speed
  @steps_before = stride.steps.count
  @ticks_run = 0
  @state = :running
  true
}

pub fn Challenge.report(self) -> ChallengeReport {
  ChallengeReport { seq: @seq, state: @state, step: @step }
}
