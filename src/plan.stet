// What a game has asked for, and so what to demand of the motors at each tick.
import ./challenge { Challenge, Change, Stride }
import ./limit_rules
import ./limits { Limits, Slope, Speed }
import ./motors { Demand, Motors, allowed_speed, gentle }
import ./promises { Tick }
import ./protocol { ChallengeOrder, Command, Refusal, SlopeOrder, SpeedOrder }
import ./sides { Pair, Side, both }
import ./steps { StepLog }
import ./ticks { longest_stride }

type BeltPlan {
  speed: Speed = 0,
  next_speed: Speed? = none,  // to jump to at the next liftoff
  waited: Size = 0,           // in ticks, for that liftoff
}
  claim if @next_speed is none { @waited == 0 } else { @waited < longest_stride }

fn BeltPlan.requested(self) -> Speed { @next_speed else @speed }

// Newer requests don't restart the wait, or a stream of them could put it off forever.
fn BeltPlan.request(edit self, speed: Speed, at_liftoff: Bool) {
  if at_liftoff { @next_speed = speed } else { self = BeltPlan { speed } }
}

// Keeps the belt from speeding up. If it's slowing, it goes on.
fn BeltPlan.hold(edit self, present: Speed) { @speed = min(@speed, present) }

// `added` is the change of the challenge that it was running, which the stop cancels.
fn BeltPlan.stop(edit self, at_liftoff: Bool, present: Speed, added: Change) {
  @request(0, at_liftoff)

  // While the stop waits, the belt heads for @speed, which ramps off a positive challenge. To ramp
  // off a negative one would speed the belt up, so it goes on to where that was taking it.
  if added < 0 and present <= @speed { @speed = max(@speed + added, 0) }
  @hold(present)
}

// Returns true if the belt should jump now.
fn BeltPlan.advance(edit self, has_lifted: Bool) -> Bool {
  speed = @next_speed else return false
  @waited += 1
  if has_lifted or @waited >= longest_stride { self = BeltPlan { speed } }
  has_lifted
}

pub type Plan {
  belts: Pair<BeltPlan> = both(BeltPlan {}),
  pub readonly slope: Slope = 0,
  pub readonly challenge: Challenge? = none,
}
  // No challenge outlasts a stop.
  claim if @is_stopping() and @challenge is some(latest) { latest.is_over() }

pub fn Plan.new() -> Plan { Plan {} }

fn Plan.requested(self) -> Pair<Speed> {
  Pair { left: @belts.left.requested(), right: @belts.right.requested() }
}

fn is_stop(left: Int, right: Int) -> Bool { left == 0 and right == 0 }

// Whether the game's latest `speed` was a stop, or it hasn't sent one yet.
fn Plan.is_stopping(self) -> Bool { is_stop(@belts.left.requested(), @belts.right.requested()) }

pub fn Plan.set_speeds(edit self, order: SpeedOrder, motors: Motors) {
  claim succeeds == (old self).has_room_for(:speed(order), motors)
  claim if fails { self == old self }
  claim if succeeds {
    every side: Side {
      @awaits_liftoff(side) == (order.at_liftoff and not motors.is_settling())
    }
  }

  if is_stop(order.left, order.right) {
    @stop(order.at_liftoff, motors)
    return
  }

  if motors.is_settling() { fail Refusal.settling }
  limits = motors.limits
  if limit_rules.speed_refusal(limits, order.left, order.right) is some(refusal) { fail refusal }
  @belts.left.request(order.left, order.at_liftoff)
  @belts.right.request(order.right, order.at_liftoff)
}

// A stop is never refused. It cancels any challenge, and neither belt speeds up after it.
fn Plan.stop(edit self, at_liftoff: Bool, motors: Motors) {
  waits = at_liftoff and not motors.is_settling()  // Settling belts never jump.
  @belts.left.stop(waits, motors.speeds.left, added: @challenge?.added_to(:left) else 0)
  @belts.right.stop(waits, motors.speeds.right, added: @challenge?.added_to(:right) else 0)
  if edit @challenge is some(latest) { latest.cancel() }
}

// A stop holds the belts afresh at each tick, so that one that has since given way doesn't go back
// up, even if `max_split` is raised.
fn Plan.hold_if_stopping(edit self, motors: Motors) {
  if @is_stopping() {
    @belts.left.hold(motors.speeds.left)
    @belts.right.hold(motors.speeds.right)
  }
}

pub fn Plan.set_slope(edit self, order: SlopeOrder, limits: Limits) {
  claim succeeds == (-limits.max_downhill <= order.slope <= limits.max_uphill)
  claim if fails { self == old self }

  if not (-limits.max_downhill <= order.slope <= limits.max_uphill) {
    fail Refusal.over_slope_limit
  }

  @slope = order.slope
}

pub fn Plan.add_challenge(edit self, seq: Size, order: ChallengeOrder, motors: Motors) {
  claim if fails { self == old self }

  if motors.is_settling() { fail Refusal.settling }
  if @challenge is some(latest) and not latest.is_over() { fail Refusal.challenge_in_progress }
  if @is_stopping() { fail Refusal.not_walking }
  @challenge = Challenge.new(seq, order, @requested(), motors.limits)
}

// Gives the motors new limits, and cuts what the game has asked for to fit them.
pub fn Plan.set_limits(edit self, edit motors: Motors, limits: Limits) {
  proved require limits.is_within(motors.widest)
  proved require if @challenge is some(latest) { latest.accounts_for(motors) }

  @slope = @slope.clamp(-limits.max_downhill, limits.max_uphill)
  if limits.is_tighter_on_belts(motors.limits) {
    requested = @requested()
    @belts.left.request(allowed_speed(limits, requested, :left), at_liftoff: false)
    @belts.right.request(allowed_speed(limits, requested, :right), at_liftoff: false)
    if edit @challenge is some(latest) { latest.cancel() }
  } else if edit @challenge is some(latest) {
    latest.carry_on_under(limits)
  }

  motors.set_limits(limits)
}

// Whether a request must be accepted. Any other must be refused.
pub spec fn Plan.has_room_for(self, command: Command, motors: Motors) -> Bool {
  limits = motors.limits
  match command {
    :speed(order) if motors.is_settling() => order.left == 0 and order.right == 0
    :challenge(_) if motors.is_settling() => false
    :speed(order) => limits.allow_speeds(order.left, order.right)
    :slope(order) => -limits.max_downhill <= order.slope <= limits.max_uphill
    :challenge(order) => {
      speed = @asked_speed(order.side)
      beside = @asked_speed(order.side.other())
      not (@challenge is some(latest) and latest.state is :waiting | :running)
        and (speed > 0 or beside > 0)
        and order.change.abs() <= limits.max_jolt
        and limits.allow_speeds(speed + order.change, beside)
    }
    :limits | :join(_) | :poll | :leave => true
    :watch(_) | :halt(_) | :release(_) | :set_limits(_) => false
  }
}

// Whether this is the earlier plan with just what a request asks for. So only a `speed` request
// with `at_liftoff` starts a wait for a liftoff, and only a `challenge` request makes a challenge.
// While the belts are settling, nothing waits.
pub spec fn Plan.has_taken(self, earlier: Plan, command: Command, motors: Motors) -> Bool {
  waits = not motors.is_settling() and command is :speed(SpeedOrder { at_liftoff: true, .. })
  match command {
    :speed(order) if order.left == 0 and order.right == 0 => {
      (left, right) = (earlier.held(:left, motors), earlier.held(:right, motors))
      @belts.left.has_taken(left, 0, waits)
        and @belts.right.has_taken(right, 0, waits)
        and @slope == earlier.slope
        and not (@challenge is some(latest) and latest.state is :waiting | :running)
    }
    :speed(order) => @belts.left.has_taken(earlier.belts.left, order.left, waits)
      and @belts.right.has_taken(earlier.belts.right, order.right, waits)
      and @slope == earlier.slope
      and @challenge == earlier.challenge
    :slope(order) =>
      @slope == order.slope and @belts == earlier.belts and @challenge == earlier.challenge
    :challenge(order) => @challenge is some(latest)
      and latest.state is :waiting
      and latest.side == order.side
      and latest.change == order.change
      and latest.after_step == order.after_step
      and @belts == earlier.belts
      and @slope == earlier.slope
    :limits | :join(_) | :poll | :leave => self == earlier
    :watch(_) | :halt(_) | :release(_) | :set_limits(_) => false
  }
}

// What a stop leaves of a belt's earlier ramp. One that's above its goal slows to that. Any other
// stays at its present speed, unless a running challenge was taking it lower.
spec fn Plan.held(self, side: Side, motors: Motors) -> BeltPlan {
  (belt, present) = (@belts.at(side), motors.speeds.at(side))
  if present > belt.speed {
    belt
  } else if @challenge is some(latest) and @is_challenging(side) {
    BeltPlan { ..belt, speed: min(present, max(belt.speed + latest.change, 0)) }
  } else {
    BeltPlan { ..belt, speed: present }
  }
}

spec fn BeltPlan.has_taken(self, earlier: BeltPlan, speed: Int, at_liftoff: Bool) -> Bool {
  if at_liftoff {
    @next_speed is some(next)
      and next == speed
      and @speed == earlier.speed
      and @waited == earlier.waited
  } else {
    @next_speed is none and @speed == speed and @waited == 0
  }
}

// Whether this is the earlier plan, after the therapist has changed the limits from `were`.
pub spec fn Plan.is_cut_from(self, earlier: Plan, were: Limits, limits: Limits) -> Bool {
  is_lowered = limits.max_speed < were.max_speed
    or limits.max_split < were.max_split
    or limits.max_jolt < were.max_jolt
  left = min(earlier.asked_speed(:left), limits.max_speed)
  right = min(earlier.asked_speed(:right), limits.max_speed)
  fastest = min(left, right) + limits.max_split
  are_belts_cut = if is_lowered {
    @belts.left.has_taken(earlier.belts.left, min(left, fastest), at_liftoff: false)
      and @belts.right.has_taken(earlier.belts.right, min(right, fastest), at_liftoff: false)
  } else {
    @belts == earlier.belts
  }

  are_belts_cut
    and @slope == max(min(earlier.slope, limits.max_uphill), -limits.max_downhill)
    and match earlier.challenge {
      none => @challenge is none
      some(was) if is_lowered and was.state is :waiting | :running => @challenge?.state == :canceled
      some(was) => @challenge is some(latest) and latest.carries_on(was)
    }
}

// Whether all that the game has asked for is within these limits.
pub spec fn Plan.fits(self, limits: Limits) -> Bool {
  limits.allow_speeds(@asked_speed(:left), @asked_speed(:right))
    and -limits.max_downhill <= @slope <= limits.max_uphill
}

// Whether this is the earlier plan one tick later, when the latest step is number `last_step`.
pub spec fn Plan.follows(
  self,
  earlier: Plan,
  before: Motors,
  has_lifted: Pair<Bool>,
  is_cooling: Pair<Bool>,
  last_step: Int,
) -> Bool {
  (left, right) = if earlier.asked_speed(:left) == 0 and earlier.asked_speed(:right) == 0 {
    (earlier.held(:left, before), earlier.held(:right, before))
  } else {
    (earlier.belts.left, earlier.belts.right)
  }

  @belts.left.follows(left, has_lifted.left, is_cooling.left)
    and @belts.right.follows(right, has_lifted.right, is_cooling.right)
    and @slope == earlier.slope
    and if earlier.challenge is some(was) {
      @challenge is some(latest)
        and latest.follows(was, has_lifted.at(was.side), is_cooling.at(was.side), last_step)
    } else {
      @challenge is none
    }
}

// Time never starts a wait. The foot's first liftoff outside a cooldown ends it, and so do three
// seconds without one.
spec fn BeltPlan.follows(self, earlier: BeltPlan, has_lifted: Bool, is_cooling: Bool) -> Bool {
  if earlier.next_speed is none {
    self == earlier
  } else if (has_lifted and not is_cooling) or earlier.waited + 1 == longest_stride {
    @next_speed is none and @speed == earlier.next_speed
  } else {
    @next_speed == earlier.next_speed and @speed == earlier.speed and @waited == earlier.waited + 1
  }
}

pub spec fn Plan.asks_for_nothing(self) -> Bool {
  @slope == 0
    and @challenge is none
    and every side: Side { @belts.at(side).speed == 0 and not @awaits_liftoff(side) }
}

// The speed that this belt is heading for now, apart from any challenge.
pub spec fn Plan.goal(self, side: Side) -> Speed { @belts.at(side).speed }

pub spec fn Plan.goals(self) -> Pair<Int> { Pair { left: @goal(:left), right: @goal(:right) } }

// The speed that the game last asked of this belt.
pub spec fn Plan.asked_speed(self, side: Side) -> Int {
  @belts.at(side).next_speed else @belts.at(side).speed
}

// Whether the game has asked for a change at this belt's next liftoff.
pub spec fn Plan.awaits_liftoff(self, side: Side) -> Bool { @belts.at(side).next_speed is not none }

// The size of the challenge that's waiting or running on this belt, or else 0.
pub spec fn Plan.challenge_size(self, side: Side) -> Int {
  if @challenge is some(latest) and latest.side == side and latest.state is :waiting | :running {
    latest.change.abs()
  } else {
    0
  }
}

pub spec fn Plan.is_challenging(self, side: Side) -> Bool { is_challenged(@challenge, side) }

// Moves on by one tick, and runs the motors for it.
pub fn Plan.drive(
  edit self,
  edit motors: Motors,
  has_lifted: Pair<Bool>,
  is_cooling: Pair<Bool>,
  steps: StepLog,
) {
  proved require if @challenge is some(latest) { latest.accounts_for(motors) }
  claim if @challenge is some(latest) { latest.accounts_for(motors) }
  claim Tick {
    earlier: old self,
    plan: self,
    before: old motors,
    after: motors,
    has_lifted,
    is_cooling,
  }.keeps_promises()

  // This is Treadmill.tick's bound on a jump, which is much quicker to prove here.
  claim every side: Side {
    spec from = (old motors).speeds.at(side)
    spec change = motors.change_from(old motors, side)
    spec asked = ((old self).asked_speed(side) - from).abs()
    change <= asked + (old self).challenge_size(side) + gentle
      or ((old self).is_challenging(side.other())
        and @challenge is some(latest)
        and change <= (latest.unchallenged.speeds.at(side) - from).abs())
  }

  // A step lands on a challenge only if that was running as the tick began, even if it now ends. At
  // other times, a step by its foot has nothing to do with it.
  was_running = @challenge?.state == :running
  demand = @advance(has_lifted, is_cooling, motors, steps)
  motors.run(demand, has_lifted)
  if was_running and edit @challenge is some(latest) { latest.note_landing(steps, motors) }
}

// Moves on by one tick, and returns what to demand of the motors.
fn Plan.advance(
  edit self,
  has_lifted: Pair<Bool>,
  is_cooling: Pair<Bool>,
  motors: Motors,
  steps: StepLog,
) -> Demand {
  // A belt departs from the game's speed, or from its way there, only for a running challenge,
  // which its liftoff ends.
  claim every side: Side {
    spec speed = result.speeds.at(side)
    speed == @belts.at(side).speed
      or is_challenged(@challenge, side)
      or (@challenge is some(latest)
        and (is_challenged(latest, side.other()) or is_challenged(old @challenge, latest.side))
        and speed == latest.unchallenged.speeds.at(side))
  }

  claim every side: Side {
    if is_challenged(old @challenge, side) and has_lifted.at(side) {
      not is_challenged(@challenge, side) and result.is_sudden.at(side)
    }
  }

  @hold_if_stopping(motors)
  planned = @advance_belts(has_lifted, is_cooling)
  edit latest = @challenge else return planned
  latest.steer(Stride { has_lifted, is_cooling, planned, motors, steps })
}

// Moves the belts' plans on by one tick, and returns what they'd demand with no challenge.
fn Plan.advance_belts(edit self, has_lifted: Pair<Bool>, is_cooling: Pair<Bool>) -> Demand {
  // While a belt cools down, its foot's liftoffs are passed over.
  is_sudden = Pair {
    left: @belts.left.advance(has_lifted.left and not is_cooling.left),
    right: @belts.right.advance(has_lifted.right and not is_cooling.right),
  }

  speeds = Pair { left: @belts.left.speed, right: @belts.right.speed }
  Demand { speeds, is_sudden, slope: @slope }
}

spec fn is_challenged(latest: Challenge?, side: Side) -> Bool {
  latest is some(one) and one.state is :running and one.side == side
}
