// The treadmill's tests are in lab/, by subject. These let them read its private state.
import random
import ./lab/lab { Lab, are_default_flags, new_lab }
import ./lab/requests { any_command, at_liftoff, join, keyed, set_limits, speed }
import ./limits { Speed }
import ./protocol { ChallengeOrder }
import ./walker { Body, Walker }

pub fn motors_of(machine: Treadmill) -> read Motors { machine.motors }

pub fn gait_of(machine: Treadmill) -> read Gait { machine.gait }

pub fn walker_of(machine: Treadmill) -> read Walker { machine.deck.walker }

// This is none if there's no session.
pub fn plan_of(machine: Treadmill) -> Plan? { machine.game?.plan }

pub fn status_of(machine: Treadmill, seen_step: Size) -> Status { machine.status(seen_step) }

// README.md's bound on the error in a step's length, in mm. The time that a strike takes to detect
// varies, and meanwhile split belts carry the feet apart.
fn length_tolerance(limits: Limits, setup: Setup, speeds: Pair<Speed>) -> F64 {
  split = F64((speeds.left - speeds.right).abs())
  if are_default_flags(limits, setup) { 10.0 + split / 20.0 } else { 20.0 + split / 10.0 }
}

// A plain model of the cooldowns, which counts down the ms that each belt has left.
type CooldownModel { cooldown: Int, remaining: Pair<Int> = both(0) }

// Plays a tick, in which a belt that's cooling down may jump only to end its challenge. Returns
// which feet had a liftoff that wasn't passed over.
fn CooldownModel.check_tick(edit self, edit lab: Lab) -> Pair<Bool> {
  before = lab.motors().speeds
  contacts = lab.gait().contacts
  was = lab.plan()?.challenge
  lab.wait(1)
  var counts = both(false)
  for side in Side.all {
    has_lifted = contacts.at(side).is_down and not lab.gait().contacts.at(side).is_down
    edit remaining = @remaining.at(side)
    remaining -= 10
    counts.at(side) = has_lifted and remaining <= 0
    change = (lab.motors().speeds.at(side) - before.at(side)).abs()
    var allowed = 5
    if has_lifted and was is some(latest) and latest.side == side and latest.state is :running {
      expect lab.plan() is none or lab.peek_status().challenge?.state == :done
      allowed += latest.change.abs()
    }

    expect remaining <= 0 or change <= allowed
    if change > 5 { remaining = @cooldown }
  }

  counts
}

// Judges by the walker's real feet, which the treadmill can't see. Returns the number of jolts.
fn check_rough_game(limits: Limits, setup: Setup, seconds: Int, cooldown: Cooldown = 0) -> Int {
  var lab = new_lab(limits, setup, cooldown), rng = random.new(setup.seed)
  var cooldowns = CooldownModel { cooldown }
  var landings = List<Side>(), jolts = 0, quiet_until = 0
  for tick in 0..(seconds + 10) * 100 {
    if rng.chance(0.0005) { quiet_until = tick + rng.below(600) }
    if quiet_until <= tick < seconds * 100 {
      command = if rng.chance(0.015) { any_command(edit rng, limits) } else { :poll }
      if lab.send(command).error == :no_session
          and lab.machine.handle("game", join(lab.session + 1)).session is some(session) {
        lab.session = session
      }
    }

    before = lab.motors()
    feet_before = lab.walker().feet
    steps_before = lab.gait().steps.count
    _ = cooldowns.check_tick(edit lab)
    after = lab.motors()
    for step in lab.peek_status(steps_before).steps {
      expect lab.length_error(step) < length_tolerance(limits, setup, after.speeds)
    }

    for side in Side.all {
      is_planted = lab.walker().feet.at(side).is_planted
      if is_planted and not feet_before.at(side).is_planted { landings.push(side) }
      change = (after.speeds.at(side) - before.speeds.at(side)).abs()
      if change > 5 {
        expect not is_planted and change <= limits.max_jolt
        jolts += 1
      }
    }

    expect max(after.speeds.left, after.speeds.right) <= limits.max_speed
    expect (after.speeds.left - after.speeds.right).abs() <= limits.max_split
    expect -limits.max_downhill <= after.slope <= limits.max_uphill
    expect lab.walker().position.abs() < 1.0 and lab.position_error() < 70.0
  }

  expect lab.speeds() == (0, 0)
  expect lab.gait().steps.after(0, 1000).map(step => step.side) == landings
  jolts
}

test "no game jolts a planted foot, breaks a limit, loses or mismeasures a step, or loses the walker" (
  limits: Limits,
  setup: Setup,
) {
  _ = check_rough_game(limits, setup, seconds: 30)
}

test "rough games with the default flags are safe, and their steps are measured closely" (
  seed: Int,
) {
  _ = check_rough_game(Limits {}, Setup { seed }, seconds: 60)
}

test "rough games are safe with the widest limits and the noisiest plates" {
  limits = Limits {
    max_speed: 2000,
    max_split: 2000,
    max_jolt: 1000,
    max_uphill: 1500,
    max_downhill: 1500,
  }

  body = Body { mass: each(30, 200), limp: each(-200, 200) }
  expect check_rough_game(limits, Setup { body, noise: 30, seed: each(1..4) }, seconds: 400) > 100
}

test "rough games are safe with a cooldown, and can't shorten it" (cooldown: Cooldown, seed: Int) {
  _ = check_rough_game(Limits {}, Setup { seed }, seconds: 60, cooldown: cooldown)
}

// A treadmill that gets the same speed requests, but no challenges. It has no cooldown of its own,
// and just isn't told of the liftoffs that should be passed over.
type Twin { plan: Plan = Plan.new(), motors: Motors }

// Plays one tick on both, and returns the liftoffs that count. The twin starts from the real speeds
// unless a challenge is running.
fn Lab.play_with(edit self, edit twin: Twin, edit cooldowns: CooldownModel) -> Pair<Bool> {
  if @status().challenge?.state != :running { twin.motors = @motors() }
  counts = cooldowns.check_tick(edit self)
  expect @send(:poll).error is none
  twin.plan.drive(edit twin.motors, counts, is_cooling: both(false), steps: @gait().steps)
  counts
}

fn is_near(one: Pair<Int>, other: Pair<Speed>) -> Bool {
  Side.all.all(side => (one.at(side) - other.at(side)).abs() <= 5)
}

// Plays a game that mixes challenges with changes of speed, and judges each challenge by the twin.
// Returns how many of them ran.
fn check_challenges(limits: Limits, seed: Int, seconds: Int, cooldown: Cooldown = 0) -> Int {
  var lab = new_lab(limits, Setup { seed }, cooldown), rng = random.new(seed), count = 0
  var twin = Twin { motors: Motors.new(limits) }, cooldowns = CooldownModel { cooldown }
  var latest = ChallengeOrder { side: :left, change: 0 }, has_had_room = true
  var asked_at_liftoff = both(false), step: Int? = none, delivered: Int? = none
  for _ in 0..seconds * 100 {
    command = if rng.chance(0.025) { any_command(edit rng, limits) } else { :poll }
    was_slowed = lab.status().challenge?.state == :running and latest.change < 0
    if lab.send(command).error is none {
      if command is :challenge(order) {
        latest = order
        step = none
        delivered = none
      }

      if command is :speed(order) {
        twin.plan.set_speeds(order, lab.motors())
        asked_at_liftoff = both(order.at_liftoff)

        // A stop leaves a belt as slow as its challenge was making it, so the twin starts afresh.
        if was_slowed and lab.report().state == :canceled {
          twin.plan = lab.plan() else panic("no game")
        }
      }
    }

    was = lab.status().challenge?.state
    before = lab.motors().speeds
    was_down = lab.gait().contacts.at(latest.side).is_down
    counts = lab.play_with(edit twin, edit cooldowns)
    state = lab.status().challenge?.state
    after = lab.motors().speeds
    side = latest.side
    has_lifted = was_down and not lab.gait().contacts.at(side).is_down
    if was == :waiting { expect (state != :waiting) == counts.at(side) }

    usual = twin.motors.speeds
    if was == :running
        and lab.gait().steps.kept.last() is some(landed)
        and landed.side == side
        and landed.time == lab.machine.time {
      step = landed.number
      delivered = after.at(side) - usual.at(side)
    }

    report = lab.status().challenge
    expect report?.step == step and report?.delivered == delivered

    var wanted: Pair<Int> = Pair { left: usual.left, right: usual.right }
    if state == :running {
      if was == :waiting {
        count += 1
        has_had_room = true
      }

      wanted.at(side) += latest.change
      if protocol.speed_refusal(limits, wanted.left, wanted.right) is not none {
        expect was == :running
        has_had_room = false
      }

      // Even when the limits win, the belt is never changed the wrong way, or by too much.
      added = after.at(side) - usual.at(side)
      expect min(latest.change, 0) <= added <= max(latest.change, 0)
      if has_had_room { expect is_near(wanted, after) }
    } else if was != :running {
      expect after == usual
    } else {
      expect state == :done
      if has_lifted and has_had_room and not (counts.at(side) and asked_at_liftoff.at(side)) {
        expect is_near(wanted, after)
      }
    }

    for belt in Side.all {
      size = if belt == side { latest.change.abs() } else { 0 }
      expect asked_at_liftoff.at(belt) or (after.at(belt) - before.at(belt)).abs() <= size + 5
      if counts.at(belt) { asked_at_liftoff.at(belt) = false }
    }
  }

  count
}

test "a challenge adds its change to the speed that its belt would have had" (
  limits: Limits,
  seed: Int,
) {
  _ = check_challenges(limits, seed, seconds: 30)
}

test "each challenge adds its change in long games with the default limits" {
  expect check_challenges(Limits {}, seed: each(1..5), seconds: 400) > 30
}

test "with any cooldown, a challenge waits for a liftoff outside it, and then adds its change" (
  limits: Limits,
  seed: Int,
  cooldown: Cooldown,
) {
  _ = check_challenges(limits, seed, seconds: 30, cooldown: cooldown)
}

test "each challenge adds its change in long games with a cooldown" {
  cooldown = each(1205, 3000, 10_000)
  expect check_challenges(Limits {}, seed: each(1..4), seconds: 400, cooldown: cooldown) > 10
}

// A plain model of what a game and its therapist have asked for.
type Wishes {
  limits: Limits,
  is_halted: Bool = false,
  speeds: Pair<Int> = both(0),
  slope: Int = 0,
  may_jump: Bool = false,  // the game has asked for a jump since the latest lowering
  lowered_at: Int = 0,
}

// Has the therapist set some limits, now and then a little out of range.
fn Wishes.check_any_limits(edit self, edit lab: Lab, edit rng: random.Rng, widest: Limits) {
  ranges = [
    widest.max_speed,
    widest.max_split,
    widest.max_jolt,
    widest.max_uphill,
    widest.max_downhill,
  ]
  asked = ranges.map(top => if rng.chance(0.3) { some(rng.between(-10, top + 10)) } else { none })
  reply = lab.supervise(set_limits(asked[0], asked[1], asked[2], asked[3], asked[4]))
  for at, top in ranges {
    if asked[at] is some(limit) and not (0 <= limit <= top) {
      expect reply.error == :out_of_range
      return
    }
  }

  expect reply.error is none
  was = @limits
  @limits = Limits {
    max_speed: asked[0] else was.max_speed,
    max_split: asked[1] else was.max_split,
    max_jolt: asked[2] else was.max_jolt,
    max_uphill: asked[3] else was.max_uphill,
    max_downhill: asked[4] else was.max_downhill,
  }

  @slope = max(min(@slope, @limits.max_uphill), -@limits.max_downhill)
  for side in Side.all { @speeds.at(side) = min(@speeds.at(side), @limits.max_speed) }

  faster: Side = if @speeds.left > @speeds.right { :left } else { :right }
  @speeds.at(faster) = min(@speeds.at(faster), @speeds.at(faster.other()) + @limits.max_split)
  if @limits.max_speed < was.max_speed
      or @limits.max_split < was.max_split
      or @limits.max_jolt < was.max_jolt {
    @may_jump = false
    @lowered_at = lab.machine.time
  }
}

fn Wishes.are_settling(self, speeds: Pair<Speed>) -> Bool {
  protocol.speed_refusal(@limits, speeds.left, speeds.right) is not none
}

// Has the game send this, or try to join if its session has ended.
fn Wishes.check_command(edit self, edit lab: Lab, command: Command) {
  is_settling = @are_settling(lab.motors().speeds)
  error = lab.send(command).error
  if error == :no_session {
    self = Wishes { limits: @limits, is_halted: @is_halted, lowered_at: @lowered_at }
    reply = lab.machine.handle("game", join(lab.session + 1))
    expect (reply.error == :halted) == @is_halted
    if reply.session is some(session) { lab.session = session }
    return
  }

  is_stop = command == speed(0, 0) or command == at_liftoff(0, 0)
  expect not @is_halted
  expect (error == :settling)
    == (is_settling and not is_stop and command is :speed(_) | :challenge(_))
  if error is not none { return }
  if command is :slope(order) { @slope = order.slope }
  if command is :challenge(_) { @may_jump = true }
  if command is :speed(order) {
    @speeds = Pair { left: order.left, right: order.right }
    if order.at_liftoff and not is_settling { @may_jump = true }
  }
}

fn Wishes.check_tick(self, edit lab: Lab, edit cooldowns: CooldownModel) {
  before = lab.motors()
  _ = cooldowns.check_tick(edit lab)
  after = lab.motors()
  for side in Side.all {
    (from, to) = (before.speeds.at(side), after.speeds.at(side))
    expect to <= max(from, @limits.max_speed)
    expect to - after.speeds.at(side.other())
      <= max(from - before.speeds.at(side.other()), @limits.max_split)
    if @speeds == both(0) { expect to <= from }
    if not @may_jump { expect to == @speeds.at(side).clamp(from - 5, from + 5) }
    if (to - from).abs() > 5 {
      expect (to - from).abs() <= @limits.max_jolt
      expect not lab.walker().feet.at(side).is_planted
    }
  }

  expect after.slope == @slope.clamp(before.slope - 1, before.slope + 1)
  status = lab.supervise(:watch(keyed())).status else panic("no status")
  expect status.limits == @limits and status.settling == @are_settling(after.speeds)
  if status.settling { expect status.time - @lowered_at < 8000 }
}

// Plays a rough game in which the therapist keeps stepping in. Returns the ticks spent settling.
fn check_supervised_game(
  widest: Limits,
  setup: Setup,
  seconds: Int,
  cooldown: Cooldown = 0,
) -> Int {
  var lab = new_lab(widest, setup, cooldown), rng = random.new(setup.seed)
  var wishes = Wishes { limits: widest }, cooldowns = CooldownModel { cooldown }, settling = 0
  for _ in 0..seconds * 100 {
    if rng.chance(0.005) { wishes.check_any_limits(edit lab, edit rng, widest) }
    if rng.chance(0.003) {
      wishes.is_halted = rng.chance(0.1)
      _ = lab.supervise(if wishes.is_halted { :halt(keyed()) } else { :release(keyed()) })
    }

    command = if rng.chance(0.025) { any_command(edit rng, wishes.limits) } else { :poll }
    wishes.check_command(edit lab, command)
    wishes.check_tick(edit lab, edit cooldowns)
    if lab.motors().is_settling() { settling += 1 }
  }

  settling
}

test "whatever a game and its therapist send, the treadmill heads gently for the limits" (
  widest: Limits,
  setup: Setup,
) {
  _ = check_supervised_game(widest, setup, seconds: 30)
}

test "in long games with a therapist, the treadmill heads gently for the limits" {
  widest = each(Limits {}, Limits { max_speed: 2000, max_split: 2000, max_jolt: 1000 })
  expect check_supervised_game(widest, Setup { seed: each(1..5) }, seconds: 900) > 500
}

test "in long games with a therapist, no cooldown is shortened or slows the way to a limit" {
  (setup, cooldown) = (Setup { seed: each(1..4) }, each(2000, 10_000))
  expect check_supervised_game(Limits {}, setup, seconds: 600, cooldown: cooldown) > 500
}
