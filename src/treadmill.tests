// The treadmill's tests are in lab/, by subject. These let them read its private state.
import random
import ./lab/lab { Lab, are_default_flags, new_lab, walking_at }
import ./lab/requests { at_liftoff, challenge, join, keyed, lab_key, request, set_limits, speed }
import ./limits { Speed }
import ./protocol { ChallengeOrder, SlopeOrder }
import ./walker { Body, Walker }

pub fn motors_of(machine: Treadmill) -> read Motors { machine.motors }

pub fn gait_of(machine: Treadmill) -> read Gait { machine.gait }

pub fn walker_of(machine: Treadmill) -> read Walker { machine.deck.walker }

// This is none if there's no session.
pub fn plan_of(machine: Treadmill) -> Plan? { machine.game?.plan }

pub fn status_of(machine: Treadmill, seen_step: Size) -> Status { machine.status(seen_step) }

test "after a second of silence the belts slow to rest, and the deck levels" {
  var lab = walking_at(1500, 1000)
  _ = lab.send(:slope(SlopeOrder { slope: 200 }))
  lab.wait(99)
  expect lab.speeds() == (1500, 1000)
  lab.wait(100)
  expect lab.speeds() == (1000, 500)
  expect lab.send(speed(1500, 1500)).error == :no_session
  lab.wait(200)
  expect lab.speeds() == (0, 0) and lab.motors().slope == 0
}

test "a repeated request gets the same verdict, and a late one isn't carried out" {
  var lab = new_lab()
  expect lab.machine.handle("game", request(speed(300, 300), 1, 5)).error is none
  expect lab.machine.handle("game", request(speed(900, 900), 1, 5)).error is none
  expect lab.machine.handle("game", request(speed(900, 900), 1, 4)).error == :stale
  for _ in 0..2 {
    expect lab.machine.handle("game", request(speed(9000, 0), 1, 6)).error == :over_speed_limit
  }

  lab.wait(90)
  expect lab.speeds() == (300, 300)
}

test "repeats and strangers don't keep the belts running" {
  var lab = walking_at(1000, 1000)
  for _ in 0..300 {
    _ = lab.machine.handle("game", request(:poll, 1, lab.seq))
    expect lab.machine.handle("rival", request(:poll, 1, lab.seq + 1)).error == :no_session
    _ = lab.machine.handle("game", join(1))
    if lab.speeds() != (0, 0) { expect lab.machine.handle("game", join(2)).error == :busy }
    lab.wait(1)
  }

  expect lab.speeds() == (0, 0)
}

test "any new request keeps the session for another second, even one that's refused" {
  command: Command = each(
    :poll,
    speed(500, 500),
    speed(9000, 0),
    :slope(SlopeOrder { slope: 100 }),
    :slope(SlopeOrder { slope: 9000 }),
    challenge(:left, 100),
    challenge(:left, 9000),
  )

  var lab = walking_at(900, 900)
  lab.wait(99)
  expect lab.send(command).status is not none
  lab.wait(99)
  expect lab.send(:poll).error is none
  lab.wait(100)
  expect lab.send(:poll).error == :no_session
}

test "the next game may join once the belts have been at rest for 1,500 ms" {
  var lab = walking_at(500, 500)
  expect lab.machine.handle("game", join(1)).session == 1
  expect lab.machine.handle("rival", join(1)).error == :busy
  expect lab.send(:leave).error is none
  lab.wait(249)
  expect lab.machine.handle("game", join(1)).error == :no_session
  expect lab.machine.handle("game", join(2)).error == :busy
  lab.wait(1)
  expect lab.machine.handle("game", join(2)).session == 2
  expect lab.send(speed(500, 500)).error == :no_session
}

test "a game that joins as soon as it can isn't told of the last game's final step" {
  var lab = walking_at(500, 500)
  lab.play(each(0..150))  // The game may leave anywhere in the stride.
  _ = lab.send(:leave)
  lab.check_ramp(from: 500, goal: 0)
  at_rest = lab.machine.time
  lab.join_when_free()
  waited = lab.machine.time - at_rest
  lab.play(200)
  expect lab.status().steps.is_empty() and waited == 1500

  // It hasn't moved the belts, so the next game needn't wait.
  _ = lab.send(:leave)
  expect lab.machine.handle("game", join(3)).session == 3
}

test "the joins of the latest 1,000 sessions are remembered, and an older one is taken as new" {
  var machine = Treadmill.new(Limits {}, cooldown: 0, setup: Setup {}, origin: 0, key: lab_key)
  for nonce in 1..=1001 {
    session = machine.handle("game", join(nonce)).session else panic("not free")
    expect machine.handle("rival", join(nonce)).error == :busy  // This takes up no room.
    expect machine.handle("game", request(:leave, session, 1)).error is none
  }

  for nonce in 2..=1001 {
    expect machine.handle("game", join(nonce)).error == :no_session
  }

  expect machine.handle("game", join(1)).session == 1002
  expect machine.handle("game", request(speed(500, 500), 1, 2)).error == :no_session
}

test "a walker who stands still takes no steps, however noisy the plates" {
  var lab = new_lab(setup: Setup { noise: 30 })
  lab.play(30_000)
  status = lab.status()
  expect status.last_step == 0 and status.feet_down == [:left, :right]
  expect status.position.abs() <= 2
}

test "the position keeps up with the walker as the belts start, stop and start again" {
  var lab = new_lab()
  for goal in [1200, 0, 1200] {
    _ = lab.send(speed(goal, goal))
    for _ in 0..800 {
      lab.play(1)
      expect lab.position_error() < 70.0
    }
  }
}

test "the position follows a walker who's still moving after a sudden stop" {
  setup = Setup { body: Body { mass: 30 }, noise: 30, seed: 199 }
  var lab = new_lab(Limits { max_jolt: 1000 }, setup)
  for time in 0..=9000 by 10 {
    if time == 1000 { _ = lab.send(speed(1000, 1000)) }
    if time == 6000 { _ = lab.send(at_liftoff(0, 0)) }
    if time == 7500 { expect (lab.status().position - 272).abs() < 70 }
    expect lab.position_error() < 70.0
    lab.play(1)
  }
}

test "the longest steps are measured in full, so a limp shows at top speed" {
  var lab = new_lab(Limits { max_speed: 2000 }, Setup { body: Body { limp: 100 } })
  expect lab.send(speed(2000, 2000)).error is none
  lab.play(1000)
  first = lab.status().last_step
  for _ in 0..6000 {
    seen_step = lab.status().last_step
    lab.wait(1)
    for step in lab.status(seen_step).steps {
      expect lab.length_error(step) < 20.0
      expect step.side is :right or step.length > 900
      feet = lab.walker().feet
      (left, right) = (feet.left.step_length, feet.right.step_length)
      symmetry = step.symmetry else panic("no symmetry")
      expect (F64(symmetry) - 1000.0 * (left - right) / (left + right)).abs() < 5.0
    }
  }

  expect lab.status().last_step - first > 120
}

test "a game that loses most of its replies still gets each step once" {
  var lab = walking_at(1200, 1200), numbers = List<Int>()
  for round in 0..300 {
    lab.wait(20)
    status = lab.status(seen_step: numbers.size)
    if round % 10 == 9 { numbers += status.steps.map(step => step.number) }
  }

  expect numbers.size > 100
  expect numbers == List.filled_by(lab.status().last_step, at => at + 1)
}

test "step numbers carry on in the next game, which isn't shown the earlier steps" {
  var lab = walking_at(800, 800)
  lab.wait(600)
  earlier = lab.gait().steps.count
  lab.session = lab.machine.handle("game", join(2)).session else panic("not free")
  expect earlier > 0 and lab.status().steps.is_empty()
  _ = lab.send(speed(800, 800))
  lab.play(300)
  expect lab.status().steps.first()?.number == earlier + 1
}

test "a repeated request gets the steps since its first reply, and none that it has seen" {
  var lab = walking_at(1000, 1000)
  seen_step = lab.status().last_step
  poll = Request { ..request(:poll, 1, lab.seq + 1), seen_step }
  expect lab.machine.handle("game", poll).status?.steps == []
  lab.wait(90)
  status = lab.machine.handle("game", poll).status else panic("no status")
  expect status.steps.first()?.number == seen_step + 1
  expect status.steps.last()?.number == status.last_step
}

// What a careless or hostile game might do. Its numbers run a little past every limit.
fn any_command(edit rng: random.Rng, limits: Limits) -> Command {
  one = rng.between(0, limits.max_speed + 50)
  other = if rng.chance(0.2) {
    one
  } else {
    one + rng.between(-limits.max_split - 50, limits.max_split + 50)
  }

  match rng.below(12) {
    0 => if rng.chance(0.5) { speed(0, 0) } else { at_liftoff(0, 0) }
    1 => :slope(SlopeOrder { slope: rng.between(-1600, 1600) })
    2..=3 => speed(one, other)
    4..=7 => at_liftoff(one, other)
    else =>
      challenge(Side.all[rng.below(2)], rng.between(-limits.max_jolt - 50, limits.max_jolt + 50))
  }
}

// README.md's bound on the error in a step's length, in mm. The time that a strike takes to detect
// varies, and meanwhile split belts carry the feet apart.
fn length_tolerance(limits: Limits, setup: Setup, speeds: Pair<Speed>) -> F64 {
  split = F64((speeds.left - speeds.right).abs())
  if are_default_flags(limits, setup) { 10.0 + split / 20.0 } else { 20.0 + split / 10.0 }
}

// A plain model of the cooldowns, which counts down the ms that each belt has left.
type CooldownModel { cooldown: Int, remaining: Pair<Int> = both(0) }

// Plays a tick, in which a belt that's cooling down may jump only to end its challenge. Returns
// which feet had a liftoff that wasn't passed over.
fn CooldownModel.check_tick(edit self, edit lab: Lab) -> Pair<Bool> {
  before = lab.motors().speeds
  contacts = lab.gait().contacts
  was = lab.plan()?.challenge
  lab.wait(1)
  var counts = both(false)
  for side in Side.all {
    has_lifted = contacts.at(side).is_down and not lab.gait().contacts.at(side).is_down
    edit remaining = @remaining.at(side)
    remaining -= 10
    counts.at(side) = has_lifted and remaining <= 0
    change = (lab.motors().speeds.at(side) - before.at(side)).abs()
    var allowed = 5
    if has_lifted and was is some(latest) and latest.side == side and latest.state is :running {
      expect lab.plan() is none or lab.peek_status().challenge?.state == :done
      allowed += latest.change.abs()
    }

    expect remaining <= 0 or change <= allowed
    if change > 5 { remaining = @cooldown }
  }

  counts
}

// Judges by the walker's real feet, which the treadmill can't see. Returns the number of jolts.
fn check_rough_game(limits: Limits, setup: Setup, seconds: Int, cooldown: Cooldown = 0) -> Int {
  var lab = new_lab(limits, setup, cooldown), rng = random.new(setup.seed)
  var cooldowns = CooldownModel { cooldown }
  var landings = List<Side>(), jolts = 0, quiet_until = 0
  for tick in 0..(seconds + 10) * 100 {
    if rng.chance(0.0005) { quiet_until = tick + rng.below(600) }
    if quiet_until <= tick < seconds * 100 {
      command = if rng.chance(0.015) { any_command(edit rng, limits) } else { :poll }
      if lab.send(command).error == :no_session
          and lab.machine.handle("game", join(lab.session + 1)).session is some(session) {
        lab.session = session
      }
    }

    before = lab.motors()
    feet_before = lab.walker().feet
    steps_before = lab.gait().steps.count
    _ = cooldowns.check_tick(edit lab)
    after = lab.motors()
    for step in lab.peek_status(steps_before).steps {
      expect lab.length_error(step) < length_tolerance(limits, setup, after.speeds)
    }

    for side in Side.all {
      is_planted = lab.walker().feet.at(side).is_planted
      if is_planted and not feet_before.at(side).is_planted { landings.push(side) }
      change = (after.speeds.at(side) - before.speeds.at(side)).abs()
      if change > 5 {
        expect not is_planted and change <= limits.max_jolt
        jolts += 1
      }
    }

    expect max(after.speeds.left, after.speeds.right) <= limits.max_speed
    expect (after.speeds.left - after.speeds.right).abs() <= limits.max_split
    expect -limits.max_downhill <= after.slope <= limits.max_uphill
    expect lab.walker().position.abs() < 1.0 and lab.position_error() < 70.0
  }

  expect lab.speeds() == (0, 0)
  expect lab.gait().steps.after(0, 1000).map(step => step.side) == landings
  jolts
}

test "no game jolts a planted foot, breaks a limit, loses or mismeasures a step, or loses the walker" (
  limits: Limits,
  setup: Setup,
) {
  _ = check_rough_game(limits, setup, seconds: 30)
}

test "rough games with the default flags are safe, and their steps are measured closely" (
  seed: Int,
) {
  _ = check_rough_game(Limits {}, Setup { seed }, seconds: 60)
}

test "rough games are safe with the widest limits and the noisiest plates" {
  limits = Limits {
    max_speed: 2000,
    max_split: 2000,
    max_jolt: 1000,
    max_uphill: 1500,
    max_downhill: 1500,
  }

  body = Body { mass: each(30, 200), limp: each(-200, 200) }
  expect check_rough_game(limits, Setup { body, noise: 30, seed: each(1..4) }, seconds: 400) > 100
}

test "rough games are safe with a cooldown, and can't shorten it" (cooldown: Cooldown, seed: Int) {
  _ = check_rough_game(Limits {}, Setup { seed }, seconds: 60, cooldown: cooldown)
}

// A treadmill that gets the same speed requests, but no challenges. It has no cooldown of its own,
// and just isn't told of the liftoffs that should be passed over.
type Twin { plan: Plan = Plan.new(), motors: Motors }

// Plays one tick on both, and returns the liftoffs that count. The twin starts from the real speeds
// unless a challenge is running.
fn Lab.play_with(edit self, edit twin: Twin, edit cooldowns: CooldownModel) -> Pair<Bool> {
  if @status().challenge?.state != :running { twin.motors = @motors() }
  counts = cooldowns.check_tick(edit self)
  expect @send(:poll).error is none
  twin.plan.drive(edit twin.motors, counts, is_cooling: both(false), steps: @gait().steps)
  counts
}

fn is_near(one: Pair<Int>, other: Pair<Speed>) -> Bool {
  Side.all.all(side => (one.at(side) - other.at(side)).abs() <= 5)
}

// Plays a game that mixes challenges with changes of speed, and judges each challenge by the twin.
// Returns how many of them ran.
fn check_challenges(limits: Limits, seed: Int, seconds: Int, cooldown: Cooldown = 0) -> Int {
  var lab = new_lab(limits, Setup { seed }, cooldown), rng = random.new(seed), count = 0
  var twin = Twin { motors: Motors.new(limits) }, cooldowns = CooldownModel { cooldown }
  var latest = ChallengeOrder { side: :left, change: 0 }, has_had_room = true
  var asked_at_liftoff = both(false), step: Int? = none, delivered: Int? = none
  for _ in 0..seconds * 100 {
    command = if rng.chance(0.025) { any_command(edit rng, limits) } else { :poll }
    was_slowed = lab.status().challenge?.state == :running and latest.change < 0
    if lab.send(command).error is none {
      if command is :challenge(order) {
        latest = order
        step = none
        delivered = none
      }

      if command is :speed(order) {
        twin.plan.set_speeds(order, lab.motors())
        asked_at_liftoff = both(order.at_liftoff)

        // A stop leaves a belt as slow as its challenge was making it, so the twin starts afresh.
        if was_slowed and lab.report().state == :canceled {
          twin.plan = lab.plan() else panic("no game")
        }
      }
    }

    was = lab.status().challenge?.state
    before = lab.motors().speeds
    was_down = lab.gait().contacts.at(latest.side).is_down
    counts = lab.play_with(edit twin, edit cooldowns)
    state = lab.status().challenge?.state
    after = lab.motors().speeds
    side = latest.side
    has_lifted = was_down and not lab.gait().contacts.at(side).is_down
    if was == :waiting { expect (state != :waiting) == counts.at(side) }

    usual = twin.motors.speeds
    if was == :running
        and lab.gait().steps.kept.last() is some(landed)
        and landed.side == side
        and landed.time == lab.machine.time {
      step = landed.number
      delivered = after.at(side) - usual.at(side)
    }

    report = lab.status().challenge
    expect report?.step == step and report?.delivered == delivered

    var wanted: Pair<Int> = Pair { left: usual.left, right: usual.right }
    if state == :running {
      if was == :waiting {
        count += 1
        has_had_room = true
      }

      wanted.at(side) += latest.change
      if protocol.speed_refusal(limits, wanted.left, wanted.right) is not none {
        expect was == :running
        has_had_room = false
      }

      // Even when the limits win, the belt is never changed the wrong way, or by too much.
      added = after.at(side) - usual.at(side)
      expect min(latest.change, 0) <= added <= max(latest.change, 0)
      if has_had_room { expect is_near(wanted, after) }
    } else if was != :running {
      expect after == usual
    } else {
      expect state == :done
      if has_lifted and has_had_room and not (counts.at(side) and asked_at_liftoff.at(side)) {
        expect is_near(wanted, after)
      }
    }

    for belt in Side.all {
      size = if belt == side { latest.change.abs() } else { 0 }
      expect asked_at_liftoff.at(belt) or (after.at(belt) - before.at(belt)).abs() <= size + 5
      if counts.at(belt) { asked_at_liftoff.at(belt) = false }
    }
  }

  count
}

test "a challenge adds its change to the speed that its belt would have had" (
  limits: Limits,
  seed: Int,
) {
  _ = check_challenges(limits, seed, seconds: 30)
}

test "each challenge adds its change in long games with the default limits" {
  expect check_challenges(Limits {}, seed: each(1..5), seconds: 400) > 30
}

test "with any cooldown, a challenge waits for a liftoff outside it, and then adds its change" (
  limits: Limits,
  seed: Int,
  cooldown: Cooldown,
) {
  _ = check_challenges(limits, seed, seconds: 30, cooldown: cooldown)
}

test "each challenge adds its change in long games with a cooldown" {
  cooldown = each(1205, 3000, 10_000)
  expect check_challenges(Limits {}, seed: each(1..4), seconds: 400, cooldown: cooldown) > 10
}

// A plain model of what a game and its therapist have asked for.
type Wishes {
  limits: Limits,
  is_halted: Bool = false,
  speeds: Pair<Int> = both(0),
  slope: Int = 0,
  may_jump: Bool = false,  // the game has asked for a jump since the latest lowering
  lowered_at: Int = 0,
}

// Has the therapist set some limits, now and then a little out of range.
fn Wishes.check_any_limits(edit self, edit lab: Lab, edit rng: random.Rng, widest: Limits) {
  ranges = [
    widest.max_speed,
    widest.max_split,
    widest.max_jolt,
    widest.max_uphill,
    widest.max_downhill,
  ]
  asked = ranges.map(top => if rng.chance(0.3) { some(rng.between(-10, top + 10)) } else { none })
  reply = lab.supervise(set_limits(asked[0], asked[1], asked[2], asked[3], asked[4]))
  for at, top in ranges {
    if asked[at] is some(limit) and not (0 <= limit <= top) {
      expect reply.error == :out_of_range
      return
    }
  }

  expect reply.error is none
  was = @limits
  @limits = Limits {
    max_speed: asked[0] else was.max_speed,
    max_split: asked[1] else was.max_split,
    max_jolt: asked[2] else was.max_jolt,
    max_uphill: asked[3] else was.max_uphill,
    max_downhill: asked[4] else was.max_downhill,
  }

  @slope = max(min(@slope, @limits.max_uphill), -@limits.max_downhill)
  for side in Side.all { @speeds.at(side) = min(@speeds.at(side), @limits.max_speed) }

  faster: Side = if @speeds.left > @speeds.right { :left } else { :right }
  @speeds.at(faster) = min(@speeds.at(faster), @speeds.at(faster.other()) + @limits.max_split)
  if @limits.max_speed < was.max_speed
      or @limits.max_split < was.max_split
      or @limits.max_jolt < was.max_jolt {
    @may_jump = false
    @lowered_at = lab.machine.time
  }
}

fn Wishes.are_settling(self, speeds: Pair<Speed>) -> Bool {
  protocol.speed_refusal(@limits, speeds.left, speeds.right) is not none
}

// Has the game send this, or try to join if its session has ended.
fn Wishes.check_command(edit self, edit lab: Lab, command: Command) {
  is_settling = @are_settling(lab.motors().speeds)
  error = lab.send(command).error
  if error == :no_session {
    self = Wishes { limits: @limits, is_halted: @is_halted, lowered_at: @lowered_at }
    reply = lab.machine.handle("game", join(lab.session + 1))
    expect (reply.error == :halted) == @is_halted
    if reply.session is some(session) { lab.session = session }
    return
  }

  is_stop = command == speed(0, 0) or command == at_liftoff(0, 0)
  expect not @is_halted
  expect (error == :settling)
    == (is_settling and not is_stop and command is :speed(_) | :challenge(_))
  if error is not none { return }
  if command is :slope(order) { @slope = order.slope }
  if command is :challenge(_) { @may_jump = true }
  if command is :speed(order) {
    @speeds = Pair { left: order.left, right: order.right }
    if order.at_liftoff and not is_settling { @may_jump = true }
  }
}

fn Wishes.check_tick(self, edit lab: Lab, edit cooldowns: CooldownModel) {
  before = lab.motors()
  _ = cooldowns.check_tick(edit lab)
  after = lab.motors()
  for side in Side.all {
    (from, to) = (before.speeds.at(side), after.speeds.at(side))
    expect to <= max(from, @limits.max_speed)
    expect to - after.speeds.at(side.other())
      <= max(from - before.speeds.at(side.other()), @limits.max_split)
    if @speeds == both(0) { expect to <= from }
    if not @may_jump { expect to == @speeds.at(side).clamp(from - 5, from + 5) }
    if (to - from).abs() > 5 {
      expect (to - from).abs() <= @limits.max_jolt
      expect not lab.walker().feet.at(side).is_planted
    }
  }

  expect after.slope == @slope.clamp(before.slope - 1, before.slope + 1)
  status = lab.supervise(:watch(keyed())).status else panic("no status")
  expect status.limits == @limits and status.settling == @are_settling(after.speeds)
  if status.settling { expect status.time - @lowered_at < 8000 }
}

// Plays a rough game in which the therapist keeps stepping in. Returns the ticks spent settling.
fn check_supervised_game(
  widest: Limits,
  setup: Setup,
  seconds: Int,
  cooldown: Cooldown = 0,
) -> Int {
  var lab = new_lab(widest, setup, cooldown), rng = random.new(setup.seed)
  var wishes = Wishes { limits: widest }, cooldowns = CooldownModel { cooldown }, settling = 0
  for _ in 0..seconds * 100 {
    if rng.chance(0.005) { wishes.check_any_limits(edit lab, edit rng, widest) }
    if rng.chance(0.003) {
      wishes.is_halted = rng.chance(0.1)
      _ = lab.supervise(if wishes.is_halted { :halt(keyed()) } else { :release(keyed()) })
    }

    command = if rng.chance(0.025) { any_command(edit rng, wishes.limits) } else { :poll }
    wishes.check_command(edit lab, command)
    wishes.check_tick(edit lab, edit cooldowns)
    if lab.motors().is_settling() { settling += 1 }
  }

  settling
}

test "whatever a game and its therapist send, the treadmill heads gently for the limits" (
  widest: Limits,
  setup: Setup,
) {
  _ = check_supervised_game(widest, setup, seconds: 30)
}

test "in long games with a therapist, the treadmill heads gently for the limits" {
  widest = each(Limits {}, Limits { max_speed: 2000, max_split: 2000, max_jolt: 1000 })
  expect check_supervised_game(widest, Setup { seed: each(1..5) }, seconds: 900) > 500
}

test "in long games with a therapist, no cooldown is shortened or slows the way to a limit" {
  (setup, cooldown) = (Setup { seed: each(1..4) }, each(2000, 10_000))
  expect check_supervised_game(Limits {}, setup, seconds: 600, cooldown: cooldown) > 500
}

type Ending = leave | silence | halt | sudden_stop

test "however a walk ends, the next game is told of no step from it" (
  limits: Limits,
  setup: Setup,
) {
  var lab = new_lab(limits, setup), rng = random.new(setup.seed)
  for ending in Ending.all {
    for _ in 0..5 {
      _ = lab.send(any_command(edit rng, limits))
      lab.play(rng.below(200))
    }

    match ending {
      :leave => _ = lab.send(:leave)
      :silence => {}
      :halt => {
        _ = lab.supervise(:halt(keyed()))
        _ = lab.supervise(:release(keyed()))
      }
      :sudden_stop => {
        _ = lab.send(at_liftoff(0, 0))
        while lab.speeds() != (0, 0) { lab.play(1) }

        _ = lab.send(:leave)
      }
    }

    lab.join_when_free()
    lab.play(200)
    expect lab.status().steps.is_empty()
  }
}

fn Lab.check_position(edit self, count: Int, bound: F64) {
  for _ in 0..count {
    @play(1)
    expect @position_error() < bound
  }
}

// Stops suddenly anywhere in the stride, and starts again before or after the walker stands.
fn check_sudden_stops(limits: Limits, setup: Setup, stops: Int) {
  bound = if are_default_flags(limits, setup) { 70.0 } else { 100.0 }  // These are README.md's.
  var lab = new_lab(limits, setup), rng = random.new(setup.seed)
  for _ in 0..stops {
    goal = rng.between(0, limits.max_speed)
    _ = lab.send(speed(goal, goal))
    lab.check_position(rng.below(500), bound)
    if rng.chance(0.5) { _ = lab.send(any_command(edit rng, limits)) }
    lab.check_position(rng.below(200), bound)
    _ = lab.send(at_liftoff(0, 0))
    while lab.speeds() != (0, 0) { lab.check_position(1, bound) }

    lab.check_position(rng.below(250), bound)
  }

  lab.check_position(1000, bound)
}

test "the position follows the walker through any sudden stops" (limits: Limits, setup: Setup) {
  check_sudden_stops(limits, setup, stops: 4)
}

test "with the default flags, the position stays within 70 mm through sudden stops" (seed: Int) {
  check_sudden_stops(Limits {}, Setup { seed }, stops: 8)
}

test "the position follows the lightest walker on the noisiest plates through the hardest stops" {
  limits =
    each(Limits { max_jolt: 1000 }, Limits { max_speed: 2000, max_split: 2000, max_jolt: 1000 })
  body = Body { mass: 30, limp: each(-200, 0, 200) }
  check_sudden_stops(limits, Setup { body, noise: 30, seed: body.limp }, stops: 300)
}
