// Random games, in which each challenge is judged against a twin treadmill that gets none.
import random
import ../cooldown { Cooldown }
import ../deck { Setup }
import ../limit_rules
import ../limits { Limits, Speed }
import ../motors { Motors }
import ../plan { Plan }
import ../protocol { ChallengeState, Command }
import ../sides { Pair, Side, both }
import ./cooldown_model { CooldownModel }
import ./lab { Lab, new_lab }
import ./requests { any_command }

// A treadmill that gets the same speed requests, but no challenges. It has no cooldown of its own,
// and just isn't told of the liftoffs that should be passed over.
type Twin { plan: Plan = Plan.new(), motors: Motors }

// The latest challenge that was accepted, and what its report should say.
type Trial {
  side: Side = :left,
  change: Int = 0,
  has_had_room: Bool = true,  // the limits haven't squeezed it
  step: Int? = none,
  delivered: Int? = none,
}

type Judge {
  limits: Limits,
  twin: Twin,
  cooldowns: CooldownModel,
  trial: Trial = Trial {},
  asked_at_liftoff: Pair<Bool> = both(false),
}

// What happened in one tick.
type Played {
  was: ChallengeState?,
  state: ChallengeState?,
  before: Pair<Speed>,
  after: Pair<Speed>,
  usual: Pair<Speed>,  // the twin's speeds
  has_lifted: Bool,    // the challenged foot
  counts: Pair<Bool>,  // the liftoffs that no cooldown passed over
}

// Has the game send this, and takes note of it if it's accepted.
fn Judge.send(edit self, edit lab: Lab, command: Command) {
  was_slowed = lab.status().challenge?.state == :running and @trial.change < 0
  if lab.send(command).error is not none { return }
  if command is :challenge(order) { @trial = Trial { side: order.side, change: order.change } }
  if command is :speed(order) {
    @twin.plan.set_speeds(order, lab.motors())
    @asked_at_liftoff = both(order.at_liftoff)

    // A stop leaves a belt as slow as its challenge was making it, so the twin starts afresh.
    if was_slowed and lab.report().state == :canceled {
      @twin.plan = lab.plan() else panic("no game")
    }
  }
}

// Plays one tick on both treadmills. The twin starts from the real speeds unless a challenge is
// running.
fn Judge.play(edit self, edit lab: Lab) -> Played {
  was = lab.status().challenge?.state
  before = lab.motors().speeds
  was_down = lab.gait().contacts.at(@trial.side).is_down
  if was != :running { @twin.motors = lab.motors() }
  counts = @cooldowns.check_tick(edit lab)
  expect lab.send(:poll).error is none
  @twin.plan.drive(edit @twin.motors, counts, is_cooling: both(false), steps: lab.gait().steps)
  Played {
    was,
    state: lab.status().challenge?.state,
    before,
    after: lab.motors().speeds,
    usual: @twin.motors.speeds,
    has_lifted: was_down and not lab.gait().contacts.at(@trial.side).is_down,
    counts,
  }
}

// A challenge waits for the first liftoff that counts, and one that runs can only end as done.
fn Judge.check_timing(self, tick: Played) {
  if tick.was == :waiting {
    expect (tick.state != :waiting) == tick.counts.at(@trial.side)
  }

  if tick.was == :running { expect tick.state == :running or tick.state == :done }
}

fn Judge.check_report(edit self, edit lab: Lab, tick: Played) {
  side = @trial.side
  if tick.was == :running
      and lab.gait().steps.kept.last() is some(landed)
      and landed.side == side
      and landed.time == lab.machine.time {
    @trial.step = landed.number
    @trial.delivered = tick.after.at(side) - tick.usual.at(side)
  }

  report = lab.status().challenge
  expect report?.step == @trial.step and report?.delivered == @trial.delivered
}

fn is_near(speeds: Pair<Speed>, left: Int, right: Int) -> Bool {
  (speeds.left - left).abs() <= 5 and (speeds.right - right).abs() <= 5
}

// The belts differ from the twin's only from a challenge's opening jump to its closing one.
fn Judge.check_speeds(edit self, tick: Played) {
  is_change_due = tick.counts.at(@trial.side) and @asked_at_liftoff.at(@trial.side)
  if tick.state == :running {
    @check_added_speed(tick)
  } else if tick.was != :running {
    expect tick.after == tick.usual
  } else if tick.has_lifted and @trial.has_had_room and not is_change_due {
    expect is_near(tick.after, tick.usual.left, tick.usual.right)
  }
}

fn Judge.check_added_speed(edit self, tick: Played) {
  (side, change) = (@trial.side, @trial.change)
  var wanted: Pair<Int> = Pair { left: tick.usual.left, right: tick.usual.right }
  wanted.at(side) += change
  if limit_rules.speed_refusal(@limits, wanted.left, wanted.right) is not none {
    expect tick.was == :running  // It mustn't begin without room.
    @trial.has_had_room = false
  }

  // Even when the limits win, the belt is never changed the wrong way, or by too much.
  added = tick.after.at(side) - tick.usual.at(side)
  expect min(change, 0) <= added <= max(change, 0)
  if @trial.has_had_room { expect is_near(tick.after, wanted.left, wanted.right) }
}

// Unless a change at liftoff is waiting, no jump is larger than its challenge and one tick's ramp.
fn Judge.check_jumps(edit self, tick: Played) {
  for belt in Side.all {
    size = if belt == @trial.side { @trial.change.abs() } else { 0 }
    jump = (tick.after.at(belt) - tick.before.at(belt)).abs()
    expect @asked_at_liftoff.at(belt) or jump <= size + 5
    if tick.counts.at(belt) { @asked_at_liftoff.at(belt) = false }
  }
}

// Plays a game that mixes challenges with changes of speed. Returns how many challenges ran.
fn check_challenges(limits: Limits, seed: Int, seconds: Int, cooldown: Cooldown = 0) -> Int {
  var lab = new_lab(limits, Setup { seed }, cooldown), rng = random.new(seed), count = 0
  var judge = Judge {
    limits,
    twin: Twin { motors: Motors.new(limits) },
    cooldowns: CooldownModel { cooldown },
  }

  for _ in 0..seconds * 100 {
    judge.send(edit lab, if rng.chance(0.025) { any_command(edit rng, limits) } else { :poll })
    tick = judge.play(edit lab)
    judge.check_timing(tick)
    judge.check_report(edit lab, tick)
    judge.check_speeds(tick)
    judge.check_jumps(tick)
    if tick.was == :waiting and tick.state == :running { count += 1 }
  }

  count
}

test "a challenge adds its change to the speed that its belt would have had" (
  limits: Limits,
  seed: Int,
) {
  _ = check_challenges(limits, seed, seconds: 30)
}

test "each challenge adds its change in long games with the default limits" {
  expect check_challenges(Limits {}, seed: each(1..5), seconds: 400) > 30
}

test "with any cooldown, a challenge waits for a liftoff outside it, and then adds its change" (
  limits: Limits,
  seed: Int,
  cooldown: Cooldown,
) {
  _ = check_challenges(limits, seed, seconds: 30, cooldown: cooldown)
}

test "each challenge adds its change in long games with a cooldown" {
  cooldown = each(1205, 3000, 10_000)
  expect check_challenges(Limits {}, seed: each(1..4), seconds: 400, cooldown: cooldown) > 10
}
