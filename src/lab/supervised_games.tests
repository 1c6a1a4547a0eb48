// Random games in which the therapist keeps changing the limits and halting.
import random
import ../cooldown { Cooldown }
import ../deck { Setup }
import ../limit_rules
import ../limits { Limits, Speed }
import ../protocol { Command }
import ../sides { Pair, Side, both }
import ./cooldown_model { CooldownModel }
import ./lab { Lab, new_lab }
import ./requests { any_command, at_liftoff, join, keyed, set_limits, speed }

// A plain model of what a game and its therapist have asked for.
type Wishes {
  limits: Limits,
  is_halted: Bool = false,
  speeds: Pair<Int> = both(0),
  slope: Int = 0,
  may_jump: Bool = false,  // the game has asked for a jump since the latest lowering
  lowered_at: Int = 0,
}

// Has the therapist set some limits, now and then a little out of range.
fn Wishes.check_any_limits(edit self, edit lab: Lab, edit rng: random.Rng, widest: Limits) {
  ranges = [
    widest.max_speed,
    widest.max_split,
    widest.max_jolt,
    widest.max_uphill,
    widest.max_downhill,
  ]
  asked = ranges.map(top => if rng.chance(0.3) { some(rng.between(-10, top + 10)) } else { none })
  reply = lab.supervise(set_limits(asked[0], asked[1], asked[2], asked[3], asked[4]))
  for at, top in ranges {
    if asked[at] is some(limit) and not (0 <= limit <= top) {
      expect reply.error == :out_of_range
      return
    }
  }

  expect reply.error is none
  was = @limits
  @limits = Limits {
    max_speed: asked[0] else was.max_speed,
    max_split: asked[1] else was.max_split,
    max_jolt: asked[2] else was.max_jolt,
    max_uphill: asked[3] else was.max_uphill,
    max_downhill: asked[4] else was.max_downhill,
  }

  @slope = max(min(@slope, @limits.max_uphill), -@limits.max_downhill)
  for side in Side.all { @speeds.at(side) = min(@speeds.at(side), @limits.max_speed) }

  faster: Side = if @speeds.left > @speeds.right { :left } else { :right }
  @speeds.at(faster) = min(@speeds.at(faster), @speeds.at(faster.other()) + @limits.max_split)
  if @limits.max_speed < was.max_speed
      or @limits.max_split < was.max_split
      or @limits.max_jolt < was.max_jolt {
    @may_jump = false
    @lowered_at = lab.machine.time
  }
}

fn Wishes.are_settling(self, speeds: Pair<Speed>) -> Bool {
  limit_rules.speed_refusal(@limits, speeds.left, speeds.right) is not none
}

// Has the game send this, or try to join if its session has ended.
fn Wishes.check_command(edit self, edit lab: Lab, command: Command) {
  is_settling = @are_settling(lab.motors().speeds)
  error = lab.send(command).error
  if error == :no_session {
    self = Wishes { limits: @limits, is_halted: @is_halted, lowered_at: @lowered_at }
    reply = lab.machine.handle("game", join(lab.session + 1))
    expect (reply.error == :halted) == @is_halted
    if reply.session is some(session) { lab.session = session }
    return
  }

  is_stop = command == speed(0, 0) or command == at_liftoff(0, 0)
  expect not @is_halted
  expect (error == :settling)
    == (is_settling and not is_stop and command is :speed(_) | :challenge(_))
  if error is not none { return }
  if command is :slope(order) { @slope = order.slope }
  if command is :challenge(_) { @may_jump = true }
  if command is :speed(order) {
    @speeds = Pair { left: order.left, right: order.right }
    if order.at_liftoff and not is_settling { @may_jump = true }
  }
}

fn Wishes.check_tick(self, edit lab: Lab, edit cooldowns: CooldownModel) {
  before = lab.motors()
  _ = cooldowns.check_tick(edit lab)
  after = lab.motors()
  for side in Side.all {
    (from, to) = (before.speeds.at(side), after.speeds.at(side))
    expect to <= max(from, @limits.max_speed)
    expect to - after.speeds.at(side.other())
      <= max(from - before.speeds.at(side.other()), @limits.max_split)
    if @speeds == both(0) { expect to <= from }
    if not @may_jump { expect to == @speeds.at(side).clamp(from - 5, from + 5) }
    if (to - from).abs() > 5 {
      expect (to - from).abs() <= @limits.max_jolt
      expect not lab.walker().feet.at(side).is_planted
    }
  }

  expect after.slope == @slope.clamp(before.slope - 1, before.slope + 1)
  status = lab.supervise(:watch(keyed())).status else panic("no status")
  expect status.limits == @limits and status.settling == @are_settling(after.speeds)
  if status.settling { expect status.time - @lowered_at < 8000 }
}

// Plays a rough game in which the therapist keeps stepping in. Returns the ticks spent settling.
fn check_supervised_game(
  widest: Limits,
  setup: Setup,
  seconds: Int,
  cooldown: Cooldown = 0,
) -> Int {
  var lab = new_lab(widest, setup, cooldown), rng = random.new(setup.seed)
  var wishes = Wishes { limits: widest }, cooldowns = CooldownModel { cooldown }, settling = 0
  for _ in 0..seconds * 100 {
    if rng.chance(0.005) { wishes.check_any_limits(edit lab, edit rng, widest) }
    if rng.chance(0.003) {
      wishes.is_halted = rng.chance(0.1)
      _ = lab.supervise(if wishes.is_halted { :halt(keyed()) } else { :release(keyed()) })
    }

    command = if rng.chance(0.025) { any_command(edit rng, wishes.limits) } else { :poll }
    wishes.check_command(edit lab, command)
    wishes.check_tick(edit lab, edit cooldowns)
    if lab.motors().is_settling() { settling += 1 }
  }

  settling
}

test "whatever a game and its therapist send, the treadmill heads gently for the limits" (
  widest: Limits,
  setup: Setup,
) {
  _ = check_supervised_game(widest, setup, seconds: 30)
}

test "in long games with a therapist, the treadmill heads gently for the limits" {
  widest = each(Limits {}, Limits { max_speed: 2000, max_split: 2000, max_jolt: 1000 })
  expect check_supervised_game(widest, Setup { seed: each(1..5) }, seconds: 900) > 500
}

test "in long games with a therapist, no cooldown is shortened or slows the way to a limit" {
  (setup, cooldown) = (Setup { seed: each(1..4) }, each(2000, 10_000))
  expect check_supervised_game(Limits {}, setup, seconds: 600, cooldown: cooldown) > 500
}
