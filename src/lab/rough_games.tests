// Random games by a careless or hostile player, which must never harm or mismeasure the walker.
import random
import ../cooldown { Cooldown }
import ../deck { Setup }
import ../limits { Limits, Speed }
import ../sides { Pair, Side }
import ../walker { Body }
import ./cooldown_model { CooldownModel }
import ./lab { are_default_flags, new_lab }
import ./requests { any_command, join }

// README.md's bound on the error in a step's length, in mm. The time that a strike takes to detect
// varies, and meanwhile split belts carry the feet apart.
fn length_tolerance(limits: Limits, setup: Setup, speeds: Pair<Speed>) -> F64 {
  split = F64((speeds.left - speeds.right).abs())
  if are_default_flags(limits, setup) { 10.0 + split / 20.0 } else { 20.0 + split / 10.0 }
}

// Judges by the walker's real feet, which the treadmill can't see. Returns the number of jolts.
fn check_rough_game(limits: Limits, setup: Setup, seconds: Int, cooldown: Cooldown = 0) -> Int {
  var lab = new_lab(limits, setup, cooldown), rng = random.new(setup.seed)
  var cooldowns = CooldownModel { cooldown }
  var landings = List<Side>(), jolts = 0, quiet_until = 0
  for tick in 0..(seconds + 10) * 100 {
    if rng.chance(0.0005) { quiet_until = tick + rng.below(600) }
    if quiet_until <= tick < seconds * 100 {
      command = if rng.chance(0.015) { any_command(edit rng, limits) } else { :poll }
      if lab.send(command).error == :no_session
          and lab.machine.handle("game", join(lab.session + 1)).session is some(session) {
        lab.session = session
      }
    }

    before = lab.motors()
    feet_before = lab.walker().feet
    steps_before = lab.gait().steps.count
    _ = cooldowns.check_tick(edit lab)
    after = lab.motors()
    for step in lab.peek_status(steps_before).steps {
      expect lab.length_error(step) < length_tolerance(limits, setup, after.speeds)
    }

    for side in Side.all {
      is_planted = lab.walker().feet.at(side).is_planted
      if is_planted and not feet_before.at(side).is_planted { landings.push(side) }
      change = (after.speeds.at(side) - before.speeds.at(side)).abs()
      if change > 5 {
        expect not is_planted and change <= limits.max_jolt
        jolts += 1
      }
    }

    expect max(after.speeds.left, after.speeds.right) <= limits.max_speed
    expect (after.speeds.left - after.speeds.right).abs() <= limits.max_split
    expect -limits.max_downhill <= after.slope <= limits.max_uphill
    expect lab.walker().position.abs() < 1.0 and lab.position_error() < 70.0
  }

  expect lab.speeds() == (0, 0)
  expect lab.gait().steps.after(0, 1000).map(step => step.side) == landings
  jolts
}

test "no game jolts a planted foot, breaks a limit, loses or mismeasures a step, or loses the walker" (
  limits: Limits,
  setup: Setup,
) {
  _ = check_rough_game(limits, setup, seconds: 30)
}

test "rough games with the default flags are safe, and their steps are measured closely" (
  seed: Int,
) {
  _ = check_rough_game(Limits {}, Setup { seed }, seconds: 60)
}

test "rough games are safe with the widest limits and the noisiest plates" {
  limits = Limits {
    max_speed: 2000,
    max_split: 2000,
    max_jolt: 1000,
    max_uphill: 1500,
    max_downhill: 1500,
  }

  body = Body { mass: each(30, 200), limp: each(-200, 200) }
  expect check_rough_game(limits, Setup { body, noise: 30, seed: each(1..4) }, seconds: 400) > 100
}

test "rough games are safe with a cooldown, and can't shorten it" (cooldown: Cooldown, seed: Int) {
  _ = check_rough_game(Limits {}, Setup { seed }, seconds: 60, cooldown: cooldown)
}
