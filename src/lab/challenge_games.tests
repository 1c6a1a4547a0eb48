// Random games, in which each challenge is judged against a twin treadmill that gets none.
import random
import ../cooldown { Cooldown }
import ../deck { Setup }
import ../limits { Limits, Speed }
import ../motors { Motors }
import ../plan { Plan }
import ../protocol { ChallengeOrder }
import ../sides { Pair, Side, both }
import ./cooldown_model { CooldownModel }
import ./lab { Lab, new_lab }
import ./requests { any_command }

// A treadmill that gets the same speed requests, but no challenges. It has no cooldown of its own,
// and just isn't told of the liftoffs that should be passed over.
type Twin { plan: Plan = Plan.new(), motors: Motors }

// Plays one tick on both, and returns the liftoffs that count. The twin starts from the real speeds
// unless a challenge is running.
fn Lab.play_with(edit self, edit twin: Twin, edit cooldowns: CooldownModel) -> Pair<Bool> {
  if @status().challenge?.state != :running { twin.motors = @motors() }
  counts = cooldowns.check_tick(edit self)
  expect @send(:poll).error is none
  twin.plan.drive(edit twin.motors, counts, is_cooling: both(false), steps: @gait().steps)
  counts
}

fn is_near(one: Pair<Int>, other: Pair<Speed>) -> Bool {
  Side.all.all(side => (one.at(side) - other.at(side)).abs() <= 5)
}

// Plays a game that mixes challenges with changes of speed, and judges each challenge by the twin.
// Returns how many of them ran.
fn check_challenges(limits: Limits, seed: Int, seconds: Int, cooldown: Cooldown = 0) -> Int {
  var lab = new_lab(limits, Setup { seed }, cooldown), rng = random.new(seed), count = 0
  var twin = Twin { motors: Motors.new(limits) }, cooldowns = CooldownModel { cooldown }
  var latest = ChallengeOrder { side: :left, change: 0 }, has_had_room = true
  var asked_at_liftoff = both(false), step: Int? = none, delivered: Int? = none
  for _ in 0..seconds * 100 {
    command = if rng.chance(0.025) { any_command(edit rng, limits) } else { :poll }
    was_slowed = lab.status().challenge?.state == :running and latest.change < 0
    if lab.send(command).error is none {
      if command is :challenge(order) {
        latest = order
        step = none
        delivered = none
      }

      if command is :speed(order) {
        twin.plan.set_speeds(order, lab.motors())
        asked_at_liftoff = both(order.at_liftoff)

        // A stop leaves a belt as slow as its challenge was making it, so the twin starts afresh.
        if was_slowed and lab.report().state == :canceled {
          twin.plan = lab.plan() else panic("no game")
        }
      }
    }

    was = lab.status().challenge?.state
    before = lab.motors().speeds
    was_down = lab.gait().contacts.at(latest.side).is_down
    counts = lab.play_with(edit twin, edit cooldowns)
    state = lab.status().challenge?.state
    after = lab.motors().speeds
    side = latest.side
    has_lifted = was_down and not lab.gait().contacts.at(side).is_down
    if was == :waiting { expect (state != :waiting) == counts.at(side) }

    usual = twin.motors.speeds
    if was == :running
        and lab.gait().steps.kept.last() is some(landed)
        and landed.side == side
        and landed.time == lab.machine.time {
      step = landed.number
      delivered = after.at(side) - usual.at(side)
    }

    report = lab.status().challenge
    expect report?.step == step and report?.delivered == delivered

    var wanted: Pair<Int> = Pair { left: usual.left, right: usual.right }
    if state == :running {
      if was == :waiting {
        count += 1
        has_had_room = true
      }

      wanted.at(side) += latest.change
      if protocol.speed_refusal(limits, wanted.left, wanted.right) is not none {
        expect was == :running
        has_had_room = false
      }

      // Even when the limits win, the belt is never changed the wrong way, or by too much.
      added = after.at(side) - usual.at(side)
      expect min(latest.change, 0) <= added <= max(latest.change, 0)
      if has_had_room { expect is_near(wanted, after) }
    } else if was != :running {
      expect after == usual
    } else {
      expect state == :done
      if has_lifted and has_had_room and not (counts.at(side) and asked_at_liftoff.at(side)) {
        expect is_near(wanted, after)
      }
    }

    for belt in Side.all {
      size = if belt == side { latest.change.abs() } else { 0 }
      expect asked_at_liftoff.at(belt) or (after.at(belt) - before.at(belt)).abs() <= size + 5
      if counts.at(belt) { asked_at_liftoff.at(belt) = false }
    }
  }

  count
}

test "a challenge adds its change to the speed that its belt would have had" (
  limits: Limits,
  seed: Int,
) {
  _ = check_challenges(limits, seed, seconds: 30)
}

test "each challenge adds its change in long games with the default limits" {
  expect check_challenges(Limits {}, seed: each(1..5), seconds: 400) > 30
}

test "with any cooldown, a challenge waits for a liftoff outside it, and then adds its change" (
  limits: Limits,
  seed: Int,
  cooldown: Cooldown,
) {
  _ = check_challenges(limits, seed, seconds: 30, cooldown: cooldown)
}

test "each challenge adds its change in long games with a cooldown" {
  cooldown = each(1205, 3000, 10_000)
  expect check_challenges(Limits {}, seed: each(1..4), seconds: 400, cooldown: cooldown) > 10
}
