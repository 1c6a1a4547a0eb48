// How close the position that a game is told stays to the walker's real one.
import random
import ../deck { Setup }
import ../limits { Limits }
import ../walker { Body }
import ./lab { Lab, are_default_flags, new_lab }
import ./requests { any_command, at_liftoff, speed }

fn Lab.check_position(edit self, count: Int, bound: F64) {
  for _ in 0..count {
    @play(1)
    expect @position_error() < bound
  }
}

// Stops suddenly anywhere in the stride, and starts again before or after the walker stands.
fn check_sudden_stops(limits: Limits, setup: Setup, stops: Int) {
  bound = if are_default_flags(limits, setup) { 70.0 } else { 100.0 }  // These are README.md's.
  var lab = new_lab(limits, setup), rng = random.new(setup.seed)
  for _ in 0..stops {
    goal = rng.between(0, limits.max_speed)
    _ = lab.send(speed(goal, goal))
    lab.check_position(rng.below(500), bound)
    if rng.chance(0.5) { _ = lab.send(any_command(edit rng, limits)) }
    lab.check_position(rng.below(200), bound)
    _ = lab.send(at_liftoff(0, 0))
    while lab.speeds() != (0, 0) { lab.check_position(1, bound) }

    lab.check_position(rng.below(250), bound)
  }

  lab.check_position(1000, bound)
}

test "the position keeps up with the walker as the belts start, stop and start again" {
  var lab = new_lab()
  for goal in [1200, 0, 1200] {
    _ = lab.send(speed(goal, goal))
    for _ in 0..800 {
      lab.play(1)
      expect lab.position_error() < 70.0
    }
  }
}

test "the position follows a walker who's still moving after a sudden stop" {
  setup = Setup { body: Body { mass: 30 }, noise: 30, seed: 199 }
  var lab = new_lab(Limits { max_jolt: 1000 }, setup)
  for time in 0..=9000 by 10 {
    if time == 1000 { _ = lab.send(speed(1000, 1000)) }
    if time == 6000 { _ = lab.send(at_liftoff(0, 0)) }
    if time == 7500 { expect (lab.status().position - 272).abs() < 70 }
    expect lab.position_error() < 70.0
    lab.play(1)
  }
}

test "the position follows the walker through any sudden stops" (limits: Limits, setup: Setup) {
  check_sudden_stops(limits, setup, stops: 4)
}

test "with the default flags, the position stays within 70 mm through sudden stops" (seed: Int) {
  check_sudden_stops(Limits {}, Setup { seed }, stops: 8)
}

test "the position follows the lightest walker on the noisiest plates through the hardest stops" {
  limits =
    each(Limits { max_jolt: 1000 }, Limits { max_speed: 2000, max_split: 2000, max_jolt: 1000 })
  body = Body { mass: 30, limp: each(-200, 0, 200) }
  check_sudden_stops(limits, Setup { body, noise: 30, seed: body.limp }, stops: 300)
}
