// What a belt's cooldown holds back, and what it doesn't.
import ../protocol { ChallengeState, Command, SlopeOrder }
import ../sides { Side }
import ./lab { jolted_from, ramped, walking_at }
import ./requests { at_liftoff, challenge, keyed, set_limits, speed }

test "a change at liftoff waits for the first liftoff after its belt's cooldown" {
  (cooldown, passed_over) = each((2000, 1), (500, 0), (0, 0))
  var lab = jolted_from(800, cooldown)
  expect lab.send(at_liftoff(800, 800)).error is none
  for _ in 0..passed_over {
    expect lab.jolts_until_liftoff(:right).is_empty() and lab.speeds() == (1000, 1000)
  }

  expect lab.jolts_until_liftoff(:left) == [(:left, -200)]
  expect lab.jolts_until_liftoff(:right) == [(:right, -200)] and lab.speeds() == (800, 800)
}

test "a liftoff just as the cooldown ends is after it, and one a millisecond sooner isn't" {
  var trial = jolted_from(800, cooldown: 0)
  jumped_at = trial.machine.time
  _ = trial.jolts_until_liftoff(:right)
  stride = trial.machine.time - jumped_at

  (cooldown, reached) = each((stride, 800), (stride + 1, 1000))
  var lab = jolted_from(800, cooldown)
  _ = lab.jolts_until_liftoff(:left)
  _ = lab.send(at_liftoff(1000, 800))
  _ = lab.jolts_until_liftoff(:right)
  expect lab.machine.time == jumped_at + stride and lab.speeds() == (1000, reached)
}

test "each belt has its own cooldown, which only a change of more than 5 mm/s starts" {
  (right, jolts): (Int, List<(Side, Int)>) =
    each((800, [(:right, 200)]), (805, [(:right, 195)]), (806, []))
  var lab = walking_at(800, 800, cooldown: 5000)
  _ = lab.jolts_until_liftoff(:right)
  _ = lab.send(at_liftoff(1000, right))
  _ = lab.jolts_until_liftoff(:right)
  expect lab.speeds() == (1000, right)
  _ = lab.send(at_liftoff(1000, 1000))
  expect lab.jolts_until_liftoff(:right) == jolts
}

test "a change that a cooldown has held back for three seconds is ramped" {
  var lab = jolted_from(800, cooldown: 5000)
  lab.check_late_ramp(from: 1000, goal: 800)
}

test "a cooldown carries on into the next session" {
  var lab = jolted_from(600, cooldown: 10_000)
  expect lab.send(:leave).error is none
  lab.check_ramp(from: (800, 800), goal: (0, 0), ticks: 160)
  lab.join_when_free()
  _ = lab.send(speed(400, 400))
  lab.check_ramp(from: (0, 0), goal: (400, 400), ticks: 80)
  lab.check_late_ramp(from: 400, goal: 600)
}

test "a cooldown doesn't slow a ramp, a slope or the counting of steps" {
  var lab = jolted_from(800, cooldown: 5000)
  last_step = lab.status().last_step
  _ = lab.send(speed(800, 800))
  _ = lab.send(:slope(SlopeOrder { slope: 200 }))
  lab.check_ramp(from: (1000, 1000), goal: (800, 800), ticks: 40)
  expect lab.status().slope == 40
  lab.play(220)
  expect lab.status().last_step == last_step + 4
}

test "a halt, a lowered limit and silence act as promptly during a cooldown" {
  var lab = jolted_from(800, cooldown: 10_000)
  order: Command? = each(:halt(keyed()), set_limits(max_speed: 0), none)
  if order is some(command) { expect lab.supervise(command).error is none } else { lab.wait(99) }
  for tick in 1..=200 {
    lab.wait(1)
    expect lab.speeds() == ramped(from: (1000, 1000), goal: (0, 0), tick)
  }
}

test "a challenge stays waiting through a cooldown, and a stop still cancels it" {
  var lab = walking_at(800, 800, cooldown: 5000)
  _ = lab.send(at_liftoff(1000, 800))
  expect lab.jolts_until_liftoff(:left) == [(:left, 200)]
  expect lab.send(challenge(:left, 200)).error is none
  for _ in 0..2 { expect lab.jolts_until_liftoff(:left).is_empty() }

  expect lab.report().state == :waiting and lab.speeds() == (1000, 800)
  expect lab.send(challenge(:left, 200)).error == :challenge_in_progress
  expect lab.send(speed(0, 0)).status?.challenge?.state == :canceled
  lab.check_ramp(from: (1000, 800), goal: (0, 0), ticks: 200)
}

test "a challenge that's held back is checked against the speeds when its moment does come" {
  (goal, state, left) = each((1200, ChallengeState.running, 1500), (1201, :over_limits, 1201))
  var lab = jolted_from(800, cooldown: 3000)
  expect lab.send(challenge(:left, 300)).error is none
  _ = lab.send(speed(1400, 1400))  // This leaves it no room at the liftoffs that are passed over.
  for _ in 0..2 { expect lab.jolts_until_liftoff(:left).is_empty() }

  expect lab.report().state == :waiting
  _ = lab.send(speed(goal, goal))
  _ = lab.jolts_until_liftoff(:left)
  expect lab.report().state == state and lab.speeds() == (left, goal)
}

test "a challenge lasts for one footfall whatever the cooldown, which doesn't hold the other belt" {
  side = each(Side.all)
  change = each(-500, 500)
  var lab = walking_at(900, 900, cooldown: each(500, 2000, 10_000))
  for belt in [side, side.other()] {
    _ = lab.send(challenge(belt, change))
    expect lab.jolts_until_liftoff(belt) == [(belt, change)]
    expect lab.jolts_until_liftoff(belt) == [(belt, -change)] and lab.report().state == :done
  }
}

test "a closing jump in a cooldown makes no change at liftoff, and starts the cooldown afresh" {
  var lab = walking_at(800, 800, cooldown: 2000)
  _ = lab.send(challenge(:left, 200))
  expect lab.jolts_until_liftoff(:left) == [(:left, 200)]
  _ = lab.jolts_until_liftoff(:right)
  while lab.status().feet_down != [:left, :right] { lab.play(1) }

  _ = lab.send(at_liftoff(600, 800))
  expect lab.jolts_until_liftoff(:left) == [(:left, -200)] and lab.speeds() == (800, 800)
  expect lab.jolts_until_liftoff(:left).is_empty() and lab.speeds() == (800, 800)
  expect lab.jolts_until_liftoff(:left) == [(:left, -200)] and lab.speeds() == (600, 800)
}
