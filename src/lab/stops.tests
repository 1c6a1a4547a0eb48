// What a game's stop, 0/0, does to the belts' ramps and to a challenge.
import ../limits { Limits }
import ../protocol { ChallengeState }
import ./lab { jolted_from, new_lab, ramped_belt, walking_at }
import ./requests { at_liftoff, challenge, set_limits, speed }

test "a belt that was slowing goes on slowing while a stop waits, and the other holds its speed" {
  var lab = jolted_from(600, cooldown: 10_000)
  _ = lab.send(speed(500, 1200))
  lab.play(10)
  _ = lab.send(at_liftoff(0, 0))
  lab.check_ramp(from: (750, 850), goal: (500, 850), ticks: 299)
}

test "a stop that a cooldown holds back ends the ramp that was speeding the belts up" {
  var lab = jolted_from(100, cooldown: 10_000)
  _ = lab.send(speed(1500, 1500))
  lab.check_ramp(from: (300, 300), goal: (350, 350), ticks: 10)
  lab.check_late_ramp(from: 350, goal: 0)
}

test "a later request doesn't bring back a ramp that a stop has ended" {
  var lab = jolted_from(100, cooldown: 10_000)
  _ = lab.send(speed(1500, 1500))
  lab.check_ramp(from: (300, 300), goal: (350, 350), ticks: 10)
  _ = lab.send(at_liftoff(0, 0))
  lab.check_late_ramp(from: 350, goal: 600)
}

test "a change at liftoff that interrupts a stop doesn't jump past the speed that it asks for" {
  goal = each(1500, 1100)
  var lab = walking_at(1500, 1500)
  lab.play(each(0, 50))  // Either foot may lift first.
  _ = lab.send(speed(0, 0))
  _ = lab.send(at_liftoff(goal, goal))
  for _ in 0..400 {
    before = lab.motors().speeds
    for (side, change) in lab.jolts(1) {
      from = before.at(side)
      expect min(from, goal) <= from + change <= max(from, goal)
    }
  }

  expect lab.speeds() == (goal, goal)
}

test "a stop cancels a challenge, whether it's waiting or running" {
  state = each(ChallengeState.waiting, :running)
  var lab = walking_at(1000, 1000)
  _ = lab.send(challenge(:left, 400))
  while lab.report().state != state { lab.play(1) }

  _ = lab.send(speed(0, 0))
  expect lab.jolts(300).is_empty() and lab.speeds() == (0, 0) and lab.report().state == :canceled
}

test "a stop doesn't change the report of a challenge that's over" {
  var lab = walking_at(1000, 1000)
  _ = lab.send(challenge(:left, 400))
  lab.play(300)
  report = lab.report()
  _ = lab.send(speed(0, 0))
  expect report.state == :done and lab.report() == report
}

test "what a challenge has added is ramped off while a stop waits" {
  var lab = walking_at(700, 700, cooldown: 10_000)
  _ = lab.send(challenge(:left, 200))
  _ = lab.jolts_until(:running)
  _ = lab.send(at_liftoff(0, 0))
  for tick in 1..300 {
    lab.play(1)
    expect lab.speeds().0 == ramped_belt(from: 900, goal: 700, tick)
  }
}

test "a belt that a challenge has slowed stays slow while a stop waits" {
  var lab = walking_at(700, 700)
  _ = lab.send(challenge(:left, -500))
  _ = lab.jolts_until(:running)
  expect lab.send(at_liftoff(0, 0)).status?.challenge?.state == :canceled
  while lab.status().feet_down.has(:right) {
    expect lab.speeds() == (200, 700)
    lab.play(1)
  }

  lab.check_ramp(from: (200, 200), goal: (200, 0), ticks: 40)
  expect lab.jolts_until_liftoff(:left) == [(:left, -200)] and lab.speeds() == (0, 0)
}

test "a belt that was slowing under a challenge goes on slowing while a stop waits" {
  (change, lowest) = each((-500, 100), (-100, 600))
  var lab = walking_at(1000, 1000, cooldown: 10_000)
  _ = lab.send(challenge(:left, change))
  _ = lab.jolts_until(:running)
  _ = lab.send(speed(600, 600))
  lab.play(10)
  _ = lab.send(at_liftoff(0, 0))
  for tick in 1..300 {
    lab.play(1)
    expect lab.speeds().0 == ramped_belt(from: 950 + change, goal: lowest, tick)
  }
}

test "a belt that has given way during a stop doesn't speed up if the split's limit is raised" {
  var lab = walking_at(600, 600)
  _ = lab.supervise(set_limits(max_split: 100))
  _ = lab.jolts_until_liftoff(:left)
  _ = lab.send(at_liftoff(0, 0))
  _ = lab.jolts_until_liftoff(:right)
  lab.play(19)
  expect lab.speeds() == (500, 400)
  _ = lab.supervise(set_limits(max_split: 700))
  lab.play(10)
  expect lab.speeds() == (500, 350)
}

test "a stop while settling is ramped at once, even if it asks to wait for a liftoff" {
  var lab = walking_at(1400, 700)
  _ = lab.supervise(set_limits(max_split: 100))
  expect lab.send(each(speed(0, 0), at_liftoff(0, 0))).error is none
  lab.check_ramp(from: (1400, 700), goal: (0, 0), ticks: 300)
}

test "a stop at the last moment makes settling take longest, which is just under eight seconds" {
  var lab = new_lab(Limits { max_speed: 2000, max_split: 2000 })
  _ = lab.send(speed(2000, 0))
  lab.play(400)
  _ = lab.send(speed(2000, 2000))
  _ = lab.supervise(set_limits(max_split: 0))
  lab.play(399)
  _ = lab.send(speed(0, 0))
  lab.play(399)
  expect lab.status().settling
  lab.play(1)
  expect not lab.status().settling
}
