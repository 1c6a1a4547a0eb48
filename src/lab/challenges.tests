// Examples of challenges: alone, on a ramp, with a change at liftoff, and squeezed by the limits.
import ../protocol { ChallengeState, Command }
import ../sides { Side }
import ./lab { new_lab, walking_at }
import ./requests { at_liftoff, challenge, keyed, speed }

fn sizes_on(side: Side, jolts: [(Side, Int)]) -> List<Int> {
  jolts.filter(jolt => jolt.0 == side).map(jolt => jolt.1)
}

test "a challenge at steady speeds jumps there and back" {
  var lab = walking_at(900, 900)
  _ = lab.send(challenge(:right, -500))
  expect lab.jolts_until(:running) == [(:right, -500)] and lab.speeds() == (900, 400)
  expect lab.jolts_at_split(500) == [(:right, 500)] and lab.speeds() == (900, 900)
}

test "a challenge changes one belt for one footfall, and moves the walker" {
  side = each(Side.all)
  change = each(-500, 500)
  var lab = walking_at(900, 900), footfalls = 0, shift = 0
  seq = lab.send(challenge(side, change)).seq
  expect lab.report().state == :waiting
  for _ in 0..300 {
    was_planted = lab.walker().feet.at(side).is_planted
    lab.play(1)
    speeds = lab.motors().speeds
    expect speeds.at(side.other()) == 900 and [900, 900 + change].has(speeds.at(side))
    has_landed = lab.walker().feet.at(side).is_planted and not was_planted
    if has_landed and speeds.at(side) != 900 { footfalls += 1 }
    shift = max(shift, -change.sign() * lab.status().position)
  }

  expect footfalls == 1 and lab.speeds() == (900, 900) and shift > 80
  expect lab.report().state == :done and lab.report().seq == seq
}

test "a challenge can wait for a numbered step, and names the step that landed on it" {
  var lab = walking_at(1000, 1000)
  _ = lab.send(challenge(:left, 300, after_step: 21))  // a right step, after which the left lifts
  expect lab.jolts(1500) == [(:left, 300), (:left, -300)]
  expect lab.report().step == 22
}

test "a challenge that brings the walker to a stand still ends" {
  var lab = walking_at(300, 0)
  _ = lab.send(challenge(:left, -300))
  expect lab.jolts(700) == [(:left, -300)]
  expect lab.speeds() == (300, 0) and lab.report().state == :done
}

test "the therapist also sees what was delivered, which stands if the challenge is then canceled" {
  (command, state): (Command, ChallengeState) = each((:poll, :done), (speed(0, 0), :canceled))
  var lab = walking_at(900, 900)
  _ = lab.send(challenge(:right, -500))
  while lab.report().step is none { lab.play(1) }

  _ = lab.send(command)
  lab.play(200)
  report = lab.supervise(:watch(keyed())).status?.challenge
  expect report == lab.report() and report?.state == state and report?.delivered == -500
}

test "a challenge is refused if it's over a limit, if there's another, or if the belts are stopped" {
  var lab = walking_at(1400, 800)
  expect lab.send(challenge(:right, 501)).error == :over_jolt_limit
  expect lab.send(challenge(:right, Int.min_value())).error == :over_jolt_limit
  expect lab.send(challenge(:left, 101)).error == :over_speed_limit
  expect lab.send(challenge(:right, -101)).error == :over_split_limit
  expect lab.send(challenge(:right, -100)).error is none
  expect lab.send(challenge(:left, -100)).error == :challenge_in_progress
  _ = lab.send(speed(0, 0))
  expect lab.send(challenge(:left, 100)).error == :not_walking
}

test "a challenge that no longer fits when its moment comes is dropped" {
  var lab = walking_at(1000, 1000)
  _ = lab.send(challenge(:left, 400, after_step: 15))
  _ = lab.send(speed(1200, 1200))
  expect lab.jolts(1000).is_empty() and lab.report().state == :over_limits
}

test "a challenge is dropped if the other belt is heading out of its reach" {
  var lab = walking_at(1000, 1000)
  _ = lab.send(challenge(:right, 100))
  _ = lab.send(speed(300, 1000))
  expect lab.jolts_until(:over_limits).is_empty() and lab.speeds().0 > 400
}

test "a challenge rides on a ramp, and its end takes off only what it added" {
  var lab = walking_at(500, 500)
  _ = lab.send(speed(1500, 1500))
  _ = lab.send(challenge(:left, -50))
  expect lab.jolts_until(:running) == [(:left, -50 + 5)]  // The 5 is that tick's ramp.
  expect lab.jolts_at_split(-50) == [(:left, 50 + 5)] and lab.speeds().1 < 1500
  expect lab.jolts(300).is_empty() and lab.speeds() == (1500, 1500) and lab.report().state == :done
}

test "a challenge from rest has its full size when its step lands" {
  var lab = new_lab()
  _ = lab.send(speed(1000, 1000))
  _ = lab.send(challenge(:left, 200))
  while lab.report().step is none { lab.play(1) }

  (left, right) = lab.speeds()
  expect left - right == 200
  lab.play(300)
  expect lab.speeds() == (1000, 1000) and lab.report().state == :done
}

test "a ramp that's asked for during a challenge moves both belts" {
  var lab = walking_at(1000, 1000)
  _ = lab.send(challenge(:right, 100))
  expect lab.jolts_until(:running) == [(:right, 100)]
  _ = lab.send(speed(600, 600))
  expect lab.jolts_at_split(-100) == [(:right, -100)] and lab.speeds() == (600, 600)
}

test "a long ramp doesn't drop a challenge, even one of the largest size" {
  (goal, change) = each((1500, -100), (1000, 500))
  var lab = new_lab()
  _ = lab.send(speed(goal, goal))
  _ = lab.send(challenge(:left, change))
  expect lab.jolts_until(:running) == [(:left, min(change + 5, 500))]
  _ = lab.jolts_until(:done)
}

test "a change at liftoff is made in a challenge's opening jump" {
  var lab = walking_at(600, 600)
  lab.play(each(0, 70))  // Either foot may lift first.
  _ = lab.send(at_liftoff(800, 800))
  _ = lab.send(challenge(:left, 200))
  jolts = lab.jolts(400)
  expect sizes_on(:left, jolts) == [400, -200] and sizes_on(:right, jolts) == [200]
  expect lab.speeds() == (800, 800) and lab.report().state == :done
}

test "if a challenge and a change at liftoff are too much for one jump, only the change is made" {
  var lab = walking_at(600, 600)
  lab.play(each(0, 70))
  _ = lab.send(at_liftoff(1000, 1000))
  expect lab.send(challenge(:left, 200)).error is none
  jolts = lab.jolts(400)
  expect sizes_on(:left, jolts) == [400] and sizes_on(:right, jolts) == [400]
  expect lab.speeds() == (1000, 1000) and lab.report().state == :over_limits
}

test "a change at liftoff is made in the closing jump, and any excess is ramped" {
  (goal, jump) = each((1000, 100), (500, -400), (1300, 400), (200, -500))
  var lab = walking_at(600, 600)
  _ = lab.send(challenge(:left, 300))
  _ = lab.jolts_until(:running)
  _ = lab.send(at_liftoff(goal, 600))
  expect lab.jolts(400) == [(:left, jump)]
  expect lab.speeds() == (goal, 600) and lab.report().state == :done
}

test "a challenge is taken off even if the change that's due as it ends has to give way" {
  (start, change) = each((1000, 500), (1400, -500), (1000, 0), (1400, 0))
  var lab = walking_at(start, start)
  _ = lab.send(challenge(:left, change))
  _ = lab.jolts_until(:running)
  while lab.status().feet_down != [:left] { lab.play(1) }

  // The right foot has had its liftoff, so its belt is still heading for 100 when the left lifts.
  _ = lab.send(speed(100, 100))
  _ = lab.send(at_liftoff(1500, 1500))
  _ = lab.jolts_until(:done)

  // With no challenge, the two would have slowed together, and the change at liftoff would have
  // taken the left no higher than the split above 100.
  (left, right) = lab.speeds()
  expect left == max(right, 100 + 700)
  lab.play(400)
  expect lab.speeds() == (1500, 1500)
}

test "the limit on speed wins over a running challenge" {
  var lab = walking_at(1200, 1200)
  _ = lab.send(challenge(:left, 300))
  _ = lab.jolts_until(:running)
  _ = lab.send(speed(1400, 1400))
  lab.check_ramp(from: (1500, 1200), goal: (1500, 1400), ticks: 40)
  expect lab.jolts_until(:done) == [(:left, -100)] and lab.speeds() == (1400, 1400)
}

test "where a running challenge would break the split or go below 0, the limits win" {
  (change, asked, squeezed, jump) = each(
    (400, (600, 200), (900, 200), -300),
    (-400, (600, 1000), (200, 900), 400),
    (-400, (300, 300), (0, 300), 300),
  )

  var lab = walking_at(600, 600)
  _ = lab.send(challenge(:left, change))
  _ = lab.jolts_until(:running)
  _ = lab.send(speed(asked.0, asked.1))
  expect lab.jolts(100).is_empty() and lab.speeds() == squeezed
  expect lab.jolts(300) == [(:left, jump)]
  expect lab.speeds() == asked and lab.report().state == :done
}

test "a challenge that's squeezed to nothing is done, and has delivered nothing" {
  var lab = walking_at(1300, 1300)
  _ = lab.jolts_until_liftoff(:right)
  while lab.status().feet_down == [:left] { lab.play(1) }

  _ = lab.send(challenge(:left, 100))
  _ = lab.send(speed(1500, 1500))
  while lab.report().step is none { lab.play(1) }

  expect lab.speeds() == (1500, 1500)
  _ = lab.jolts_until(:done)
  expect lab.report().delivered == 0
}
