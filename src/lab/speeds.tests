// Changes of speed: which are refused, and how one that waits for a liftoff is made.
import ../protocol { SlopeOrder }
import ./lab { new_lab, walking_at }
import ./requests { at_liftoff, speed }

test "a request that's over a limit is refused, and the earlier one stands" {
  var lab = walking_at(1500, 800)
  expect lab.send(:slope(SlopeOrder { slope: -300 })).error is none
  expect lab.send(speed(1501, 1500)).error == :over_speed_limit
  expect lab.send(speed(0, -1)).error == :over_speed_limit
  expect lab.send(speed(Int.max_value(), Int.min_value())).error == :over_speed_limit
  expect lab.send(speed(799, 1500)).error == :over_split_limit
  expect lab.send(:slope(SlopeOrder { slope: 601 })).error == :over_slope_limit
  expect lab.send(:slope(SlopeOrder { slope: -301 })).error == :over_slope_limit
  lab.play(400)
  expect lab.speeds() == (1500, 800) and lab.motors().slope == -300
}

test "each belt takes its new speed when its own foot lifts" {
  var lab = walking_at(900, 900)
  expect lab.send(at_liftoff(1300, 700)).error is none
  jolts = lab.jolts(150)
  expect jolts.size == 2 and jolts.has((:left, 400)) and jolts.has((:right, -200))
  expect lab.jolts(500).is_empty() and lab.speeds() == (1300, 700)
}

test "a change that's too large for one jolt is finished gently" {
  var lab = walking_at(600, 600)
  _ = lab.send(at_liftoff(1300, 600))
  expect lab.jolts(300) == [(:left, 500)] and lab.speeds() == (1300, 600)
}

test "a later request replaces one that's waiting for a liftoff" {
  var lab = walking_at(900, 900)
  _ = lab.send(at_liftoff(1300, 1300))
  _ = lab.send(speed(800, 800))
  expect lab.jolts(300).is_empty() and lab.speeds() == (800, 800)
}

test "if no foot lifts for three seconds, the change is made gently" {
  var lab = new_lab()
  for _ in 0..299 {
    _ = lab.send(at_liftoff(400, 400))
    lab.wait(1)
  }

  expect lab.speeds() == (0, 0)
  expect lab.jolts(200).is_empty() and lab.speeds() == (400, 400)
}

test "after a request that doesn't wait for a liftoff, the three seconds start afresh" {
  var lab = new_lab()
  _ = lab.send(at_liftoff(400, 400))
  lab.check_steady((0, 0), ticks: 200)
  expect lab.send(speed(0, 0)).error is none
  lab.check_late_ramp(from: 0, goal: 400)
}
