// What the therapist's `set_limits` does to a game, and how the belts settle inside a lowered
// limit.
import ../limits { Limits }
import ../protocol { SlopeOrder }
import ./lab { ramped, walking_at }
import ./requests { at_liftoff, challenge, join, keyed, request, set_limits, speed }

test "what a game asked for is cut to fit new limits, which outlast its session and a halt" {
  var lab = walking_at(1400, 700)
  _ = lab.send(:slope(SlopeOrder { slope: 500 }))
  lab.play(500)
  lowered = Limits {
    max_speed: 1000,
    max_split: 100,
    max_jolt: 500,
    max_uphill: 200,
    max_downhill: 300,
  }

  reply = lab.supervise(set_limits(max_speed: 1000, max_split: 100, max_uphill: 200))
  expect reply.error is none and reply.status?.limits == lowered
  for tick in 0..400 {
    status = lab.status()
    expect (status.left, status.right) == ramped(from: (1400, 700), goal: (800, 700), tick)
    expect status.slope == max(500 - tick, 200) and status.limits == lowered
    expect status.settling == (tick < 120)
    lab.wait(1)
  }

  _ = lab.send(:leave)
  _ = lab.supervise(:halt(keyed()))
  _ = lab.supervise(:release(keyed()))
  lab.wait(160 + 150)
  expect lab.machine.handle("game", join(2)).limits == lowered
}

test "raising a limit brings back nothing that was cut or canceled" {
  var lab = walking_at(1200, 1200)
  _ = lab.send(:slope(SlopeOrder { slope: -300 }))
  _ = lab.send(challenge(:left, 200))
  _ = lab.supervise(set_limits(max_speed: 800, max_downhill: 100))
  expect lab.supervise(set_limits(max_speed: 1500, max_downhill: 300)).status?.limits == Limits {}
  expect lab.jolts(400).is_empty() and lab.speeds() == (800, 800)
  expect lab.status().slope == -100 and lab.report().state == :canceled
}

test "lowering a limit on the belts at all cancels a challenge, and ramps off what it added" {
  var lab = walking_at(900, 900)
  _ = lab.send(challenge(:right, 400))
  _ = lab.jolts_until(:running)
  command = each(
    set_limits(max_jolt: 100),
    set_limits(max_jolt: 499),
    set_limits(max_speed: 1499),
    set_limits(max_split: 699),
  )
  expect lab.supervise(command).status?.challenge?.state == :canceled
  for tick in 0..300 {
    expect lab.speeds() == ramped(from: (900, 1300), goal: (900, 900), tick)
    expect not lab.status().settling
    lab.play(1)
  }
}

test "a lowered limit cancels a challenge even if the same request raises another" {
  var lab = walking_at(900, 900)
  expect lab.supervise(set_limits(max_speed: 1400)).error is none
  _ = lab.send(challenge(:right, 400))
  _ = lab.jolts_until(:running)
  expect lab.supervise(set_limits(max_speed: 1500, max_jolt: 499)).error is none
  for tick in 0..300 {
    report = lab.report()
    expect report.state == :canceled and report.step is none and report.delivered is none
    expect lab.speeds() == ramped(from: (900, 1300), goal: (900, 900), tick)
    expect not lab.status().settling
    lab.play(1)
  }
}

test "if no limit on the belts goes down, a challenge and a change at liftoff carry on" {
  var lab = walking_at(900, 900)
  _ = lab.send(challenge(:right, 400))
  _ = lab.jolts_until(:running)
  expect lab.supervise(set_limits(max_jolt: 500, max_uphill: 0)).error is none
  expect lab.jolts(300) == [(:right, -400)] and lab.report().state == :done
  _ = lab.send(at_liftoff(1200, 900))
  expect lab.supervise(set_limits()).error is none
  expect lab.jolts(300) == [(:left, 300)]
}

test "a game can use a limit that's raised while its challenge runs" {
  var lab = walking_at(900, 900)
  _ = lab.supervise(set_limits(max_speed: 1000))
  _ = lab.send(challenge(:left, 100))
  _ = lab.jolts_until(:running)
  _ = lab.supervise(set_limits(max_speed: 1500))
  expect lab.send(speed(1200, 1200)).error is none
  expect lab.jolts_at_split(100) == [(:left, -100)] and lab.speeds() == (1200, 1200)
}

test "a lowered limit turns a change that's waiting for a liftoff into a ramp" {
  var lab = walking_at(600, 600)
  _ = lab.send(at_liftoff(1100, 1100))
  _ = lab.supervise(set_limits(max_speed: 900))
  lab.check_ramp(from: (600, 600), goal: (900, 900), ticks: 300)
}

test "if only one belt has made its change, it's the speeds that were asked for that are cut" {
  var lab = walking_at(600, 600)
  lab.play(each(0, 70))  // Either foot may lift first.
  _ = lab.send(at_liftoff(1100, 1100))
  while lab.speeds() == (600, 600) { lab.play(1) }

  _ = lab.supervise(set_limits(max_split: 100))
  expect lab.jolts(100).is_empty() and lab.speeds() == (1100, 1100)
}

test "a game can't change speed until the belts have settled inside a lowered limit" {
  var lab = walking_at(1200, 1200)
  expect lab.supervise(set_limits(max_speed: 800)).status?.settling == true
  for tick in 0..80 {
    expect lab.speeds() == ramped(from: (1200, 1200), goal: (800, 800), tick)
    expect lab.status().settling
    expect lab.send(speed(600, 600)).error == :settling
    expect lab.send(speed(900, 900)).error == :settling
    lab.wait(1)
  }

  repeated = lab.machine.handle("game", request(speed(900, 900), 1, lab.seq))
  expect repeated.error == :settling and repeated.status?.settling == false
  expect lab.send(speed(900, 900)).error == :over_speed_limit
  expect lab.supervise(set_limits(max_speed: 1500)).error is none
  lab.play(300)
  expect lab.speeds() == (800, 800)
  refused = lab.supervise(set_limits(max_speed: 1501, max_jolt: 100))
  expect refused.error == :out_of_range and refused.status?.limits == Limits {}
  expect refused.last_seq == refused.seq
}

test "settling comes ahead of other reasons to refuse, and still keeps the session alive" {
  command = each(speed(9000, 0), at_liftoff(0, 1), challenge(:left, 0), challenge(:left, 9000))
  var lab = walking_at(1200, 1200)
  _ = lab.supervise(set_limits(max_speed: 0))
  expect lab.send(:slope(SlopeOrder { slope: 100 })).error is none
  for _ in 0..3 {
    expect lab.send(command).error == :settling
    lab.wait(99)
  }

  expect lab.status().slope == 100
}
