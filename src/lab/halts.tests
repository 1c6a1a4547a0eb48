// The therapist's `halt` and `release`.
import ../protocol { Reply, SlopeOrder }
import ./lab { ramped, walking_at }
import ./requests { at_liftoff, challenge, join, keyed, lab_key, request, set_limits, speed }

test "a halt ends the session and stops the belts, and nobody joins until it's released" {
  var lab = walking_at(1000, 1000)
  reply = lab.supervise(:halt(keyed()))
  expect reply.error is none and reply.halted == true and reply.in_session == false
  expect lab.send(:poll).error == :no_session
  expect lab.machine.handle("game", join(1)).error == :no_session
  for tick in 0..350 {
    expect lab.speeds() == ramped(from: (1000, 1000), goal: (0, 0), tick)
    expect lab.machine.handle("game", join(8)) == Reply { nonce: 8, error: :halted }
    lab.wait(1)
  }

  expect lab.supervise(:release(keyed())).in_session == false
  expect lab.machine.handle("game", join(8)).session == 2
}

test "a halt drops all that's scheduled, and a release at once brings none of it back" {
  var lab = walking_at(900, 900)
  _ = lab.send(:slope(SlopeOrder { slope: 200 }))
  _ = lab.send(challenge(:right, 400))
  _ = lab.jolts_until(:running)
  _ = lab.send(at_liftoff(600, 600))
  expect lab.supervise(:watch(keyed())).status?.challenge == lab.report()
  expect lab.supervise(:halt(keyed())).status is some(status) and status.challenge is none
  _ = lab.supervise(:release(keyed()))
  for tick in 1..=260 {
    expect lab.machine.handle("game", join(8)).error == :busy
    expect lab.send(speed(900, 900)).error == :no_session
    lab.wait(1)
    expect lab.speeds() == ramped(from: (900, 1300), goal: (0, 0), tick)
  }

  expect lab.motors().slope == 0
}

test "after a halt, the deck goes on levelling once the belts have stopped" {
  var lab = walking_at(400, 400)
  _ = lab.send(:slope(SlopeOrder { slope: 600 }))
  lab.play(600)
  expect lab.supervise(:halt(keyed())).status?.slope == 600
  lab.check_ramp(from: (400, 400), goal: (0, 0), ticks: 80)
  expect lab.peek_status().slope == 520
  lab.check_steady((0, 0), ticks: 220)
  expect lab.peek_status().slope == 300
  lab.check_steady((0, 0), ticks: 300)
  expect lab.peek_status().slope == 0
}

test "a halt halts whatever its seq, and last_seq never goes down" {
  (last_seq, seq) = each((3, 3), (3, 2), (1 << 56, 1 << 56))
  var lab = walking_at(800, 800)
  _ = lab.machine.handle("therapist", request(set_limits(max_speed: 1000), seq: last_seq))
  reply = lab.machine.handle("therapist", request(:halt(keyed()), seq: seq))
  expect reply.error is none and reply.halted == true and reply.in_session == false
  expect reply.last_seq == last_seq
  lab.check_ramp(from: (800, 800), goal: (0, 0), ticks: 160)
}

test "it's no error to release when not halted, or to halt twice" {
  var lab = walking_at(500, 500)
  released = lab.supervise(:release(keyed()))
  expect released.error is none and released.in_session == true
  for _ in 0..2 { expect lab.supervise(:halt(keyed())).error is none }

  expect lab.supervise(:release(keyed(lab_key + 1))).error == :wrong_key
  expect lab.supervise(:watch(keyed())).halted == true
  expect lab.supervise(:release(keyed())).halted == false
}
