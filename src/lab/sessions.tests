// What keeps a game's session alive, how it ends, and when the next game may join.
import random
import ../deck { Setup }
import ../limits { Limits }
import ../protocol { Command, SlopeOrder }
import ../treadmill { Treadmill }
import ./lab { new_lab, walking_at }
import ./requests { any_command, at_liftoff, challenge, join, keyed, lab_key, request, speed }

type Ending = leave | silence | halt | sudden_stop

test "a repeated request gets the same verdict, and a late one isn't carried out" {
  var lab = new_lab()
  expect lab.machine.handle("game", request(speed(300, 300), 1, 5)).error is none
  expect lab.machine.handle("game", request(speed(900, 900), 1, 5)).error is none
  expect lab.machine.handle("game", request(speed(900, 900), 1, 4)).error == :stale
  for _ in 0..2 {
    expect lab.machine.handle("game", request(speed(9000, 0), 1, 6)).error == :over_speed_limit
  }

  lab.wait(90)
  expect lab.speeds() == (300, 300)
}

test "any new request keeps the session for another second, even one that's refused" {
  command: Command = each(
    :poll,
    speed(500, 500),
    speed(9000, 0),
    :slope(SlopeOrder { slope: 100 }),
    :slope(SlopeOrder { slope: 9000 }),
    challenge(:left, 100),
    challenge(:left, 9000),
  )

  var lab = walking_at(900, 900)
  lab.wait(99)
  expect lab.send(command).status is not none
  lab.wait(99)
  expect lab.send(:poll).error is none
  lab.wait(100)
  expect lab.send(:poll).error == :no_session
}

test "repeats and strangers don't keep the belts running" {
  var lab = walking_at(1000, 1000)
  for _ in 0..300 {
    _ = lab.machine.handle("game", request(:poll, 1, lab.seq))
    expect lab.machine.handle("rival", request(:poll, 1, lab.seq + 1)).error == :no_session
    _ = lab.machine.handle("game", join(1))
    if lab.speeds() != (0, 0) { expect lab.machine.handle("game", join(2)).error == :busy }
    lab.wait(1)
  }

  expect lab.speeds() == (0, 0)
}

test "after a second of silence the belts slow to rest, and the deck levels" {
  var lab = walking_at(1500, 1000)
  _ = lab.send(:slope(SlopeOrder { slope: 200 }))
  lab.wait(99)
  expect lab.speeds() == (1500, 1000)
  lab.wait(100)
  expect lab.speeds() == (1000, 500)
  expect lab.send(speed(1500, 1500)).error == :no_session
  lab.wait(200)
  expect lab.speeds() == (0, 0) and lab.motors().slope == 0
}

test "the next game may join once the belts have been at rest for 1,500 ms" {
  var lab = walking_at(500, 500)
  expect lab.machine.handle("game", join(1)).session == 1
  expect lab.machine.handle("rival", join(1)).error == :busy
  expect lab.send(:leave).error is none
  lab.wait(249)
  expect lab.machine.handle("game", join(1)).error == :no_session
  expect lab.machine.handle("game", join(2)).error == :busy
  lab.wait(1)
  expect lab.machine.handle("game", join(2)).session == 2
  expect lab.send(speed(500, 500)).error == :no_session
}

test "the joins of the latest 1,000 sessions are remembered, and an older one is taken as new" {
  var machine = Treadmill.new(Limits {}, cooldown: 0, setup: Setup {}, origin: 0, key: lab_key)
  for nonce in 1..=1001 {
    session = machine.handle("game", join(nonce)).session else panic("not free")
    expect machine.handle("rival", join(nonce)).error == :busy  // This takes up no room.
    expect machine.handle("game", request(:leave, session, 1)).error is none
  }

  for nonce in 2..=1001 {
    expect machine.handle("game", join(nonce)).error == :no_session
  }

  expect machine.handle("game", join(1)).session == 1002
  expect machine.handle("game", request(speed(500, 500), 1, 2)).error == :no_session
}

test "a game that joins as soon as it can isn't told of the last game's final step" {
  var lab = walking_at(500, 500)
  lab.play(each(0..150))  // The game may leave anywhere in the stride.
  _ = lab.send(:leave)
  lab.check_ramp(from: (500, 500), goal: (0, 0), ticks: 100)
  at_rest = lab.machine.time
  lab.join_when_free()
  waited = lab.machine.time - at_rest
  lab.play(200)
  expect lab.status().steps.is_empty() and waited == 1500

  // It hasn't moved the belts, so the next game needn't wait.
  _ = lab.send(:leave)
  expect lab.machine.handle("game", join(3)).session == 3
}

test "however a walk ends, the next game is told of no step from it" (
  limits: Limits,
  setup: Setup,
) {
  var lab = new_lab(limits, setup), rng = random.new(setup.seed)
  for ending in Ending.all {
    for _ in 0..5 {
      _ = lab.send(any_command(edit rng, limits))
      lab.play(rng.below(200))
    }

    match ending {
      :leave => _ = lab.send(:leave)
      :silence => {}
      :halt => {
        _ = lab.supervise(:halt(keyed()))
        _ = lab.supervise(:release(keyed()))
      }
      :sudden_stop => {
        _ = lab.send(at_liftoff(0, 0))
        while lab.speeds() != (0, 0) { lab.play(1) }

        _ = lab.send(:leave)
      }
    }

    lab.join_when_free()
    lab.play(200)
    expect lab.status().steps.is_empty()
  }
}
