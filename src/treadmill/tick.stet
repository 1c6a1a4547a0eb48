// What happens in one tick: the walker moves, the plates are read, and the motors run.
part of treadmill

pub fn Treadmill.tick(edit self) {
  claim @time == old @time + ticks.tick_ms and @silence == old @silence + 1

  // Each heel strike adds one step, for its own foot, and the earlier steps stay as they were.
  claim @gait.steps.count == old @gait.steps.count + landings(old @gait.contacts, @gait.contacts)
  claim @gait.steps.continues(old @gait.steps) and @gait.has_logged_landings(old @gait, @time)

  // Each plate is read once, so its recent readings are from that many ticks in a row.
  claim Deck.advance.calls.size == 1
  claim every side: Side {
    last Deck.advance returned readings
      and @gait.contacts.at(side).recent[0] == readings.at(side).force
  }

  claim every side: Side {
    every age in 1..contact.liftoff_ticks {
      @gait.contacts.at(side).recent[age] == (old @gait).contacts.at(side).recent[age - 1]
    }
  }

  // A belt changes suddenly only as its foot's liftoff is detected, on a plate that reads as empty.
  claim every side: Side {
    spec change = @motors.change_from(old @motors, side)
    spec plate = @gait.contacts.at(side)
    if change > gentle {
      change <= @motors.limits.max_jolt
        and (old @gait).contacts.at(side).is_down
        and not plate.is_down
        and every force in plate.recent { force <= contact.empty }
    }
  }

  // Unless the game asked for a change at liftoff, a jump is no larger than its challenge, plus one
  // tick's ramp.
  claim every side: Side {
    if old @game is some(game) and not game.plan.awaits_liftoff(side) {
      @motors.change_from(old @motors, side) <= game.plan.challenge_size(side) + gentle
    }
  }

  // If it did ask, that bound grows only by the distance to the speed that it asked for. Beside a
  // running challenge, the belt may instead head for the speed that it would have had.
  claim every side: Side {
    spec from = (old @motors).speeds.at(side)
    spec change = @motors.change_from(old @motors, side)
    if old @game is some(earlier) and @game is some(game) {
      spec asked = (earlier.plan.asked_speed(side) - from).abs()
      change <= asked + earlier.plan.challenge_size(side) + gentle
        or (earlier.plan.is_challenging(side.other())
          and game.plan.challenge is some(latest)
          and change <= (latest.unchallenged.speeds.at(side) - from).abs())
    }
  }

  // Once a stop is accepted, neither belt speeds up until a game asks for another speed.
  claim every side: Side {
    if @motors.speeds.at(side) > (old @motors).speeds.at(side) {
      old @game is some(game)
        and (game.plan.asked_speed(:left) > 0 or game.plan.asked_speed(:right) > 0)
    }
  }

  // Each jump starts its own belt's cooldown, and nothing else does.
  claim every side: Side {
    spec change = @motors.change_from(old @motors, side)
    @cooldowns.jumped_at.at(side)
      == if change > gentle { @time } else { (old @cooldowns).jumped_at.at(side) }
  }

  // Until the cooldown has passed, the walker gets no new jolt from that belt. It can only end its
  // challenge, by a jump that's no larger than that, whatever else the game has asked for.
  spec is_cooling = cooling(old @cooldowns, old @time + ticks.tick_ms)
  claim every side: Side {
    spec change = @motors.change_from(old @motors, side)
    if is_cooling.at(side) and change > gentle {
      old @game is some(earlier)
        and earlier.plan.is_challenging(side)
        and change <= earlier.plan.challenge_size(side) + gentle
        and @game?.plan.challenge?.state == :done
    }
  }

  // What's scheduled keeps to the detected liftoffs. So a change at liftoff ends with its liftoff,
  // and a challenge lasts for one footfall.
  claim if old @game is some(earlier) and @game is some(game) {
    spec has_lifted = liftoffs(old @gait.contacts, @gait.contacts)
    game.plan.follows(earlier.plan, old @motors, has_lifted, is_cooling, @gait.steps.count)
  }

  // The belts do what the game asked for, and a challenge with room to run adds all of its change.
  claim if old @game is some(earlier) and @game is some(game) {
    spec tick = Tick {
      earlier: earlier.plan,
      plan: game.plan,
      before: old @motors,
      after: @motors,
      has_lifted: liftoffs(old @gait.contacts, @gait.contacts),
      is_cooling,
    }

    tick.keeps_promises()
  }

  // Time can end a session, but only by silence, and it never makes an old request new again.
  claim (@game is none) == (old @game is none or @silence >= patience)
  claim @sessions == old @sessions and @therapist == old @therapist
  claim if @game is some(game) {
    old @game is some(earlier) and game.differs_only_in_plan(earlier)
  }

  // Nothing moves further outside a limit, or leaves it once inside. Settling belts never jump.
  claim @motors.limits == old @motors.limits and @lowered_at == old @lowered_at
  claim @motors.is_no_further_out(old @motors)
  claim if old @motors.is_settling() {
    every side: Side { @motors.change_from(old @motors, side) <= gentle }
  }

  claim @driven_at == if @game is none { old @driven_at } else { @time }
  claim @moved_at == if old @motors.is_at_rest() { old @moved_at } else { @time }

  // With no game, both belts slow down, and do it gently. The deck returns to level.
  claim if @game is none {
    @motors.slope == old @motors.slope - (old @motors.slope).sign()
  }

  claim if @game is none {
    every side: Side {
      @motors.speeds.at(side) == max((old @motors).speeds.at(side) - gentle, 0)
    }
  }

  @time = Size.of(@time + ticks.tick_ms) else panic("the server runs for under two million years")
  @silence += 1
  if @silence >= patience { @game = none }
  if not @motors.is_at_rest() { @moved_at = @time }
  readings = @deck.advance(@motors)
  has_lifted = @gait.observe(readings, @motors.speeds, @time)
  before = @motors.speeds
  if edit @game is some(game) {
    game.plan.drive(edit @motors, has_lifted, @cooldowns.cooling_at(@time), @gait.steps)
    @driven_at = proof_only(@time)
  } else {
    @motors.run(Demand {}, has_lifted)
  }

  @cooldowns.observe(before, @motors.speeds, @time)
}

// Which belts jumped less than a cooldown before this time.
spec fn cooling(cooldowns: Cooldowns, time: Int) -> Pair<Bool> {
  Pair {
    left: cooldowns.jumped_at.left is some(jump) and time < jump + cooldowns.length,
    right: cooldowns.jumped_at.right is some(jump) and time < jump + cooldowns.length,
  }
}
