// When a game may join, and what it starts with.
part of treadmill

// A join that's repeated, as when its reply was lost, gets its session for as long as that runs.
fn Treadmill.answer_join(edit self, caller: Str, nonce: Nonce) -> Reply {
  if @game is some(game) and game.caller == caller and game.nonce == nonce {
    return Reply { nonce, session: game.session, limits: @motors.limits }
  }

  if @sessions.remembers(caller, nonce) { return Reply { nonce, error: :no_session } }
  if @therapist.has_halted { return Reply { nonce, error: :halted } }
  if not @is_free() { return Reply { nonce, error: :busy } }

  session = @sessions.begin(caller, nonce)
  @game = Game.new(caller, nonce, session, steps_before: @gait.steps.count)
  @silence = 0
  Reply { nonce, session, limits: @motors.limits }
}

fn Treadmill.is_free(self) -> Bool {
  if @moved_at is some(moved) and @time - moved < changeover_ms { return false }
  @game is none and @motors.is_at_rest()
}

// The rule for a join. One that began the running session is given it again, one that's refused
// changes nothing, and any other begins a session.
spec fn Treadmill.has_answered_join(
  self,
  earlier: Treadmill,
  caller: Str,
  nonce: Nonce,
  reply: Reply,
) -> Bool {
  limits = @motors.limits
  if earlier.game is some(game) and game.caller == caller and game.nonce == nonce {
    identical(self, earlier) and reply == Reply { nonce, session: game.session, limits }
  } else if earlier.join_refusal(caller, nonce) is some(error) {
    identical(self, earlier) and reply == Reply { nonce, error }
  } else {
    @has_begun_session(earlier, caller, nonce)
      and reply == Reply { nonce, session: @sessions.last_number, limits }
  }
}

spec fn Treadmill.join_refusal(self, caller: Str, nonce: Nonce) -> Refusal? {
  if @sessions.remembers(caller, nonce) {
    :no_session
  } else if @therapist.has_halted {
    :halted
  } else if @game is not none or not @has_rested_for(1500) {
    :busy
  } else {
    none
  }
}

// Whether both belts are at rest, and neither has moved in the last so many ms.
spec fn Treadmill.has_rested_for(self, length: Int) -> Bool {
  @motors.is_at_rest() and if @moved_at is some(moved) { moved + length <= @time }
}

// A game starts with nothing scheduled. Its session has a number that's never used again, and its
// join is remembered, so an earlier game's requests stay dead.
spec fn Treadmill.has_begun_session(self, earlier: Treadmill, caller: Str, nonce: Nonce) -> Bool {
  @sessions.has_added(earlier.sessions, caller, nonce)
    and @silence == 0
    and @game is some(game)
    and game.caller == caller
    and game.nonce == nonce
    and game.session == @sessions.last_number
    and game.steps_before == @gait.steps.count
    and game.last_seq == 0
    and game.plan.asks_for_nothing()
}
