// When a game may join, and what it starts with.
part of treadmill

// A join that's repeated, as when its reply was lost, gets its session for as long as that runs.
fn Treadmill.answer_join(edit self, caller: Str, nonce: Nonce) -> Reply {
  if @game is some(game) and game.caller == caller and game.nonce == nonce {
    return Reply { nonce, session: game.session, limits: @motors.limits }
  }

  if @sessions.remembers(caller, nonce) { return Reply { nonce, error: :no_session } }
  if @therapist.has_halted { return Reply { nonce, error: :halted } }
  if not @is_free() { return Reply { nonce, error: :busy } }

  session = @sessions.begin(caller, nonce)
  @game = Game.new(caller, nonce, session, steps_before: @gait.steps.count)
  @silence = 0
  Reply { nonce, session, limits: @motors.limits }
}

fn Treadmill.is_free(self) -> Bool {
  if @moved_at is some(moved) and @time - moved < changeover_ms { return false }
  @game is none and @motors.is_at_rest()
}

// Whether both belts are at rest, and neither has moved in the last so many ms.
spec fn Treadmill.has_rested_for(self, length: Int) -> Bool {
  @motors.is_at_rest() and if @moved_at is some(moved) { moved + length <= @time }
}
