// The therapist's requests: `watch`, `halt`, `release` and `set_limits`.
part of treadmill

fn Treadmill.answer_therapist(edit self, key: Whole, request: Request) -> Reply {
  seq = request.seq
  if not @therapist.has_key(key) { return Reply { seq, error: :wrong_key } }
  error = if request.command.value is :watch(_) { none } else { @obey_therapist(request) }
  Reply {
    seq,
    error,
    last_seq: @therapist.last_seq,
    halted: @therapist.has_halted,
    in_session: @game is not none,
    status: @status(request.seen_step),
  }
}

fn Treadmill.obey_therapist(edit self, request: Request) -> Refusal? {
  command = request.command.value
  is_new = request.seq > @therapist.last_seq

  // Its seq never holds a halt back. A needless one does less harm than one that's ignored.
  if command is :halt(_) {
    @game = none
    @therapist.has_halted = true
    if is_new { @therapist.record(request.seq, command) }
    return none
  }

  if @therapist.is_repeating(request) { return @therapist.last_refusal }
  if not is_new { return :stale }

  if command is :release(_) {
    @therapist.has_halted = false
    @therapist.record(request.seq, command)
  }

  if command is :set_limits(order) { @set_limits(request.seq, order) }
  @therapist.last_refusal
}

fn Treadmill.set_limits(edit self, seq: Size, order: LimitsOrder) {
  limits = order.applied_to(@motors.limits, @motors.widest) else {
    @therapist.record(seq, :set_limits(order), refusal: :out_of_range)
    return
  }

  @therapist.record(seq, :set_limits(order))
  @lowered_at = proof_only(if limits.tighten_belts(@motors.limits) { @time } else { @lowered_at })
  if edit @game is some(game) {
    game.plan.set_limits(edit @motors, limits)
  } else {
    @motors.set_limits(limits)
  }
}

// The rule for a therapist's request. A wrong key changes nothing and is told nothing. The right
// one is told how things stand, and keeps no session alive.
spec fn Treadmill.has_answered_therapist(
  self,
  earlier: Treadmill,
  request: Request,
  reply: Reply,
) -> Bool {
  if earlier.therapist.has_sent(request.command.value) {
    @has_obeyed_therapist(earlier, request, reply.error)
      and @silence == earlier.silence
      and reply.seq == request.seq
      and reply.last_seq == @therapist.last_seq
      and reply.halted == @therapist.has_halted
      and reply.in_session == (@game is not none)
      and reply.status is some(status)
      and @is_shown_by(status, request.seen_step)
  } else {
    identical(self, earlier) and reply == Reply { seq: request.seq, error: :wrong_key }
  }
}

spec fn Treadmill.has_obeyed_therapist(
  self,
  earlier: Treadmill,
  request: Request,
  error: Refusal?,
) -> Bool {
  was = earlier.therapist
  has_new_seq = request.seq > was.last_seq
  has_used_seq = @therapist.last_seq == request.seq and @therapist.last_refusal == error
  has_same_limits = @motors.limits == earlier.motors.limits and @lowered_at == earlier.lowered_at
  match request.command.value {
    :watch(_) => error is none and identical(self, earlier)
    :halt(_) => error is none
      and @therapist.has_halted
      and @game is none
      and has_same_limits
      and if has_new_seq { has_used_seq } else { @therapist == was.halted() }
    :release(_) if has_new_seq => error is none
      and has_used_seq
      and @therapist.is_repeating(request)
      and not @therapist.has_halted
      and @game == earlier.game
      and has_same_limits
    :set_limits(order) if has_new_seq => has_used_seq
      and @therapist.is_repeating(request)
      and @therapist.has_halted == was.has_halted
      and if order.is_in_range(earlier.motors.widest) {
        error is none and @has_set_limits(earlier, order)
      } else {
        error == :out_of_range and @game == earlier.game and has_same_limits
      }

    // A repeat gets the verdict that it got before, and any other old request is stale.
    else => {
      is_repeat = request.seq == was.last_seq and was.is_repeating(request)
      identical(self, earlier) and error == if is_repeat { was.last_refusal } else { :stale }
    }
  }
}

// Just the limits that are named are set, and any game's plan is cut to fit them.
spec fn Treadmill.has_set_limits(self, earlier: Treadmill, order: LimitsOrder) -> Bool {
  were = earlier.motors.limits
  order.has_set(@motors.limits, were)
    and @lowered_at == (if @motors.limits.tighten_belts(were) { @time } else { earlier.lowered_at })
    and match earlier.game {
      none => @game is none
      some(was) => @game is some(game)
        and game.differs_only_in_plan(was)
        and game.plan.is_cut_from(was.plan, were, @motors.limits)
    }
}
