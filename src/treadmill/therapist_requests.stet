// The therapist's requests: `watch`, `halt`, `release` and `set_limits`.
part of treadmill

fn Treadmill.answer_therapist(edit self, request: Request) -> Reply {
  seq = request.seq
  if not @therapist.has_key(request.command.value.key()) { return Reply { seq, error: :wrong_key } }
  error: Refusal? = match @therapist.classify(request) {
    :watching => none
    :to_obey => @obey_therapist(request)
    :repeat(verdict) => verdict
    :stale => :stale
  }

  Reply {
    seq,
    error,
    last_seq: @therapist.last_seq,
    halted: @therapist.has_halted,
    in_session: @game is not none,
    status: @status(request.seen_step),
  }
}

// Carries out a request, or returns why it's refused.
fn Treadmill.obey_therapist(edit self, request: Request) -> Refusal? {
  proved require @therapist.classify(request) is :to_obey

  spec were = @motors.limits
  var refusal: Refusal? = none
  match request.command.value {
    :halt(_) => {
      @game = none
      @therapist.halt()
    }
    :release(_) => @therapist.release()
    :set_limits(order) => refusal = set_limits(order, edit @motors, edit @game)
    else => {}
  }

  @therapist.record(request, refusal)
  @lowered_at =
    proof_only(if @motors.limits.is_tighter_on_belts(were) { @time } else { @lowered_at })
  refusal
}

// This isn't a method, since the treadmill's claims hold again only once the request is recorded.
fn set_limits(order: LimitsOrder, edit motors: Motors, edit in_charge: Game?) -> Refusal? {
  proved require if in_charge?.plan.challenge is some(latest) { latest.accounts_for(motors) }

  limits = limit_rules.new_limits(order, motors.limits, motors.widest) else return :out_of_range
  if edit in_charge is some(game) {
    game.plan.set_limits(edit motors, limits)
  } else {
    motors.set_limits(limits)
  }

  none
}

// The rule for a therapist's request. A wrong key changes nothing and is told nothing. The right
// one is told how things stand, and keeps no session alive.
spec fn Treadmill.has_answered_therapist(
  self,
  earlier: Treadmill,
  request: Request,
  reply: Reply,
) -> Bool {
  if earlier.therapist.has_sent(request.command.value) {
    @has_obeyed_therapist(earlier, request, reply.error)
      and @silence == earlier.silence
      and reply.seq == request.seq
      and reply.last_seq == @therapist.last_seq
      and reply.halted == @therapist.has_halted
      and reply.in_session == (@game is not none)
      and reply.status is some(status)
      and @is_shown_by(status, request.seen_step)
  } else {
    identical(self, earlier) and reply == Reply { seq: request.seq, error: :wrong_key }
  }
}

spec fn Treadmill.has_obeyed_therapist(
  self,
  earlier: Treadmill,
  request: Request,
  error: Refusal?,
) -> Bool {
  was = earlier.therapist
  has_new_seq = request.seq > was.last_seq
  has_used_seq = @therapist.last_seq == request.seq and @therapist.last_refusal == error
  has_same_limits = @motors.limits == earlier.motors.limits and @lowered_at == earlier.lowered_at
  match request.command.value {
    :watch(_) => error is none and identical(self, earlier)
    :halt(_) => error is none
      and @therapist.has_halted
      and @game is none
      and has_same_limits
      and if has_new_seq { has_used_seq } else { @therapist == was.halted() }
    :release(_) if has_new_seq => error is none
      and has_used_seq
      and @therapist.is_repeating(request)
      and not @therapist.has_halted
      and @game == earlier.game
      and has_same_limits
    :set_limits(order) if has_new_seq => has_used_seq
      and @therapist.is_repeating(request)
      and @therapist.has_halted == was.has_halted
      and if limit_rules.is_in_range(order, earlier.motors.widest) {
        error is none and @has_set_limits(earlier, order)
      } else {
        error == :out_of_range and @game == earlier.game and has_same_limits
      }

    // A repeat gets the verdict that it got before, and any other old request is stale.
    else => {
      is_repeat = request.seq == was.last_seq and was.is_repeating(request)
      identical(self, earlier) and error == if is_repeat { was.last_refusal } else { :stale }
    }
  }
}

// Just the limits that are named are set, and any game's plan is cut to fit them.
spec fn Treadmill.has_set_limits(self, earlier: Treadmill, order: LimitsOrder) -> Bool {
  were = earlier.motors.limits
  limit_rules.is_in_force(order, @motors.limits, were)
    and @lowered_at
      == (if @motors.limits.is_tighter_on_belts(were) { @time } else { earlier.lowered_at })
    and match earlier.game {
      none => @game is none
      some(was) => @game is some(game)
        and game.differs_only_in_plan(was)
        and game.plan.is_cut_from(was.plan, were, @motors.limits)
    }
}
