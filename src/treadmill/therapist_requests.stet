// The therapist's requests: `watch`, `halt`, `release` and `set_limits`.
part of treadmill

fn Treadmill.answer_therapist(edit self, key: Whole, request: Request) -> Reply {
  seq = request.seq
  if not @therapist.has_key(key) { return Reply { seq, error: :wrong_key } }
  error = if request.command.value is :watch(_) { none } else { @obey_therapist(request) }
  Reply {
    seq,
    error,
    last_seq: @therapist.last_seq,
    halted: @therapist.has_halted,
    in_session: @game is not none,
    status: @status(request.seen_step),
  }
}

fn Treadmill.obey_therapist(edit self, request: Request) -> Refusal? {
  command = request.command.value
  is_new = request.seq > @therapist.last_seq

  // Its seq never holds a halt back. A needless one does less harm than one that's ignored.
  if command is :halt(_) {
    @game = none
    @therapist.has_halted = true
    if is_new { @therapist.record(request.seq, command) }
    return none
  }

  if @therapist.is_repeating(request) { return @therapist.last_refusal }
  if not is_new { return :stale }

  if command is :release(_) {
    @therapist.has_halted = false
    @therapist.record(request.seq, command)
  }

  if command is :set_limits(order) { @set_limits(request.seq, order) }
  @therapist.last_refusal
}

fn Treadmill.set_limits(edit self, seq: Size, order: LimitsOrder) {
  limits = order.applied_to(@motors.limits, @motors.widest) else {
    @therapist.record(seq, :set_limits(order), refusal: :out_of_range)
    return
  }

  @therapist.record(seq, :set_limits(order))
  @lowered_at = proof_only(if limits.tighten_belts(@motors.limits) { @time } else { @lowered_at })
  if edit @game is some(game) {
    game.plan.set_limits(edit @motors, limits)
  } else {
    @motors.set_limits(limits)
  }
}
