// A game's requests in its session, of which each seq is carried out once.
part of treadmill

fn Treadmill.answer_game(edit self, caller: Str, request: Request) -> Reply {
  seq = request.seq
  edit game = @game else return Reply { seq, error: :no_session }
  if game.caller != caller or game.session != request.session {
    return Reply { seq, error: :no_session }
  }

  if seq < game.last_seq { return Reply { seq, error: :stale } }
  seen_step = max(request.seen_step, game.steps_before)
  if seq == game.last_seq {
    return Reply { seq, error: game.last_refusal, status: @status(seen_step) }
  }

  error = game.obey(request, @motors)
  reply = Reply { seq, error, status: @status(seen_step) }
  @silence = 0
  if request.command.value is :leave { @game = none }
  reply
}
