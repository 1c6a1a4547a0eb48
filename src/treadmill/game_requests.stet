// A game's requests in its session, of which each seq is carried out once.
part of treadmill

fn Treadmill.answer_game(edit self, caller: Str, request: Request) -> Reply {
  seq = request.seq
  edit game = @game else return Reply { seq, error: :no_session }
  if game.caller != caller or game.session != request.session {
    return Reply { seq, error: :no_session }
  }

  if seq < game.last_seq { return Reply { seq, error: :stale } }
  seen_step = max(request.seen_step, game.steps_before)
  if seq == game.last_seq {
    return Reply { seq, error: game.last_refusal, status: @status(seen_step) }
  }

  error = game.obey(request, @motors)
  reply = Reply { seq, error, status: @status(seen_step) }
  @silence = 0
  if request.command.value is :leave { @game = none }
  reply
}

// The rule for a request that needs a session. Only a new one from the game in charge changes
// anything, so a repeated or late one, or a stranger's, can't even keep the belts running.
spec fn Treadmill.has_answered_game(
  self,
  earlier: Treadmill,
  caller: Str,
  request: Request,
  reply: Reply,
) -> Bool {
  seq = request.seq
  if earlier.game is some(game) and game.caller == caller and game.session == request.session {
    // A game's status has no steps from before it joined.
    is_told_status = reply.seq == seq
      and reply.status is some(status)
      and @is_shown_by(status, max(request.seen_step, game.steps_before))
    if seq > game.last_seq {
      @has_obeyed_game(game, request, reply.error) and is_told_status
    } else if seq == game.last_seq {
      identical(self, earlier) and reply.error == game.last_refusal and is_told_status
    } else {
      identical(self, earlier) and reply == Reply { seq, error: :stale }
    }
  } else {
    identical(self, earlier) and reply == Reply { seq, error: :no_session }
  }
}

// A new request ends the silence, and only `leave` ends the session. It's carried out if it fits,
// and otherwise it's refused and changes no plan.
spec fn Treadmill.has_obeyed_game(self, earlier: Game, request: Request, error: Refusal?) -> Bool {
  command = request.command.value
  @silence == 0
    and (error is none) == earlier.plan.has_room_for(command, @motors)
    and (@game is none) == (command is :leave)
    and if @game is some(game) {
      game.has_same_session(earlier)
        and game.last_seq == request.seq
        and game.last_refusal == error
        and if error is none {
          game.plan.has_taken(earlier.plan, command, @motors)
        } else {
          game.plan == earlier.plan
        }
    }
}
