// The whole machine, its therapist, and the one game that may drive it. Time passes only in `tick`.
part treadmill/tick, treadmill/status
part treadmill/joins, treadmill/game_requests, treadmill/therapist_requests

import ./contact
import ./cooldown { Cooldown, Cooldowns }
import ./deck { Deck, Setup }
import ./gait { Gait, landings, liftoffs }
import ./game { Game }
import ./limits { Limits, top_speed }
import ./motors { Demand, Motors, gentle }
import ./promises { Tick }
import ./protocol { LimitsOrder, Nonce, Refusal, Reply, Request, Status, Whole }
import ./sessions { Origin, SessionLog }
import ./sides { Pair, Side, both }
import ./therapist { Key, Therapist }
import ./ticks

// A game that sends nothing new for this long loses its session.
const patience = ticks.per_second

// Once the belts are at rest, the walker has this long to finish a stride before a game may join.
const changeover_ms = 1500

// The other claims are in terms of these constants, so this ties them to the numbers that a user is
// promised.
claim gentle == 5 and ticks.tick_ms == 10
claim patience * ticks.tick_ms == 1000 and ticks.longest_stride * ticks.tick_ms == 3000
claim contact.liftoff_ticks == 8 and contact.empty == 30

pub type Treadmill {
  motors: Motors,
  cooldowns: Cooldowns,
  deck: Deck,
  gait: Gait = Gait.new(),
  game: Game? = none,
  sessions: SessionLog,
  therapist: Therapist,
  pub readonly time: Size = 0,  // in ms since the start
  silence: Size = 0,            // the ticks since a game joined or sent a new request
  moved_at: Size? = none,       // when a belt last moved, if one ever has

  driven_at: ProofOnly<Size> = proof_only(0),   // the time of the latest tick in a session
  lowered_at: ProofOnly<Size> = proof_only(0),  // when a limit on the belts last went down
}
  // A second of silence ends the session, and after five the belts are at rest.
  claim if @silence >= patience { @game is none }
  claim if @silence >= 5 * ticks.per_second { @motors.is_at_rest() }
  claim if @silence >= patience {
    max(@motors.speeds.left, @motors.speeds.right)
      <= max(top_speed - gentle * (@silence - patience), 0)
  }

  // There's no session during a halt, and after four seconds with none the belts are at rest.
  claim if @therapist.has_halted { @game is none }
  claim @driven_at <= @time and @motors.can_ramp_to(both(0), max(@driven_at + 4000 - @time, 0))
  claim if @time >= @driven_at + 4000 { @motors.is_at_rest() }

  // Settling takes under eight seconds. The ramp to the cut speeds takes four at most, and all that
  // can interrupt it is a stop, which takes four more.
  claim @lowered_at <= @time and if @motors.is_settling() { @time < @lowered_at + 8000 }
  claim if @motors.is_settling() and @game is some(game) {
    not game.plan.awaits_liftoff(:left) and not game.plan.awaits_liftoff(:right)
  }

  claim if @motors.is_settling() {
    if @game is some(game) and game.plan.goals() != both(0) {
      @motors.can_ramp_to(game.plan.goals(), @lowered_at + 4000 - @time)
    } else {
      @motors.can_ramp_to(both(0), @lowered_at + 8000 - @time)
    }
  }

  // What a game has asked for always fits, so raising a limit has nothing to bring back.
  claim if @game is some(game) { game.plan.fits(@motors.limits) }

  // The latest `set_limits` stays in force for as long as it can be repeated.
  claim @therapist.is_heeded_by(@motors.limits)

  // No jump is in the future, so a cooldown of 0 holds nothing back.
  claim every side: Side { (@cooldowns.jumped_at.at(side) else 0) <= @time }

  // A challenge keeps track of what it has added, so its closing jump can take off just that.
  claim if @game is some(game) and game.plan.challenge is some(latest) {
    latest.accounts_for(@motors)
  }

  claim every method { @motors.widest == old @motors.widest }
  claim every method { @cooldowns.length == old @cooldowns.length }
  claim every method { @therapist.secret() == old @therapist.secret() }
  claim every method except [tick] {
    @time == old @time
      and @driven_at == old @driven_at
      and @moved_at == old @moved_at
      and @cooldowns == old @cooldowns
      and @motors.speeds == old @motors.speeds
      and @motors.slope == old @motors.slope
      and identical(@gait, old @gait)
  }

pub fn Treadmill.new(
  limits: Limits,
  cooldown: Cooldown,
  setup: Setup,
  origin: Origin,
  key: Key,
) -> Treadmill {
  claim result.motors.widest == limits and result.motors.limits == limits and result.time == 0
  claim result.cooldowns.length == cooldown and result.cooldowns.jumped_at == both(none)
  claim result.game is none and result.sessions.joins.is_empty()
  claim result.sessions.last_number == origin and result.therapist.secret() == key
  claim result.therapist.last_seq == 0 and not result.therapist.has_halted

  Treadmill {
    motors: Motors.new(limits),
    cooldowns: Cooldowns.new(cooldown),
    deck: Deck.new(setup),
    sessions: SessionLog.new(origin),
    therapist: Therapist.new(key),
  }
}

// Whether a request is from the game in charge, and newer than all that it has sent.
spec fn is_news(game: Game?, caller: Str, request: Request) -> Bool {
  game is some(holder)
    and holder.caller == caller
    and holder.session == request.session
    and holder.last_seq < request.seq
    and request.command.value.needs_session()
}

spec fn is_held_by(game: Game?, caller: Str, session: Int, last_seq: Int) -> Bool {
  game is some(holder)
    and holder.caller == caller
    and holder.session == session
    and holder.last_seq == last_seq
}

spec fn was_begun_by(game: Game?, caller: Str, nonce: Int) -> Bool {
  game is some(holder) and holder.caller == caller and holder.nonce == nonce
}

pub fn Treadmill.handle(edit self, caller: Str, request: Request) -> Reply {
  spec command = request.command.value
  spec is_new = is_news(old @game, caller, request)
  spec has_key = (old @therapist).has_sent(command)
  spec is_order = has_key and command is not :watch(_) and request.seq > old @therapist.last_seq
  spec is_halting = has_key and command is :halt(_)
  spec is_joining = command is :join(order)
    and not (old @sessions).remembers(caller, order.nonce)
    and old @game is none
    and (old self).has_rested_for(1500)
    and not old @therapist.has_halted

  // Nothing else has any effect. So a repeated or late request, or a stranger's, can't even keep
  // the belts running.
  claim is_joining or is_new or is_order or is_halting or identical(self, old self)
  claim if is_joining or is_new { @silence == 0 }

  // A game ends its session by `leave`. After any other request, neither it nor an earlier one is
  // news.
  claim if is_new {
    if command is :leave {
      @game is none
    } else {
      is_held_by(@game, caller, request.session, request.seq)
    }
  }

  // A session's number is never used again, and its join is remembered, so an earlier game's
  // requests stay dead.
  claim if is_joining and command is :join(order) {
    @sessions.has_added(old @sessions, caller, order.nonce)
      and was_begun_by(@game, caller, order.nonce)
      and is_held_by(@game, caller, @sessions.last_number, 0)
      and result.session == @sessions.last_number
  } else {
    @sessions == old @sessions and (@game is none or @game?.nonce == old @game?.nonce)
  }

  // A game starts with nothing scheduled. Its request is carried out if it fits, and otherwise it's
  // refused and changes no plan.
  claim if is_joining { @game is some(game) and game.plan.asks_for_nothing() }
  claim if is_new and old @game is some(earlier) {
    (result.error is none) == earlier.plan.has_room_for(command, @motors)
  }

  claim if is_new and old @game is some(earlier) and @game is some(game) {
    if result.error is none {
      game.plan.has_taken(earlier.plan, command, @motors)
    } else {
      game.plan == earlier.plan
    }
  }

  // A stranger and a late request are told so, and a repeat gets the verdict that it got before.
  claim if is_new and @game is some(game) { game.last_refusal == result.error }
  claim if not is_new and command.needs_session() {
    result.error
      == if @game is some(game) and game.caller == caller and game.session == request.session {
        if request.seq == game.last_seq { game.last_refusal } else { :stale }
      } else {
        :no_session
      }
  }

  // A game is told that it has joined just when that join began the running session, and is told
  // the real limits.
  claim if command is :limits { result.limits == @motors.limits }
  claim if command is :join(order) {
    if was_begun_by(@game, caller, order.nonce) {
      result.error is none and result.session == @game?.session and result.limits == @motors.limits
    } else {
      result.session is none
        and result.error
          == if @sessions.remembers(caller, order.nonce) {
            :no_session
          } else if @therapist.has_halted {
            :halted
          } else {
            :busy
          }
    }
  }

  // No game inherits another's belts, plans or last stride, and a refused join changes nothing.
  claim if command is :join(order) and not was_begun_by(old @game, caller, order.nonce) {
    if result.error is none {
      @has_rested_for(1500) and @game is some(game) and game.plan.asks_for_nothing()
    } else {
      identical(self, old self)
    }
  }

  // A game can tell which request a reply is for.
  claim if command is not :limits | :join(_) { result.seq == request.seq }
  claim if command is :join(order) { result.nonce == order.nonce }

  // Only the therapist and the game in charge get a status. A game's has no steps from before it.
  claim (result.status is not none)
    == (has_key
      or (command.needs_session()
        and old @game is some(game)
        and game.caller == caller
        and game.session == request.session
        and game.last_seq <= request.seq))
  claim if not has_key and result.status is some(status) and old @game is some(game) {
    @is_shown_by(status, max(request.seen_step, game.steps_before))
  }

  claim if @game is some(game) {
    game.steps_before == (old @game?.steps_before else @gait.steps.count)
  }

  // A halt with the right key always halts, and only a release with a new seq lifts it.
  claim if is_halting {
    result.error is none and @therapist.has_halted and @game is none
  }

  claim if old @therapist.has_halted and not @therapist.has_halted {
    is_order and command is :release(_)
  }

  // If a `set_limits` gets no error, the limits that it names are in force, whatever its seq.
  claim if command is :set_limits(order) and result.error is none {
    order.has_set(@motors.limits, old @motors.limits)
  }

  // Only a new order with the right key uses up a seq, and only it can then be repeated. A halt
  // that isn't new does nothing but halt.
  claim if is_order {
    @therapist.last_seq == request.seq
      and (is_halting or @therapist.is_repeating(request))
      and @therapist.last_refusal == result.error
      and @therapist.has_halted
        == (command is :halt(_) or (old @therapist.has_halted and command is not :release(_)))
      and (@game is none) == (old @game is none or command is :halt(_))
  } else if is_halting {
    @therapist == (old @therapist).halted()
  } else {
    @therapist == old @therapist
  }

  // Only an accepted `set_limits` changes a limit, and it cuts the game's plan to fit.
  spec were = old @motors.limits
  spec is_setting =
    is_order and command is :set_limits(order) and order.is_in_range(old @motors.widest)
  claim if is_order {
    result.error == if command is :set_limits(_) and not is_setting { :out_of_range } else { none }
  }

  claim if is_setting and command is :set_limits(order) {
    order.has_set(@motors.limits, were)
  } else {
    @motors.limits == were
  }

  claim @lowered_at == if @motors.limits.tighten_belts(were) { @time } else { old @lowered_at }
  claim if has_key and old @game is some(earlier) and @game is some(game) {
    game.differs_only_in_plan(earlier)
      and if is_setting {
        game.plan.is_cut_from(earlier.plan, were, @motors.limits)
      } else {
        game.plan == earlier.plan
      }
  }

  // The therapist keeps no session alive.
  claim if has_key { @silence == old @silence }

  // A repeat gets the verdict that it got before. Any other old `release` or `set_limits` is stale.
  claim if has_key and not is_order {
    result.error
      == if command is :watch(_) | :halt(_) {
        none
      } else if request.seq == @therapist.last_seq and @therapist.is_repeating(request) {
        @therapist.last_refusal
      } else {
        :stale
      }
  }

  // The right key is told how things stand, and a wrong one is told nothing.
  claim if has_key {
    result.last_seq == @therapist.last_seq
      and result.halted == @therapist.has_halted
      and result.in_session == (@game is not none)
      and result.status is some(status)
      and @is_shown_by(status, request.seen_step)
  } else if command.key() is not none {
    result == Reply { seq: request.seq, error: :wrong_key }
  }

  match request.command.value {
    :limits => Reply { limits: @motors.limits }
    :join(order) => @answer_join(caller, order.nonce)
    :poll | :speed(_) | :slope(_) | :challenge(_) | :leave => @answer_game(caller, request)
    :watch(order) | :halt(order) | :release(order) => @answer_therapist(order.key, request)
    :set_limits(order) => @answer_therapist(order.key, request)
  }
}
