// The whole machine, its therapist, and the one game that may drive it. Time passes only in `tick`.
part treadmill/tick, treadmill/status
part treadmill/joins, treadmill/game_requests, treadmill/therapist_requests

import ./contact
import ./cooldown { Cooldown, Cooldowns }
import ./deck { Deck, Setup }
import ./gait { Gait, landings, liftoffs }
import ./game { Game }
import ./limit_rules
import ./limits { Limits, top_speed }
import ./motors { Demand, Motors, gentle }
import ./promises { Tick }
import ./protocol { LimitsOrder, Nonce, Refusal, Reply, Request, Status }
import ./sessions { Origin, SessionLog }
import ./sides { Pair, Side, both }
import ./therapist { Key, Therapist }
import ./ticks

// A game that sends nothing new for this many ticks loses its session.
const patience = ticks.per_second

// Once the belts are at rest, the walker has this long to finish a stride before a game may join.
const changeover_ms = 1500

// The other claims are in terms of these constants, so this ties them to the numbers that a user is
// promised.
claim gentle == 5 and ticks.tick_ms == 10
claim patience * ticks.tick_ms == 1000 and ticks.longest_stride * ticks.tick_ms == 3000
claim contact.liftoff_ticks == 8 and contact.empty == 30

pub type Treadmill {
  motors: Motors,
  cooldowns: Cooldowns,
  deck: Deck,
  gait: Gait = Gait.new(),
  game: Game? = none,
  sessions: SessionLog,
  therapist: Therapist,
  pub readonly time: Size = 0,  // in ms since the start
  silence: Size = 0,            // the ticks since a game joined or sent a new request
  moved_at: Size? = none,       // when a belt last moved, if one ever has

  driven_at: ProofOnly<Size> = proof_only(0),   // the time of the latest tick in a session
  lowered_at: ProofOnly<Size> = proof_only(0),  // when a limit on the belts last went down
}
  // A second of silence ends the session, and after five the belts are at rest.
  claim if @silence >= patience { @game is none }
  claim if @silence >= 5 * ticks.per_second { @motors.is_at_rest() }
  claim if @silence >= patience {
    max(@motors.speeds.left, @motors.speeds.right)
      <= max(top_speed - gentle * (@silence - patience), 0)
  }

  // There's no session during a halt, and after four seconds with none the belts are at rest.
  claim if @therapist.has_halted { @game is none }
  claim @driven_at <= @time and @motors.can_ramp_to(both(0), max(@driven_at + 4000 - @time, 0))
  claim if @time >= @driven_at + 4000 { @motors.is_at_rest() }

  // Settling takes under eight seconds. The ramp to the cut speeds takes four at most, and all that
  // can interrupt it is a stop, which takes four more.
  claim @lowered_at <= @time and if @motors.is_settling() { @time < @lowered_at + 8000 }
  claim if @motors.is_settling() and @game is some(game) {
    not game.plan.awaits_liftoff(:left) and not game.plan.awaits_liftoff(:right)
  }

  claim if @motors.is_settling() {
    if @game is some(game) and game.plan.goals() != both(0) {
      @motors.can_ramp_to(game.plan.goals(), @lowered_at + 4000 - @time)
    } else {
      @motors.can_ramp_to(both(0), @lowered_at + 8000 - @time)
    }
  }

  // What a game has asked for always fits, so raising a limit has nothing to bring back.
  claim if @game is some(game) { game.plan.fits(@motors.limits) }

  // The latest `set_limits` stays in force for as long as it can be repeated.
  claim @therapist.is_heeded_by(@motors.limits)

  // No jump is in the future, so a cooldown of 0 holds nothing back.
  claim every side: Side { (@cooldowns.jumped_at.at(side) else 0) <= @time }

  // A challenge keeps track of what it has added, so its closing jump can take off just that.
  claim if @game is some(game) and game.plan.challenge is some(latest) {
    latest.accounts_for(@motors)
  }

  claim every method { @motors.widest == old @motors.widest }
  claim every method { @cooldowns.length == old @cooldowns.length }
  claim every method { @therapist.secret() == old @therapist.secret() }
  claim every method except [tick] {
    @time == old @time
      and @driven_at == old @driven_at
      and @moved_at == old @moved_at
      and @cooldowns == old @cooldowns
      and @motors.speeds == old @motors.speeds
      and @motors.slope == old @motors.slope
      and identical(@gait, old @gait)
  }

pub fn Treadmill.new(
  limits: Limits,
  cooldown: Cooldown,
  setup: Setup,
  origin: Origin,
  key: Key,
) -> Treadmill {
  claim result.motors.widest == limits and result.motors.limits == limits and result.time == 0
  claim result.cooldowns.length == cooldown and result.cooldowns.jumped_at == both(none)
  claim result.game is none and result.sessions.joins.is_empty()
  claim result.sessions.last_number == origin and result.therapist.secret() == key
  claim result.therapist.last_seq == 0 and not result.therapist.has_halted

  Treadmill {
    motors: Motors.new(limits),
    cooldowns: Cooldowns.new(cooldown),
    deck: Deck.new(setup),
    sessions: SessionLog.new(origin),
    therapist: Therapist.new(key),
  }
}

pub fn Treadmill.handle(edit self, caller: Str, request: Request) -> Reply {
  spec command = request.command.value

  // Each kind of request has one rule for what it changes and replies, which is beside its code.
  claim match command {
    :limits => identical(self, old self) and result == Reply { limits: @motors.limits }
    :join(order) => @has_answered_join(old self, caller, order.nonce, result)
    _ if command.needs_session() => @has_answered_game(old self, caller, request, result)
    else => @has_answered_therapist(old self, request, result)
  }

  // Only a join uses up a session's number, and only the key changes what the therapist has set.
  claim if command is not :join(_) { @sessions == old @sessions }
  spec has_key = (old @therapist).has_sent(command)
  claim if not has_key {
    @therapist == old @therapist
      and @motors.limits == old @motors.limits
      and @lowered_at == old @lowered_at
  }

  // No game inherits another's belts, plans or last stride.
  claim if @game is some(game) and game.session != old @game?.session {
    @has_rested_for(1500) and game.plan.asks_for_nothing()
  }

  // A halt with the right key always halts, and only a release with a new seq lifts it.
  claim if has_key and command is :halt(_) {
    result.error is none and @therapist.has_halted and @game is none
  }

  claim if old @therapist.has_halted and not @therapist.has_halted {
    has_key and command is :release(_) and request.seq > old @therapist.last_seq
  }

  // If a `set_limits` gets no error, the limits that it names are in force, whatever its seq.
  claim if command is :set_limits(order) and result.error is none {
    limit_rules.is_in_force(order, @motors.limits, old @motors.limits)
  }

  match request.command.value {
    :limits => Reply { limits: @motors.limits }
    :join(order) => @answer_join(caller, order.nonce)
    :poll | :speed(_) | :slope(_) | :challenge(_) | :leave => @answer_game(caller, request)
    :watch(_) | :halt(_) | :release(_) | :set_limits(_) => @answer_therapist(request)
  }
}
