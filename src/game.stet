// The game that's in charge of the treadmill, for the length of one session.
import ./motors { Motors }
import ./plan { Plan }
import ./protocol { Command, Nonce, Refusal, Request }

pub type Game {
  pub readonly caller: Text,
  pub readonly nonce: Nonce,
  pub readonly session: Size,
  pub readonly steps_before: Size,  // these were taken in other games
  pub readonly last_seq: Size = 0,
  pub readonly last_refusal: Refusal? = none,  // of that request, in case it's repeated
  pub plan: Plan = Plan.new(),
}

pub fn Game.new(caller: Str, nonce: Nonce, session: Size, steps_before: Size) -> Game {
  Game { caller, nonce, session, steps_before }
}

pub spec fn Game.has_same_session(self, earlier: Game) -> Bool {
  @caller == earlier.caller
    and @nonce == earlier.nonce
    and @session == earlier.session
    and @steps_before == earlier.steps_before
}

pub spec fn Game.differs_only_in_plan(self, earlier: Game) -> Bool {
  self == Game { ..earlier, plan: @plan }
}

// Carries out a new request, or returns why it's refused. Either way, its seq is used up.
pub fn Game.obey(edit self, request: Request, motors: Motors) -> Refusal? {
  @last_seq = request.seq
  @last_refusal = none
  @carry_out(request.command.value, motors) catch refusal { @last_refusal = refusal }
  @last_refusal
}

fn Game.carry_out(edit self, command: Command, motors: Motors) {
  match command {
    :speed(order) => @plan.set_speeds(order, motors)
    :slope(order) => @plan.set_slope(order, motors.limits)
    :challenge(order) => @plan.add_challenge(@last_seq, order, motors)
    :limits | :join(_) | :poll | :leave => {}
    :watch(_) | :halt(_) | :release(_) | :set_limits(_) => {}
  }
}
