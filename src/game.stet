// The game that's in charge of the treadmill, for the length of one session.
import ./motors { Motors }
import ./plan { Plan }
import ./protocol { Command, Nonce, Refusal, Request, SpeedOrder }

pub type Game {
  pub readonly caller: Text,
  pub readonly nonce: Nonce,
  pub readonly session: Size,
  pub readonly steps_before: Size,  // these were taken in other games
  pub readonly last_seq: Size = 0,
  pub readonly last_refusal: Refusal? = none,  // of that request, in case it's repeated
  pub plan: Plan = Plan.new(),
}

pub fn Game.new(caller: Str, nonce: Nonce, session: Size, steps_before: Size) -> Game {
  Game { caller, nonce, session, steps_before }
}

pub spec fn Game.has_same_session(self, earlier: Game) -> Bool {
  @caller == earlier.caller
    and @nonce == earlier.nonce
    and @session == earlier.session
    and @steps_before == earlier.steps_before
}

pub spec fn Game.differs_only_in_plan(self, earlier: Game) -> Bool {
  self == Game { ..earlier, plan: @plan }
}

// Carries out a new request, or returns why it's refused. Either way, its seq is used up.
pub fn Game.obey(edit self, request: Request, motors: Motors) -> Refusal? {
  @last_seq = request.seq
  @last_refusal = @carry_out(request.command.value, motors)
  @last_refusal
}

fn Game.carry_out(edit self, command: Command, motors: Motors) -> Refusal? {
  limits = motors.limits
  {
    match command {
      :speed(order) if motors.is_settling() and order.left == 0 and order.right == 0 =>
        @plan.set_speeds(SpeedOrder { ..order, at_liftoff: false }, motors)
      :speed(_) | :challenge(_) if motors.is_settling() => return :settling
      :speed(order) => @plan.set_speeds(order, motors)
      :slope(order) => @plan.set_slope(order, limits)
      :challenge(order) => @plan.add_challenge(@last_seq, order, limits)
      :limits | :join(_) | :poll | :leave => {}
      :watch(_) | :halt(_) | :release(_) | :set_limits(_) => {}
    }
  } catch refusal {
    return refusal
  }

  none
}
