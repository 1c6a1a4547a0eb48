// What a game can count on the belts to do in one tick. Only claims use this module.
import ./motors { Demand, Motors }
import ./plan { Plan }
import ./sides { Pair, Side }

// The game's plan and the motors, before and after a tick, and the liftoffs that it detected.
pub spec data Tick {
  earlier: Plan,
  plan: Plan,
  before: Motors,
  after: Motors,
  has_lifted: Pair<Bool>,
}

// What the game's `speed` and `slope` requests ask of the motors, with no challenge.
spec fn Tick.usual_demand(self) -> Demand {
  Demand {
    speeds: Pair { left: @plan.goal(:left), right: @plan.goal(:right) },
    is_sudden: Pair { left: @is_change_due(:left), right: @is_change_due(:right) },
    slope: @plan.slope,
  }
}

spec fn Tick.is_change_due(self, side: Side) -> Bool {
  @earlier.awaits_liftoff(side) and @has_lifted.at(side)
}

// The motors do just what the game asked for. While a challenge runs, its `unchallenged` does that
// in their place, so it has the speeds that the belts would have had.
pub spec fn Tick.follows_requests(self) -> Bool {
  if @earlier.challenge is some(was) and was.state is :running {
    @plan.challenge?.unchallenged == was.unchallenged.after(@usual_demand(), @has_lifted)
  } else if @plan.challenge is some(latest) and latest.state is :running {
    latest.unchallenged == @before.after(@usual_demand(), @has_lifted)
  } else {
    @after == @before.after(@usual_demand(), @has_lifted)
  }
}
