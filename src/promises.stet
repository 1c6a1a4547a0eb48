// What a game can count on the belts to do in one tick. Only claims use this module.
import ./motors { Demand, Motors, gentle }
import ./plan { Plan }
import ./sides { Pair, Side }

// The game's plan and the motors, before and after a tick, the liftoffs that it detected, and the
// belts that were cooling down.
pub spec data Tick {
  earlier: Plan,
  plan: Plan,
  before: Motors,
  after: Motors,
  has_lifted: Pair<Bool>,
  is_cooling: Pair<Bool>,
}

pub spec fn Tick.keeps_promises(self) -> Bool {
  @follows_requests()
    and @begins_if_it_has_room()
    and @adds_all_of_a_change()
    and @lets_the_other_belt_ramp()
    and @takes_off_all_of_a_change()
    and @leaves_nothing_of_a_change()
    and @reports_what_was_delivered()
}

// What the game's `speed` and `slope` requests ask of the motors, with no challenge.
spec fn Tick.usual_demand(self) -> Demand {
  Demand {
    speeds: Pair { left: @plan.goal(:left), right: @plan.goal(:right) },
    is_sudden: Pair { left: @is_change_due(:left), right: @is_change_due(:right) },
    slope: @plan.slope,
  }
}

spec fn Tick.is_change_due(self, side: Side) -> Bool {
  @earlier.awaits_liftoff(side) and @has_lifted.at(side) and not @is_cooling.at(side)
}

// The motors do just what the game asked for. While a challenge runs, its `unchallenged` does that
// in their place, so it has the speeds that the belts would have had.
spec fn Tick.follows_requests(self) -> Bool {
  if @earlier.challenge is some(was) and was.state is :running {
    @plan.challenge?.unchallenged == was.unchallenged.after(@usual_demand(), @has_lifted)
  } else if @plan.challenge is some(latest) and latest.state is :running {
    latest.unchallenged == @before.after(@usual_demand(), @has_lifted)
  } else {
    @after == @before.after(@usual_demand(), @has_lifted)
  }
}

// When its moment comes, a challenge begins if it has room, and is dropped only if it hasn't.
spec fn Tick.begins_if_it_has_room(self) -> Bool {
  if @earlier.challenge is some(was)
      and was.state is :waiting
      and @plan.challenge is some(latest)
      and latest.state is not :waiting {
    side = was.side
    limits = @before.limits
    usual = @before.after(@usual_demand(), @has_lifted).speeds
    wanted = usual.at(side) + was.change
    is_too_sudden =
      @is_change_due(side) and (wanted - @before.speeds.at(side)).abs() > limits.max_jolt
    beside_goal = @plan.goal(side.other())
    is_left_behind = (wanted - beside_goal).abs() > limits.max_split
      and (@plan.goal(side) + was.change - beside_goal).abs() > limits.max_split
    (latest.state is :running)
      == (limits.allow_speeds(wanted, usual.at(side.other()))
        and not is_too_sudden
        and not is_left_behind)
  }
}

// A challenge's opening jump adds all of its change. For as long as the limits leave it room, the
// belt then gets no further from that, and makes up any shortfall at the pace of a ramp.
spec fn Tick.adds_all_of_a_change(self) -> Bool {
  if @earlier.challenge is some(was)
      and @plan.challenge is some(latest)
      and latest.state is :running {
    side = latest.side
    usual = latest.unchallenged.speeds
    wanted = usual.at(side) + latest.change
    if was.state is :waiting {
      @is_change_due(side.other()) or @jumps_to(side, wanted)
    } else if @before.limits.allow_speeds(wanted, usual.at(side.other())) {
      shortfall = (@before.speeds.at(side) - was.unchallenged.speeds.at(side) - was.change).abs()
      (@after.speeds.at(side) - wanted).abs() <= shortfall and @ramps_to(side, wanted)
    }
  }
}

// Meanwhile, the other belt's ramp carries on.
spec fn Tick.lets_the_other_belt_ramp(self) -> Bool {
  if @plan.challenge is some(latest) and latest.state is :running {
    other = latest.side.other()
    usual = latest.unchallenged.speeds
    has_room = @before.limits.allow_speeds(usual.at(latest.side) + latest.change, usual.at(other))
    if has_room and not @is_change_due(other) { @ramps_to(other, usual.at(other)) }
  }
}

// A challenge's closing jump returns to the speed that the belt would have had, if the split
// allows that.
spec fn Tick.takes_off_all_of_a_change(self) -> Bool {
  if @earlier.challenge is some(was) and was.state is :running and @plan.challenge is some(latest) {
    side = was.side
    usual = latest.unchallenged.speeds.at(side)
    if @has_lifted.at(side)
        and not @is_change_due(:left)
        and not @is_change_due(:right)
        and @before.limits.allow_speeds(usual, @after.speeds.at(side.other())) {
      @jumps_to(side, usual)
    }
  }
}

// Only the limits on jolts and on the split stop a closing jump short of the speed that the belt
// would have had. If a change at liftoff is due, it may also go on from there toward that speed.
spec fn Tick.leaves_nothing_of_a_change(self) -> Bool {
  if @earlier.challenge is some(was) and was.state is :running and @plan.challenge is some(latest) {
    side = was.side
    if @has_lifted.at(side) and not @is_change_due(side.other()) {
      usual = latest.unchallenged.speeds.at(side)
      asked = if @is_change_due(side) { @plan.goal(side) } else { usual }
      nearest = @after.speeds.at(side).clamp(min(usual, asked), max(usual, asked))
      @jumps_as_far_as_allowed(side, nearest)
    }
  }
}

// As a challenge's report gets its step, it also gets how far the belt really is from the speed
// that it would have had. That figure changes at no other time.
spec fn Tick.reports_what_was_delivered(self) -> Bool {
  if @earlier.challenge is some(was) and @plan.challenge is some(latest) {
    side = latest.side
    if latest.report().step == was.report().step {
      latest.report().delivered == was.report().delivered
    } else {
      was.state is :running
        and latest.report().delivered
          == @after.speeds.at(side) - latest.unchallenged.speeds.at(side)
    }
  }
}

spec fn Tick.jumps_as_far_as_allowed(self, side: Side, speed: Int) -> Bool {
  from = @before.speeds.at(side)
  beside = @after.speeds.at(side.other())
  jolt = max(@before.limits.max_jolt, gentle)
  split = @before.limits.max_split
  @after.speeds.at(side)
    == speed.clamp(from - jolt, from + jolt).clamp(beside - split, beside + split)
}

// A jump is exact, unless this tick's ramp would take it over the limit on jolts.
spec fn Tick.jumps_to(self, side: Side, speed: Int) -> Bool {
  is_within_reach = (speed - @before.speeds.at(side)).abs() <= @before.limits.max_jolt
  (@after.speeds.at(side) - speed).abs() <= if is_within_reach { 0 } else { gentle }
}

spec fn Tick.ramps_to(self, side: Side, speed: Int) -> Bool {
  from = @before.speeds.at(side)
  @after.speeds.at(side) == speed.clamp(from - gentle, from + gentle)
}
