// The random games play each tick through this model, which shares no code with the real cooldowns.
import ../sides { Pair, Side, both }
import ./lab { Lab }

// A plain model of the cooldowns, which counts down the ms that each belt has left.
pub data CooldownModel { cooldown: Int, remaining: Pair<Int> = both(0) }

// Plays a tick, in which a belt that's cooling down may jump only to end its challenge. Returns
// which feet had a liftoff that wasn't passed over.
pub fn CooldownModel.check_tick(edit self, edit lab: Lab) -> Pair<Bool> {
  before = lab.motors().speeds
  contacts = lab.gait().contacts
  was = lab.plan()?.challenge
  lab.wait(1)
  var counts = both(false)
  for side in Side.all {
    has_lifted = contacts.at(side).is_down and not lab.gait().contacts.at(side).is_down
    edit remaining = @remaining.at(side)
    remaining -= 10
    counts.at(side) = has_lifted and remaining <= 0
    change = (lab.motors().speeds.at(side) - before.at(side)).abs()
    var allowed = 5
    if has_lifted and was is some(latest) and latest.side == side and latest.state is :running {
      expect lab.plan() is none or lab.peek_status().challenge?.state == :done
      allowed += latest.change.abs()
    }

    expect remaining <= 0 or change <= allowed
    if change > 5 { remaining = @cooldown }
  }

  counts
}
