// Works out the steps and the walker's position from the two plates and the belts' speeds.
import ./contact { Contact, Event }
import ./limits { Speed }
import ./plate { Reading, far_end }
import ./sides { Pair, Side, both }
import ./steps { StepLog }
import ./ticks { tick_ms }

// How much of the gap to a new measurement each estimate closes in a tick.
const center_smoothing = 0.003
const standing_smoothing = 0.05
const offset_smoothing = 0.04
const pace_smoothing = 0.025
const foot_smoothing = 0.25

// A walker makes for the deck's middle, by this much of the way in a tick.
const centering = 0.008

// Someone who's standing has about half of their weight on each foot, give or take this much.
const standing_lean = 0.1

// No noise makes them seem to lean this far, so someone who does is taking a step.
const stepping_lean = 0.2

// Where the walker seems to be, and how they're moving.
data Estimate {
  center: F64 = 0.0,
  offset: F64 = 0.0,  // how far the pressure has lately been ahead of the center
  pace: F64 = 0.0,    // the walker's speed over the belts, in mm a tick
}

pub type Gait {
  pub readonly contacts: Pair<Contact> = both(Contact.new()),
  pub readonly steps: StepLog = StepLog.new(),
  feet: Pair<F64> = both(0.0),  // where each foot is or last stood, in mm
  estimate: Estimate = Estimate {},
  if_walking: Estimate = Estimate {},  // supposing that they've not stood since the belts stopped
}

pub fn Gait.new() -> Gait { Gait {} }

// The walker's distance forward of the deck's middle, in mm.
pub fn Gait.position(self) -> Int { @estimate.center.round().to_int_clamped(-far_end, far_end) }

fn mm_per_tick(speed: Speed) -> F64 { F64(speed * tick_ms) / 1000.0 }

// Takes one tick's readings, and returns which feet have just lifted.
pub fn Gait.observe(
  edit self,
  readings: Pair<Reading>,
  speeds: Pair<Speed>,
  time: Size,
) -> Pair<Bool> {
  // A foot is said to have lifted only when its own plate has been empty for a while.
  claim every side: Side {
    spec plate = @contacts.at(side)
    plate.recent[0] == readings.at(side).force
      and result.at(side) == ((old @contacts).at(side).is_down and not plate.is_down)
      and if result.at(side) {
        every force in plate.recent { force <= contact.empty }
      }
  }

  // Each heel strike adds one step, and nothing else does.
  claim @steps.count == old @steps.count + landings(old @contacts, @contacts)
  claim @steps.continues(old @steps) and @has_logged_landings(old self, time)

  left = @follow_foot(:left, readings.left, speeds.left)
  right = @follow_foot(:right, readings.right, speeds.right)
  if left == :heel_strike { @steps.record(:left, time, @step_length(:left, speeds)) }
  if right == :heel_strike { @steps.record(:right, time, @step_length(:right, speeds)) }
  @follow_center(readings, speeds)
  Pair { left: left == :liftoff, right: right == :liftoff }
}

pub spec fn landings(before: Pair<Contact>, after: Pair<Contact>) -> Int {
  (if after.left.is_down and not before.left.is_down { 1 } else { 0 })
    + (if after.right.is_down and not before.right.is_down { 1 } else { 0 })
}

pub spec fn liftoffs(before: Pair<Contact>, after: Pair<Contact>) -> Pair<Bool> {
  Pair {
    left: before.left.is_down and not after.left.is_down,
    right: before.right.is_down and not after.right.is_down,
  }
}

// Whether each foot that has landed since `earlier` has a new step, at this time. If both have, the
// left's comes first.
pub spec fn Gait.has_logged_landings(self, earlier: Gait, time: Int) -> Bool {
  every side: Side {
    number = if side is :left { earlier.steps.count + 1 } else { @steps.count }
    if @contacts.at(side).is_down and not earlier.contacts.at(side).is_down {
      @steps.numbered(number) is some(step) and step.side == side and step.time == time
    }
  }
}

fn Gait.follow_foot(edit self, side: Side, reading: Reading, speed: Speed) -> Event? {
  event = @contacts.at(side).feel(reading.force)
  edit foot = @feet.at(side)
  if event == :heel_strike {
    foot = F64(reading.place)
  } else if @contacts.at(side).is_down {
    foot -= mm_per_tick(speed)
    if reading.force >= contact.heavy { foot += (F64(reading.place) - foot) * foot_smoothing }
  }

  event
}

// The belts carried both feet while the strike was being confirmed, so that's undone.
fn Gait.step_length(self, side: Side, speeds: Pair<Speed>) -> i32 {
  carried = mm_per_tick(speeds.at(side)) - mm_per_tick(speeds.at(side.other()))
  length = @feet.at(side) - @feet.at(side.other()) + carried * F64(contact.strike_ticks)
  i32(length.round().to_int_clamped(-2 * far_end, 2 * far_end))
}

// A walker's weight is even for a moment in each step, so on stopped belts they can seem to stand
// before they do. If they go on to take a step, the estimate goes back to one that kept walking.
fn Gait.follow_center(edit self, readings: Pair<Reading>, speeds: Pair<Speed>) {
  var force = 0.0, moment = 0.0, motion = 0.0
  for side in Side.all {
    load = readings.at(side).force
    if @contacts.at(side).is_down and load > contact.empty {
      force += F64(load)
      moment += F64(load) * @feet.at(side)
      motion += F64(load) * mm_per_tick(speeds.at(side))
    }
  }

  if force == 0.0 { return }
  (pressure_at, carried) = (moment / force, motion / force)
  if speeds.left > 0 or speeds.right > 0 {
    @estimate.walk(pressure_at, carried)
    @if_walking = @estimate
    return
  }

  @if_walking.walk(pressure_at, carried)
  if @leans_past(stepping_lean) {
    @estimate = @if_walking
  } else if @leans_past(standing_lean) {
    @estimate.walk(pressure_at, carried)
  } else {
    @estimate.stand(pressure_at)
  }
}

// Whether one foot bears more than half of the weight, by over this part of it.
fn Gait.leans_past(self, lean: F64) -> Bool {
  (left, right) = (@contacts.left.steady_force(), @contacts.right.steady_force())
  F64(max(left, right)) > (0.5 + lean) * F64(left + right)
}

// Someone who's standing is right above the center of pressure.
fn Estimate.stand(edit self, pressure_at: F64) {
  self = Estimate { center: @center + (pressure_at - @center) * standing_smoothing }
}

// In a walk the pressure swings by a whole step, so it only corrects the position slowly.
// Meanwhile, the walker is taken to match the belts after a lag and to make for the middle, and a
// belt that's faster than that carries them back.
fn Estimate.walk(edit self, pressure_at: F64, carried: F64) {
  @pace += (carried - centering * @center - @pace) * pace_smoothing
  @offset += (pressure_at - @center - @offset) * offset_smoothing
  @center += @pace - carried + @offset * center_smoothing
}
