// The made-up person. Lengths here are in meters forward of the deck's middle, and times in
// seconds.
//
// The walker keeps pace with the belts after a short lag, and drifts back to the middle. A split
// makes the steps uneven, which the walker slowly learns to correct, and so limps the other way for
// a while when the split ends.
import math { tau }
import random
import ./limits { Slope, Speed }
import ./sides { Pair, Side, both }
import ./ticks

const tick_seconds = 1.0 / F64(ticks.per_second)
const gravity = 9.81

// These are fractions of a stride. Weight passes to a foot in the first part of its stance, while
// the other foot is still down.
const stance = 0.62
const transfer = stance - 0.5

const reaction_seconds = 0.4
const centering_per_second = 0.8
const learning_per_step = 0.02

pub type Kilograms = Int where 30 <= it <= 200

// How much longer the left step is than the right, in mm.
pub type Limp = Int where -200 <= it <= 200

pub data Body { mass: Kilograms = 70, limp: Limp = 0 }

pub data Foot {
  is_planted: Bool = true,
  force: F64 = 0.0,        // in newtons
  position: F64 = 0.0,     // where it is, or where it left the belt
  step_length: F64 = 0.0,  // how far ahead of the other foot it last landed
}

pub type Walker {
  body: Body,
  rng: random.Rng,
  pub readonly feet: Pair<Foot> = both(Foot {}),
  pub readonly position: F64 = 0.0,
  is_walking: Bool = false,
  phase: F64 = transfer / 2.0,  // the part of a stride since the left heel struck
  pace: F64 = 0.0,              // the walker's speed over the belts
  hurry: F64 = 1.0,             // makes each step a little quicker or slower than the last
  left_reach: F64,              // how much further the left foot reaches, and the right less
}

pub fn Walker.new(body: Body, take rng: random.Rng) -> Walker {
  Walker { body, rng, left_reach: meters(body.limp) / 4.0 }
}

fn meters(mm: Int) -> F64 { F64(mm) / 1000.0 }

fn Walker.phase_of(self, side: Side) -> F64 {
  if side is :left { @phase } else if @phase < 0.5 { @phase + 0.5 } else { @phase - 0.5 }
}

// The part of the body's weight that's on a foot.
fn Walker.share(self, side: Side) -> F64 {
  phase = @phase_of(side)
  (min(phase, stance - phase) / transfer).clamp(0.0, 1.0)
}

// People take quicker steps when they go faster, and on a hill.
fn Walker.strides_per_second(self, slope: Slope) -> F64 {
  (0.55 + 0.28 * @pace.clamp(0.0, 2.0)) * (1.0 + F64(slope.abs()) / 10_000.0)
}

// Spends one tick on belts that run at these speeds.
pub fn Walker.ride(edit self, speeds: Pair<Speed>, slope: Slope) {
  is_carried = speeds.left > 0 or speeds.right > 0
  if is_carried { @is_walking = true }
  if @is_walking { @walk(speeds, slope, wants_to_stop: not is_carried) } else { @stand() }

  // The body bounces once in each step, which gives a foot's force its two humps.
  bounce = 0.12 * @pace.clamp(0.0, 2.0) * (2.0 * tau * (@phase - transfer / 2.0)).cos()
  for side in Side.all {
    @feet.at(side).force = F64(@body.mass) * gravity * @share(side) * (1.0 + bounce)
  }
}

fn Walker.stand(edit self) {
  @pace = 0.0
  @position += ((@feet.left.position + @feet.right.position) / 2.0 - @position) * 0.05
}

fn Walker.walk(edit self, speeds: Pair<Speed>, slope: Slope, wants_to_stop: Bool) {
  carried = @share(:left) * meters(speeds.left) + @share(:right) * meters(speeds.right)
  wanted_pace = carried - centering_per_second * @position
  @pace += (wanted_pace - @pace) * tick_seconds / reaction_seconds
  @position += (@pace - carried) * tick_seconds

  was_on_left = @share(:left) > 0.5
  cadence = @strides_per_second(slope)
  @phase += cadence * @hurry * tick_seconds
  if @phase >= 1.0 { @phase -= 1.0 }

  for side in Side.all {
    edit foot = @feet.at(side)
    if foot.is_planted { foot.position -= meters(speeds.at(side)) * tick_seconds }
  }

  for side in Side.all {
    is_in_stance = @phase_of(side) < stance
    if is_in_stance and not @feet.at(side).is_planted { @land(side, stance / cadence) }
    @feet.at(side).is_planted = is_in_stance
  }

  // A walk ends with the weight even on both feet.
  if wants_to_stop and was_on_left != (@share(:left) > 0.5) { @is_walking = false }
}

// Puts a foot far enough ahead that it will pass under the body halfway through its stance.
fn Walker.land(edit self, side: Side, stance_seconds: F64) {
  reach = @pace * stance_seconds / 2.0 + if side is :left { @left_reach } else { -@left_reach }
  position = @position + reach
  @feet.at(side).position = position
  @feet.at(side).step_length = position - @feet.at(side.other()).position

  // A reach lengthens one step and shortens the other, each by twice as much.
  unevenness = @feet.left.step_length - @feet.right.step_length - meters(@body.limp)
  @left_reach -= learning_per_step * unevenness / 4.0
  @hurry = 0.98 + 0.04 * @rng.float()
}
