// How requests are judged by the limits: which speeds a game may ask for, and which limits the
// therapist may set.
import ./limits { Limits }
import ./protocol { LimitsOrder, Refusal, Whole }

// The motors would keep to the limits anyway. Refusing a request lets the game know.
pub fn speed_refusal(limits: Limits, one: Int, other: Int) -> Refusal? {
  if not (0 <= one <= limits.max_speed and 0 <= other <= limits.max_speed) {
    :over_speed_limit
  } else if (one - other).abs() > limits.max_split {
    :over_split_limit
  } else {
    none
  }
}

// Returns none if any limit that the order names is out of range.
pub fn new_limits(order: LimitsOrder, present: Limits, widest: Limits) -> Limits? {
  Limits {
    max_speed: try new_limit(order.max_speed, present.max_speed, widest.max_speed),
    max_split: try new_limit(order.max_split, present.max_split, widest.max_split),
    max_jolt: try new_limit(order.max_jolt, present.max_jolt, widest.max_jolt),
    max_uphill: try new_limit(order.max_uphill, present.max_uphill, widest.max_uphill),
    max_downhill: try new_limit(order.max_downhill, present.max_downhill, widest.max_downhill),
  }
}

fn new_limit(asked: Whole?, present: Int, widest: Int) -> Int? {
  number = asked else return present
  if number.int() is some(limit) and 0 <= limit <= widest { limit } else { none }
}

pub spec fn is_in_range(order: LimitsOrder, widest: Limits) -> Bool {
  is_up_to(order.max_speed, widest.max_speed)
    and is_up_to(order.max_split, widest.max_split)
    and is_up_to(order.max_jolt, widest.max_jolt)
    and is_up_to(order.max_uphill, widest.max_uphill)
    and is_up_to(order.max_downhill, widest.max_downhill)
}

spec fn is_up_to(asked: Whole?, top: Int) -> Bool {
  if asked is some(number) { number.int() is some(limit) and 0 <= limit <= top }
}

// Whether these are the earlier limits, but for those that the order names.
pub spec fn is_in_force(order: LimitsOrder, limits: Limits, earlier: Limits) -> Bool {
  limits.max_speed == (order.max_speed?.int() else earlier.max_speed)
    and limits.max_split == (order.max_split?.int() else earlier.max_split)
    and limits.max_jolt == (order.max_jolt?.int() else earlier.max_jolt)
    and limits.max_uphill == (order.max_uphill?.int() else earlier.max_uphill)
    and limits.max_downhill == (order.max_downhill?.int() else earlier.max_downhill)
}
