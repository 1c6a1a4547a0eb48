// Short ways for a test to write the requests of a game and of its therapist.
import format
import json
import random
import ../limits { Limits }
import ../protocol {
  ChallengeOrder, Command, JoinOrder, KeyOrder, LimitsOrder, Nonce, Request, SlopeOrder, SpeedOrder,
  Whole,
}
import ../sides { Side }

pub const lab_key = 4242

pub fn request(command: Command, session: Size = 0, seq: Size = 0) -> Request {
  Request { command: format.Flat(command), session, seq }
}

pub fn join(nonce: Nonce) -> Request { request(:join(JoinOrder { nonce })) }

pub fn speed(left: Int, right: Int) -> Command { :speed(SpeedOrder { left, right }) }

pub fn at_liftoff(left: Int, right: Int) -> Command {
  :speed(SpeedOrder { left, right, at_liftoff: true })
}

pub fn challenge(side: Side, change: Int, after_step: Size = 0) -> Command {
  :challenge(ChallengeOrder { side, change, after_step })
}

pub fn keyed(key: Int = lab_key) -> KeyOrder { KeyOrder { key: json.Number.from_int(key) } }

pub fn set_limits(
  max_speed: Int? = none,
  max_split: Int? = none,
  max_jolt: Int? = none,
  max_uphill: Int? = none,
  max_downhill: Int? = none,
) -> Command {
  :set_limits(LimitsOrder {
    key: keyed().key,
    max_speed: whole(max_speed),
    max_split: whole(max_split),
    max_jolt: whole(max_jolt),
    max_uphill: whole(max_uphill),
    max_downhill: whole(max_downhill),
  })
}

fn whole(number: Int?) -> Whole? { json.Number.from_int(try number) }

// What a careless or hostile game might do. Its numbers run a little past every limit.
pub fn any_command(edit rng: random.Rng, limits: Limits) -> Command {
  one = rng.between(0, limits.max_speed + 50)
  other = if rng.chance(0.2) {
    one
  } else {
    one + rng.between(-limits.max_split - 50, limits.max_split + 50)
  }

  match rng.below(12) {
    0 => if rng.chance(0.5) { speed(0, 0) } else { at_liftoff(0, 0) }
    1 => :slope(SlopeOrder { slope: rng.between(-1600, 1600) })
    2..=3 => speed(one, other)
    4..=7 => at_liftoff(one, other)
    else =>
      challenge(Side.all[rng.below(2)], rng.between(-limits.max_jolt - 50, limits.max_jolt + 50))
  }
}
