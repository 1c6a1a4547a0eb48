// Short ways for a test to write the requests of a game and of its therapist.
import format
import json
import ../protocol {
  ChallengeOrder, Command, JoinOrder, KeyOrder, LimitsOrder, Nonce, Request, SpeedOrder, Whole,
}
import ../sides { Side }

pub const lab_key = 4242

pub fn request(command: Command, session: Size = 0, seq: Size = 0) -> Request {
  Request { command: format.Flat(command), session, seq }
}

pub fn join(nonce: Nonce) -> Request { request(:join(JoinOrder { nonce })) }

pub fn speed(left: Int, right: Int) -> Command { :speed(SpeedOrder { left, right }) }

pub fn at_liftoff(left: Int, right: Int) -> Command {
  :speed(SpeedOrder { left, right, at_liftoff: true })
}

pub fn challenge(side: Side, change: Int, after_step: Size = 0) -> Command {
  :challenge(ChallengeOrder { side, change, after_step })
}

pub fn keyed(key: Int = lab_key) -> KeyOrder { KeyOrder { key: json.Number.from_int(key) } }

pub fn set_limits(
  max_speed: Int? = none,
  max_split: Int? = none,
  max_jolt: Int? = none,
  max_uphill: Int? = none,
  max_downhill: Int? = none,
) -> Command {
  :set_limits(LimitsOrder {
    key: keyed().key,
    max_speed: whole(max_speed),
    max_split: whole(max_split),
    max_jolt: whole(max_jolt),
    max_uphill: whole(max_uphill),
    max_downhill: whole(max_downhill),
  })
}

fn whole(number: Int?) -> Whole? { json.Number.from_int(try number) }
