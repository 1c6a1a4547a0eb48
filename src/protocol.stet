// The messages. Each datagram is one JSON object, and each request gets one reply.
import format
import json { Json }
import ./limits { Limits, Slope, Speed }
import ./sides { Side }
import ./steps { Step }

pub const max_request_size = 1024
pub const steps_per_reply = 8  // so that a reply fits in one packet

// The largest whole number that a game in JavaScript can read exactly.
pub const max_exact = (1 << 53) - 1

// A game draws one afresh for each session that it wants.
pub type Nonce = Int where 1 <= it <= max_exact

// A whole number of any size. One that's too large for an Int is wrong, but it isn't malformed.
pub type Whole = json.Number
  where not it.source.bytes.any(byte => byte is '.' | 'e' | 'E'), "must be a whole number"

// An order holds the fields of one type of request, whether that's a game's or the therapist's.
pub data JoinOrder { nonce: Nonce }
pub data SpeedOrder { left: Int, right: Int, at_liftoff: Bool = false }
pub data SlopeOrder { slope: Int }
pub data ChallengeOrder { side: Side, change: Int, after_step: Size = 0 }
pub data KeyOrder { key: Whole }

pub data LimitsOrder {
  key: Whole,
  max_speed: Whole? = none,
  max_split: Whole? = none,
  max_jolt: Whole? = none,
  max_uphill: Whole? = none,
  max_downhill: Whole? = none,
}

pub LimitsOrder is Json { null_is_none = false }

// Whether the two name the same limits, with the same values.
pub fn LimitsOrder.asks_same_as(self, other: LimitsOrder) -> Bool {
  is_same(@max_speed, other.max_speed)
    and is_same(@max_split, other.max_split)
    and is_same(@max_jolt, other.max_jolt)
    and is_same(@max_uphill, other.max_uphill)
    and is_same(@max_downhill, other.max_downhill)
}

// `==` compares how they're written, which tells -0 from 0.
fn is_same(one: Whole?, other: Whole?) -> Bool {
  one == other or (one?.int() is some(value) and other?.int() == value)
}

pub type Command =
  | limits
  | join(JoinOrder)
  | poll
  | speed(SpeedOrder)
  | slope(SlopeOrder)
  | challenge(ChallengeOrder)
  | leave
  | watch(KeyOrder)
  | halt(KeyOrder)
  | release(KeyOrder)
  | set_limits(LimitsOrder)

pub Command is Json { tag = :member("type") }

// The key that it came with, if it's one of the therapist's commands.
pub fn Command.key(self) -> Whole? {
  claim (result is not none) == (self is :watch(_) | :halt(_) | :release(_) | :set_limits(_))

  match self {
    :watch(order) | :halt(order) | :release(order) => order.key
    :set_limits(order) => order.key
    :limits | :join(_) | :poll | :speed(_) | :slope(_) | :challenge(_) | :leave => none
  }
}

pub fn Command.needs_session(self) -> Bool {
  self is :poll | :speed(_) | :slope(_) | :challenge(_) | :leave
}

pub data Request is Json {
  command: format.Flat<Command>,
  session: Size = 0,
  seq: Size = 0,        // higher for each new request in a session, or from the therapist
  seen_step: Size = 0,  // the reply has the steps after this one
}
  where not command.value.needs_session() or (session > 0 and seq > 0),
    "needs a session and a seq, from 1 up",
    command.value.key() is none or seq > 0, "needs a seq, from 1 up"

pub type Refusal =
  | malformed
  | busy
  | no_session
  | stale
  | over_speed_limit
  | over_split_limit
  | over_slope_limit
  | over_jolt_limit
  | not_walking
  | challenge_in_progress
  | settling
  | halted
  | wrong_key
  | out_of_range

pub type ChallengeState = waiting | running | done | canceled | over_limits

// `seq` is that of the request, and `step` is the number of the step that landed on the changed
// belt. `delivered` is that belt's speed at the step's time, less the speed it would have had.
pub data ChallengeReport { seq: Size, state: ChallengeState, step: Int?, delivered: Int? }

pub data Status {
  time: Size,
  left: Speed,
  right: Speed,
  slope: Slope,
  position: Int,
  feet_down: List<Side>,
  last_step: Size,
  steps: List<Step>,
  challenge: ChallengeReport?,  // the game's latest
  limits: Limits,
  settling: Bool,
}

// A reply has no "type", so it's never taken for a request.
pub data Reply is Json {
  seq: Size? = none,
  nonce: Nonce? = none,
  error: Refusal? = none,
  detail: Text? = none,
  session: Size? = none,
  limits: Limits? = none,
  last_seq: Size? = none,
  halted: Bool? = none,
  in_session: Bool? = none,
  status: Status? = none,
}

// A game matches replies by their seq or nonce, so those are read apart from whatever is wrong.
fn malformed(document: json.Doc, fault: json.Error) -> Reply {
  var reply = Reply { error: :malformed, detail: fault.public_message() }
  if document.at("seq").as_int() is some(seq) and seq > 0 { reply.seq = Size.of(seq) }
  if document.at("type").as_text() == "join" and document.at("nonce").as_int() is some(nonce) {
    reply.nonce = Nonce.of(nonce)
  }

  reply
}

// Returns none for a datagram that isn't meant as a request. Those get no reply, or two servers
// could answer each other's errors forever.
pub fn answer(datagram: [u8], handle: fn(Request) -> Reply) -> Text? {
  document = json.parse(datagram) catch _ { return none }
  if document.at("type").as_text() is none { return none }

  request = json.decode_strict<Request>(datagram) catch e {
    return json.encode(malformed(document, e))
  }

  json.encode(handle(request))
}
