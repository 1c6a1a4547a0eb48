import random

// The fields of a request, each with its value in JSON.
type Fields = Map<Text, Text>

const commands: List<Text> = [
  `"type":"limits"`,
  `"type":"join","nonce":1`,
  `"type":"poll"`,
  `"type":"speed","left":800,"right":800,"at_liftoff":true`,
  `"type":"slope","slope":100`,
  `"type":"challenge","side":"left","change":100,"after_step":3`,
  `"type":"leave"`,
  `"type":"watch","key":7`,
  `"type":"halt","key":7`,
  `"type":"release","key":7`,
  `"type":"set_limits","key":7,"max_speed":1,"max_split":2,"max_jolt":3`,
  `"type":"set_limits","key":7,"max_uphill":4,"max_downhill":5`,
]

// Only the therapist's numbers can be this large.
const past_int = "9223372036854775808"

// Apart from that, no field can have any of these.
const bad_values: List<Text> = ["800.5", "6.0", "1e1", `"six"`, "null", "[1]", past_int]

type Positive = Int where 1 <= it <= 1 << 56
type Flaw = bad_value | unknown_field

fn fields_of(command: Str) -> Fields {
  var fields = Fields()
  for member in json.parse("\{{command},\"session\":1,\"seen_step\":0}").root().entries() {
    fields[member.name] = member.value.json()
  }

  fields
}

// Returns the reply to a request that has to be refused without being handled.
fn refusal_of(datagram: Str) -> Reply {
  text = answer(datagram, _ => panic("it was handled")) else panic("no reply")
  reply = json.decode<Reply>(text)
  expect reply.error == :malformed and text.size <= 1200
  reply
}

test "whatever is wrong with a request, its reply says where, and can be matched to it" (
  seq: Positive,
  nonce: Nonce,
  seed: Int,
) {
  var rng = random.new(seed), fields = fields_of(commands[each(0..commands.size)])
  is_join = fields.has("nonce")
  fields["seq"] = "{seq}"
  if is_join { fields["nonce"] = "{nonce}" }
  (flawed, value): (Text, Text) = match each(Flaw.all) {
    :bad_value => (fields.keys()[rng.below(fields.size)], bad_values[rng.below(bad_values.size)])
    :unknown_field => (if is_join or rng.chance(0.8) { "é{rng.below(1000)}" } else { "nonce" }, "1")
  }

  fields[flawed] = value
  var members = fields.map((name, written) => "\"{name}\":{written}")
  rng.shuffle(edit members)
  datagram = "\{{members.join(",")}}"
  if flawed == "type" and not value.starts_with(`"`) {  // Then it isn't meant as a request.
    expect answer(datagram, _ => panic("it was handled")) is none
    return
  }

  if (flawed == "key" or flawed.starts_with("max_")) and value == past_int {
    expect answer(datagram, _ => Reply {}) == `{}`
    return
  }

  reply = refusal_of(datagram)
  expect reply.seq == if flawed == "seq" { none } else { seq }
  expect reply.nonce
    == if is_join and flawed != "nonce" and flawed != "type" { nonce } else { none }
  expect reply.detail is some(detail) and detail.contains(flawed)
}

test "a seq or a nonce that's out of range isn't returned" {
  for seq in [0, -1, (1 << 56) + 1] {
    expect refusal_of("\{\"type\":\"poll\",\"session\":1,\"seq\":{seq}}").seq is none
  }

  for nonce in [0, -1, 1 << 53] {
    reply = refusal_of("\{\"type\":\"join\",\"seq\":3,\"nonce\":{nonce}}")
    expect reply.nonce is none and reply.seq == 3
  }
}

expect refusal_of(`{"type":"poll","seq":3}`).seq == 3
expect refusal_of(`{"type":"slope","session":1,"seq":3}`).seq == 3
expect refusal_of(`{"type":"watch","seq":3}`).seq == 3
expect refusal_of(`{"type":"watch","key":7}`).seq is none
expect refusal_of(`{"type":"poll","session":1,"seq":3,"key":7}`).seq == 3

test "the reply fits in one packet, however long the unknown name is" {
  name = each("aa", "é", `\\`, `\"`, "\u{7f}\u{7f}").repeat(490)
  expect refusal_of("\{\"type\":\"join\",\"nonce\":9007199254740991,\"{name}\":1}").nonce
    == max_exact
}

test "so does the therapist's longest reply, after years of walking" {
  var log = steps.StepLog.new()
  for at in 0..8 {
    log.record(Side.all[at % 2], 999_999_999_999, i32([1000, 9999][at % 2]))
  }

  status = Status {
    time: 999_999_999_999,
    left: 2000,
    right: 2000,
    slope: -1500,
    position: -1000,
    feet_down: [:left, :right],
    last_step: 999_999_999,
    steps: log.after(0, steps_per_reply),
    challenge: ChallengeReport {
      seq: 1 << 56,
      state: :over_limits,
      step: 999_999_999,
      delivered: -1000,
    },
    limits: Limits {
      max_speed: 2000,
      max_split: 2000,
      max_jolt: 1000,
      max_uphill: 1500,
      max_downhill: 1500,
    },
    settling: false,
  }

  reply = Reply {
    seq: 1 << 56,
    error: :out_of_range,
    last_seq: 1 << 56,
    halted: false,
    in_session: false,
    status,
  }

  expect json.encode(reply).replace(`"number":`, `"number":99999999`).size <= 1200
}
