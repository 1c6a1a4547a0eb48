// These tests run the real main on a simulated network and clock.
import json
import random
import server/scenarios { checkpoint, kill, send_sigterm, udp_connect_to, wait, write_bytes }
import ./protocol { Refusal, Reply, Status }
import ./steps { Step }

with scenarios

fn with_server(flags: [Str], scenario: fn()) {
  scenarios.run(main, settings: ["--port", "8090"] + flags, () => {
    for client in ["game", "rival", "therapist"] { udp_connect_to(client, 8090) }

    scenario()
  })
}

// Returns the reply, which is empty if none came.
fn send(client: Str, datagram: Str) -> Text {
  write_bytes(client, datagram, 100ms).bytes().utf8_lossy()
}

fn ask(client: Str, datagram: Str) -> Reply { json.decode<Reply>(send(client, datagram)) }

test "anyone can read the therapist's limits" {
  with_server(["--max-speed", "900", "--max-downhill", "0"], () => {
    expect send("game", `{"type":"limits"}`)
      == `{"limits":{"max_speed":900,"max_split":700,"max_jolt":500,"max_uphill":600,`
        + `"max_downhill":0}}`
  })
}

test "if a flag is given twice, the last one counts, even if it's the wider limit" {
  with_server(["--max-speed", "900", "--max-speed", "1200"], () => {
    expect ask("game", `{"type":"limits"}`).limits?.max_speed == 1200
  })
}

test "a bad request is told what's wrong with it" {
  with_server([], () => {
    expect send("game", `{"type":"fly"}`).starts_with(`{"error":"malformed","detail":`)
    expect send("game", `{"type":"limits","max_speed":2000}`)
      == `{"error":"malformed","detail":"\"max_speed\": line 1: the name at column 18 isn't allowed here"}`
  })
}

test "a datagram that isn't a request gets no reply" {
  with_server([], () => {
    own_reply = send("game", `{"type":"fly"}`)
    for datagram in ["hello", "[1]", `{"type":`, own_reply] { expect send("game", datagram) == "" }

    expect send("game", `{"type":"limits"}`.pad_end(1024)).starts_with(`{"limits":`)
    expect send("game", `{"type":"limits"}`.pad_end(1025)) == ""
  })
}

test "a shutdown is prompt" {
  with_server([], () => {
    since = checkpoint()
    send_sigterm()
    expect since.exit_codes() == [0] and checkpoint().at - since.at < 1000
  })
}

fn join(client: Str, nonce: Int = 7) -> Reply {
  ask(client, "\{\"type\":\"join\",\"nonce\":{nonce}}")
}

fn new_session(nonce: Int = 7) -> Size { join("game", nonce).session else panic("no session") }

// Sends a request in a session. `fields` are the rest of its JSON.
fn order(session: Int, seq: Int, fields: Str, client: Str = "game") -> Reply {
  ask(client, "\{\"session\":{session},\"seq\":{seq},{fields}}")
}

test "a game drives the belts, and its silence frees the treadmill" {
  with_server([], () => {
    session = new_session()
    expect ask("game", "\{\"type\":\"poll\",\"session\":{session}}").error == :malformed
    expect order(session, 1, `"type":"speed","left":400,"right":200`).error is none
    expect order(session, 2, `"type":"leave"`, client: "rival").error == :no_session
    wait(900ms)
    status = order(session, 2, `"type":"poll"`).status else panic("no status")
    expect status.left == 400 and status.right == 200

    wait(3000ms)
    expect join("rival").error == :busy
    wait(400ms)
    expect join("rival").session == session + 1
  })
}

test "a join needs a nonce from 1 to 2^53 - 1, which comes back in its reply" {
  with_server([], () => {
    for field in ["", `,"nonce":0`, `,"nonce":1.5`, `,"nonce":9007199254740992`] {
      reply = ask("rival", "\{\"type\":\"join\"{field}}")
      expect reply.error == :malformed and reply.nonce is none
    }

    welcome = join("game", 9007199254740991)
    expect welcome.session is not none and welcome.nonce == 9007199254740991
    expect join("rival", 1) == Reply { nonce: 1, error: :busy }
  })
}

// This reads the clock itself, since a checkpoint takes 50 ms.
fn wait_until(time: MonotonicTime) { wait(time - Clock.monotonic()) }

// Returns the belts' speeds from a poll with this seq.
fn speeds(session: Int, seq: Int) -> (Speed, Speed) {
  status = order(session, seq, `"type":"poll"`).status else panic("no status")
  (status.left, status.right)
}

test "a game that restarts on the same socket waits for its old session to end" {
  with_server([], () => {
    first = new_session()
    sent = Clock.monotonic()
    expect order(first, 1, `"type":"speed","left":400,"right":400`).error is none

    // It takes a second of silence, 0.8 s to slow down, and 1.5 s at rest.
    for elapsed in 500..3300 by 100 {
      wait_until(sent + elapsed * 1ms)
      expect join("game", 8) == Reply { nonce: 8, error: :busy }
    }

    wait_until(sent + 3300ms)
    second = new_session(nonce: 8)
    expect second != first
    reply = order(second, 1, `"type":"speed","left":300,"right":300`)
    expect reply.error is none and reply.status?.left == 0 and reply.status?.right == 0
    wait(700ms)
    expect speeds(second, 2) == (300, 300)
  })
}

test "a repeated join gets its session while that runs, and never another" {
  with_server([], () => {
    welcome = join("game", 7)
    expect welcome.nonce == 7 and join("game", 7) == welcome
    session = welcome.session else panic("no session")
    expect order(session, 1, `"type":"leave"`).error is none
    expect join("game", 7) == Reply { nonce: 7, error: :no_session }
    expect join("rival", 7).session is not none
    expect join("game", 7) == Reply { nonce: 7, error: :no_session }
  })
}

test "a join that repeats a field is ignored, and a repeated leave is told only no_session" {
  with_server([], () => {
    expect send("game", `{"type":"join","nonce":7,"nonce":7}`) == ""
    session = new_session(nonce: 7)
    leave = "\{\"type\":\"leave\",\"session\":{session},\"seq\":1}"
    reply = ask("game", leave)
    expect reply.error is none and reply.status is not none
    expect send("game", leave) == `{"seq":1,"error":"no_session"}`
  })
}

// The flags stay the same, and so do the port and the seed.
fn restart_server() {
  kill()
  scenarios.start([])
}

test "a request from before the server's restart isn't carried out" {
  with_server(["--seed", "5"], () => {
    first = new_session(nonce: 7)
    restart_server()
    second = new_session(nonce: 8)
    expect order(first, 40, `"type":"speed","left":1500,"right":1500`).error == :no_session
    expect second != first
    wait(500ms)
    expect speeds(second, 1) == (0, 0)
  })
}

test "a request is judged by when it arrives, so a late one can't hide the silence before it" {
  (silence, refusal): (Duration, Refusal?) = each((990ms, none), (1s, :no_session))
  with_server([], () => {
    session = new_session()
    sent = Clock.monotonic()
    _ = order(session, 1, `"type":"speed","left":400,"right":400`)

    // This wakes the server just before the deadline, so that nothing but the poll wakes it again.
    wait_until(sent + 950ms)
    _ = ask("rival", `{"type":"limits"}`)
    wait_until(sent + silence)
    expect order(session, 2, `"type":"poll"`).error == refusal
  })
}

test "the treadmill's time keeps up with the clock" {
  with_server([], () => {
    session = new_session()
    start = Clock.monotonic()
    first = order(session, 1, `"type":"poll"`).status?.time else panic("no status")
    for at, elapsed in [70, 100, 350, 1290] {
      wait_until(start + elapsed * 1ms)
      expect order(session, at + 2, `"type":"poll"`).status?.time == first + elapsed
    }
  })
}

test "each limit that the therapist sets is reported, can be reached, and can't be passed" {
  // Each is tighter than its default, and no two are the same.
  flags = "--max-speed 900 --max-split 300 --max-jolt 200 --max-uphill 150 --max-downhill 50"
  with_server(flags.words().list(), () => {
    tight = Limits {
      max_speed: 900,
      max_split: 300,
      max_jolt: 200,
      max_uphill: 150,
      max_downhill: 50,
    }

    expect ask("game", `{"type":"limits"}`).limits == tight
    welcome = join("game")
    expect welcome.limits == tight
    session = welcome.session else panic("no session")
    verdicts: List<(Str, Refusal?)> = [
      (`"type":"speed","left":901,"right":900`, :over_speed_limit),
      (`"type":"speed","left":900,"right":599`, :over_split_limit),
      (`"type":"speed","left":900,"right":600`, none),
      (`"type":"slope","slope":151`, :over_slope_limit),
      (`"type":"slope","slope":150`, none),
      (`"type":"slope","slope":-51`, :over_slope_limit),
      (`"type":"slope","slope":-50`, none),
      (`"type":"challenge","side":"right","change":201`, :over_jolt_limit),
      (`"type":"challenge","side":"right","change":200`, none),
    ]

    for at, (fields, refusal) in verdicts { expect order(session, at + 1, fields).error == refusal }
  })
}

test "the walker is made from the flags" {
  expect Options { mass: 45, limp: -30, noise: 7, seed: 9 }.setup()
    == Setup { body: Body { mass: 45, limp: -30 }, noise: 7, seed: 9 }
}

test "of games that join at once, one gets the treadmill" {
  with_server([], () => {
    replies = simulate(only: [], () => tasks.map(["game", "rival"], name => join(name)))
    expect replies.count(reply => reply.session is not none) == 1
    expect replies.count(reply => reply.error == :busy) == 1
  })
}

// Polls twice a second with these seqs, and returns the last reply's status.
fn keep_polling(session: Int, first_seq: Int, last_seq: Int, seen_step: Int = 0) -> Status {
  var status: Status? = none
  for seq in first_seq..=last_seq {
    wait(500ms)
    status = order(session, seq, "\"type\":\"poll\",\"seen_step\":{seen_step}").status
  }

  status else panic("no status")
}

test "a game reads the walker's limp from the steps" {
  with_server(["--limp", "100"], () => {
    session = new_session()
    _ = order(session, 1, `"type":"speed","left":1000,"right":1000`)
    status = keep_polling(session, 2, 40, seen_step: 20)
    expect status.steps.map(step => step.number) == [21, 22, 23, 24, 25, 26, 27, 28]
    for step in status.steps {
      expect (step.length - if step.side is :left { 650 } else { 550 }).abs() < 30
      expect step.symmetry is some(symmetry) and 50 < symmetry < 120
    }

    expect status.position.abs() < 50
  })
}

test "a game tilts the deck, changes speed at liftoff, and leaves" {
  with_server([], () => {
    session = new_session()
    _ = order(session, 1, `"type":"speed","left":800,"right":800`)
    _ = order(session, 2, `"type":"slope","slope":-120`)
    expect keep_polling(session, 3, 8).slope == -120

    // A ramp would pass through the speeds in between.
    var status =
      order(session, 9, `"type":"speed","left":1200,"right":800,"at_liftoff":true`).status
    for seq in 10..30 {
      expect status?.left == 800 or status?.left == 1200
      wait(100ms)
      status = order(session, seq, `"type":"poll"`).status
    }

    expect status?.left == 1200
    expect order(session, 30, `"type":"leave"`).error is none
    expect order(session, 31, `"type":"poll"`).error == :no_session
  })
}

test "a challenge that the network repeats happens once" {
  with_server([], () => {
    session = new_session()
    _ = order(session, 1, `"type":"speed","left":800,"right":800`)
    _ = keep_polling(session, 2, 9)
    stumble = `"type":"challenge","side":"right","change":400`
    for _ in 0..2 { expect order(session, 10, stumble).error is none }

    done = keep_polling(session, 11, 17).challenge
    expect done?.seq == 10 and done?.state == :done
    expect order(session, 10, stumble).error == :stale
    expect keep_polling(session, 18, 24).challenge == done
  })
}

test "a status has the speeds, the walker, the unseen steps and the challenge" {
  with_server(["--noise", "0"], () => {
    session = new_session()
    _ = order(session, 1, `"type":"speed","left":800,"right":800`)
    _ = order(session, 2, `"type":"challenge","side":"right","change":400,"after_step":4`)
    _ = keep_polling(session, 3, 10)
    expect send("game", "\{\"type\":\"poll\",\"session\":{session},\"seq\":11,\"seen_step\":4}")
      == `{"seq":11,"status":{"time":4090,"left":800,"right":1200,"slope":0,"position":-132,`
        + `"feet_down":["right"],"last_step":5,`
        + `"steps":[{"number":5,"side":"right","time":3510,"length":542,"symmetry":16}],`
        + `"challenge":{"seq":2,"state":"running","step":5,"delivered":400},`
        + `"limits":{"max_speed":1500,"max_split":700,"max_jolt":500,"max_uphill":600,`
        + `"max_downhill":300},"settling":false}}`
  })
}

// What the games have sent, any of which the network may deliver again. An order names its session
// by its place among all that were granted, so the model doesn't rely on the server's numbers.
data SentJoin { client: Text, nonce: Int }
data SentOrder { grant: Size, seq: Int, wish: Wish }
type Sent = join(SentJoin) | order(SentOrder)

table Wish | fields: Str {
  walk     | `"type":"speed","left":400,"right":400`
  stop     | `"type":"speed","left":0,"right":0`
  leave    | `"type":"leave"`
}

data Grant { client: Text, session: Size }

// A plain model of one run of the server.
type Model {
  joins: List<SentJoin> = [],  // those that began a session
  is_held: Bool = false,       // by the last of them
  last_seq: Int = 0,
  silence: Duration = 0ms,
  speed: Int = 0,
  goal: Int = 0,
  rest_owed: Int = 0,  // in ms, before a game may join
}

// Lets 100 ms pass.
fn Model.advance(edit self) {
  goal = if @is_held { @goal } else { 0 }
  if @speed > 0 or goal > 0 { @rest_owed = 1500 } else { @rest_owed -= 100 }
  @speed = goal.clamp(@speed - 50, @speed + 50)
  @silence += 100ms
  if @silence >= 1s { @is_held = false }
}

fn Model.check_join(edit self, sent: SentJoin, edit grants: List<Grant>) {
  reply = join(sent.client, sent.nonce)
  nonce = sent.nonce
  if @is_held and @joins.last() == sent {
    expect reply == Reply { nonce, session: grants.last()?.session, limits: Limits {} }
  } else if @joins.has(sent) {
    expect reply == Reply { nonce, error: :no_session }
  } else if @is_held or @rest_owed > 0 {
    expect reply == Reply { nonce, error: :busy }
  } else {
    session = reply.session else panic("a free treadmill wasn't granted")
    expect 1 <= session < 1 << 53 and grants.all(grant => grant.session != session)
    grants.push(Grant { client: sent.client, session })
    self = Model { joins: @joins + [sent], is_held: true }
  }
}

fn Model.check_order(edit self, sent: SentOrder, grants: [Grant]) {
  grant = grants[sent.grant]
  reply = order(grant.session, sent.seq, sent.wish.fields, grant.client)
  if not @is_held or sent.grant != grants.size - 1 {
    expect reply.error == :no_session
  } else if sent.seq < @last_seq {
    expect reply.error == :stale
  } else {
    expect reply.error is none and reply.status?.left == @speed and reply.status?.right == @speed
    if sent.seq == @last_seq { return }
    @last_seq = sent.seq
    @silence = 0ms
    @goal = if sent.wish is :walk { 400 } else { 0 }
    @is_held = sent.wish is not :leave
  }
}

fn any_datagram(edit rng: random.Rng, history: [Sent], grants: [Grant], last_seq: Int) -> Sent {
  if grants.is_empty() or rng.chance(0.3) {
    :join(SentJoin { client: ["game", "rival"][rng.below(2)], nonce: 1 + rng.below(4) })
  } else if rng.chance(0.5) {
    history[rng.below(history.size)]
  } else {
    :order(SentOrder { grant: grants.size - 1, seq: last_seq + 1, wish: Wish.all[rng.below(3)] })
  }
}

test "sessions stay apart, whatever restarts and whatever the network repeats" (seed: Int) {
  with_server([], () => {
    var rng = random.new(seed), model = Model {}, grants = List<Grant>(), history = List<Sent>()
    for _ in 0..80 {
      if rng.chance(0.03) {
        restart_server()
        model = Model {}
      }

      sent = any_datagram(edit rng, history, grants, model.last_seq)
      sent_at = Clock.monotonic()
      match sent {
        :join(request) => model.check_join(request, edit grants)
        :order(request) => model.check_order(request, grants)
      }

      history.push(sent)
      pauses = if rng.chance(0.2) { 1 + rng.below(15) } else { 1 }
      wait_until(sent_at + pauses * 100ms)
      for _ in 0..pauses { model.advance() }
    }
  })
}

test "a malformed request is answered with its seq, which it doesn't use up" {
  with_server([], () => {
    session = new_session()
    reply = order(session, 5, `"type":"speed","left":800.5,"right":800`)
    expect reply.error == :malformed and reply.seq == 5
    expect order(session, 5, `"type":"speed","left":800,"right":800`).error is none
    status = keep_polling(session, 6, 9)
    expect status.left == 800 and status.right == 800
  })
}

test "an unknown field is named, and malformed requests don't keep a session alive" {
  with_server([], () => {
    joined = Clock.monotonic()
    session = new_session()
    for elapsed in [300ms, 600ms, 900ms] {
      wait_until(joined + elapsed)
      reply = order(session, 6, `"type":"poll","speeed":1`)
      expect reply.detail is some(detail) and detail.contains("speeed")
      expect reply.error == :malformed and reply.seq == 6
      for seq in ["-1", `"six"`] {
        unnumbered = ask("game", "\{\"type\":\"poll\",\"session\":{session},\"seq\":{seq}}")
        expect unnumbered.error == :malformed and unnumbered.seq is none
      }
    }

    wait_until(joined + 1s)
    expect order(session, 6, `"type":"poll"`).error == :no_session
  })
}

// The key that the running server printed, after the line with its port.
fn printed_key() -> Int {
  output = scenarios.Checkpoint {}.output()
  [.., first, second] = output.lines() else panic("two lines weren't printed")
  expect first == "listening on 127.0.0.1:8090"
  key = second.strip_prefix("therapist key ")?.to_int() else panic("no key")
  expect 1 <= key < 1 << 53
  key
}

// Sends one of the therapist's requests. `fields` are the rest of its JSON.
fn supervise(key: Int, seq: Int, fields: Str, client: Str = "therapist") -> Reply {
  reply = send(client, "\{\"key\":{key},\"seq\":{seq},{fields}}")
  expect not reply.contains("{key}")
  json.decode<Reply>(reply)
}

test "the therapist sees each game's steps, and keeps no session alive" {
  with_server([], () => {
    key = printed_key()
    idle = supervise(key, 1, `"type":"watch"`)
    expect idle.status is not none
    expect idle
      == Reply { seq: 1, last_seq: 0, halted: false, in_session: false, status: idle.status }

    session = new_session()
    _ = order(session, 1, `"type":"speed","left":800,"right":800`)
    var steps = List<Step>(), seq = 1, sent = Clock.monotonic()
    while steps.size < 10 {
      sent += 100ms
      seq += 1
      wait_until(sent)
      seen = "\"seen_step\":{steps.size}"
      status = order(session, seq, "\"type\":\"poll\",{seen}").status else panic("no status")
      expect supervise(key, 1, "\"type\":\"watch\",{seen}").status?.steps == status.steps
      steps += status.steps
    }

    for elapsed in 100..=1000 by 100 {
      wait_until(sent + elapsed * 1ms)
      expect supervise(key, 1, `"type":"watch"`).in_session == (elapsed < 1000)
    }

    wait(1600ms + 1500ms)
    _ = new_session(nonce: 8)
    expect supervise(key, 1, `"type":"watch","seen_step":0`).status?.steps == copy steps[..8]
  })
}

test "any other whole number is a wrong key, and is told only that" {
  with_server([], () => {
    key = printed_key()
    for wrong in [
      "0",
      "{key + 1}",
      "{-key}",
      "{key + (1 << 53)}",
      "{i128(key) + (1 << 64)}",
      "9".repeat(900),
    ] {
      expect send("therapist", "\{\"type\":\"watch\",\"seq\":3,\"key\":{wrong}}")
        == `{"seq":3,"error":"wrong_key"}`
    }
  })
}

test "the therapist's requests share one seq, from any socket, and only a halt is obeyed late" {
  with_server([], () => {
    key = printed_key()
    expect supervise(key, 5, `"type":"halt"`).error is none
    late = supervise(key, 4, `"type":"release"`, client: "rival")
    expect late.error == :stale and late.halted == true and late.status is not none
    reused = supervise(key, 5, `"type":"release"`)
    expect reused.error == :stale and reused.halted == true
    for seq in [99, 1] {
      watched = supervise(key, seq, `"type":"watch"`)
      expect watched.error is none and watched.seq == seq and watched.last_seq == 5
    }

    expect supervise(key, 6, `"type":"release"`, client: "game").halted == false
    session = new_session()
    expect supervise(key, 5, `"type":"set_limits","max_speed":0`).error == :stale
    expect order(session, 1, `"type":"speed","left":400,"right":400`).error is none
    expect supervise(key, 5, `"type":"halt"`).error is none
    expect order(session, 2, `"type":"poll"`).error == :no_session
  })
}

test "only the same request is a repeat, and only a new release lifts a halt" {
  with_server([], () => {
    key = printed_key()
    expect supervise(key, 1, `"type":"set_limits","max_speed":1000`).error is none
    other = supervise(key, 1, `"type":"set_limits","max_speed":300`)
    expect other.error == :stale and other.status?.limits.max_speed == 1000
    expect supervise(key, 1, `"type":"release"`).error == :stale
    expect supervise(key, 1, `"type":"set_limits","max_speed":1000,"seen_step":3`).error is none

    expect supervise(key, 2, `"type":"halt"`).halted == true
    expect supervise(key, 3, `"type":"release"`).halted == false
    late = supervise(key, 2, `"type":"halt"`)
    expect late.error is none and late.halted == true and late.last_seq == 3
    repeated = supervise(key, 3, `"type":"release"`)
    expect repeated.error is none and repeated.halted == true
    expect supervise(key, 4, `"type":"release"`).halted == false
  })
}

test "a repeat names the same limits with the same values, however they're written" {
  with_server([], () => {
    key = printed_key()
    verdicts: List<(Str, Str, Refusal?)> = [
      (`"max_speed":900,"max_jolt":0`, `"max_jolt":-0, "max_speed":900`, none),
      (`"max_speed":900`, `"max_speed":900,"max_split":700`, :stale),
      (`"max_speed":18446744073709551617`, `"max_speed":18446744073709551617`, :out_of_range),
      (`"max_speed":18446744073709551617`, `"max_speed":18446744073709551618`, :stale),
    ]

    for at, (first, second, refusal) in verdicts {
      _ = supervise(key, at + 1, "\"type\":\"set_limits\",{first}")
      expect supervise(key, at + 1, `"type":"halt"`).error is none  // This wasn't the first.
      expect supervise(key, at + 1, "\"type\":\"set_limits\",{second}").error == refusal
    }
  })
}

test "a set_limits that names no limit uses up its seq, and a malformed halt does nothing" {
  with_server([], () => {
    key = printed_key()
    empty = supervise(key, 4, `"type":"set_limits","session":99`)
    expect empty.error is none and empty.last_seq == 4
    expect supervise(key, 4, `"type":"set_limits","max_speed":1500`).error == :stale
    for offered in [0, key] {
      reply = ask("therapist", "\{\"type\":\"halt\",\"key\":{offered},\"seq\":5,\"speeed\":1}")
      expect reply.error == :malformed and reply.seq == 5
    }

    watched = supervise(key, 1, `"type":"watch"`)
    expect watched.halted == false and watched.last_seq == 4
  })
}

test "a restart draws another key, whatever the seed" {
  with_server(["--seed", "5"], () => {
    old_key = printed_key()
    restart_server()
    key = printed_key()
    expect key != old_key
    expect send("therapist", "\{\"type\":\"halt\",\"key\":{old_key},\"seq\":50}")
      == `{"seq":50,"error":"wrong_key"}`
    expect ask("therapist", `{"type":"halt","seq":50}`).error == :malformed
    reply = supervise(key, 1, `"type":"halt"`)
    expect reply.error is none and reply.halted == true
  })
}

test "a restart lifts a halt, and forgets the therapist's limits and seq" {
  with_server([], () => {
    expect supervise(printed_key(), 1, `"type":"set_limits","max_speed":300`).error is none
    expect supervise(printed_key(), 2, `"type":"halt"`).halted == true
    restart_server()
    watched = supervise(printed_key(), 1, `"type":"watch"`)
    expect watched.halted == false and watched.last_seq == 0
    welcome = join("game")
    expect welcome.session is not none and welcome.limits?.max_speed == 1500
  })
}

test "of a halt and joins that come at once, the halt wins" {
  with_server([], () => {
    key = printed_key()
    replies = simulate(only: [], () => tasks.map(["game", "therapist", "rival"], name => {
      if name == "therapist" { supervise(key, 1, `"type":"halt"`) } else { join(name) }
    }))

    expect replies.count(reply => reply.session is not none) <= 1
    after = supervise(key, 1, `"type":"watch"`)
    expect after.halted == true and after.in_session == false
  })
}

test "each limit can be set from 0 up to its value at startup, and leaves the others" {
  flags = "--max-speed 900 --max-split 300 --max-jolt 200 --max-uphill 150 --max-downhill 50"
  with_server(flags.words().list(), () => {
    key = printed_key()
    at_startup = send("game", `{"type":"limits"}`)
    var seq = 0
    for limit in json.parse(at_startup).at("limits").entries() {
      (field, widest) = ("\"{limit.name}\":", limit.value.int())
      verdicts: List<(Text, Refusal?, Int)> = [
        ("0", none, 0),
        ("-1", :out_of_range, 0),
        ("{widest + 1}", :out_of_range, 0),
        ("18446744073709551617", :out_of_range, 0),
        ("null", :malformed, 0),
        ("{widest}", none, widest),
      ]

      for (asked, refusal, kept) in verdicts {
        seq += 1
        for _ in 0..2 {
          expect supervise(key, seq, "\"type\":\"set_limits\",{field}{asked}").error == refusal
        }

        expect send("game", `{"type":"limits"}`)
          == at_startup.replace("{field}{widest}", "{field}{kept}")
      }
    }
  })
}

test "a belt jumps again only after the cooldown in the flags, which is 0 unless it's given" {
  (flags, expected) = each(("", 800), ("--cooldown 0", 800), ("--cooldown 10000", 1000))
  with_server(flags.words().list(), () => {
    session = new_session()
    _ = order(session, 1, `"type":"speed","left":800,"right":800`)
    _ = keep_polling(session, 2, 9)
    _ = order(session, 10, `"type":"speed","left":1000,"right":1000,"at_liftoff":true`)
    jumped = keep_polling(session, 11, 14)
    expect jumped.left == 1000 and jumped.right == 1000
    _ = order(session, 15, `"type":"speed","left":800,"right":800,"at_liftoff":true`)
    later = keep_polling(session, 16, 19)
    expect later.left == expected and later.right == expected
  })
}

// Returns the challenge's report from a poll with this seq, as it's written.
fn written_report(session: Int, seq: Int) -> Text {
  reply = send("game", "\{\"type\":\"poll\",\"session\":{session},\"seq\":{seq}}")
  json.parse(reply).at("status").at("challenge").json()
}

test "a challenge's report says how much of it was delivered, once it has a step" {
  (asked, delivered) = each((1300, 100), (1450, 50))
  with_server([], () => {
    session = new_session()
    _ = order(session, 1, `"type":"speed","left":1300,"right":1300`)
    _ = keep_polling(session, 2, 9)
    _ = order(session, 10, `"type":"challenge","side":"left","change":100`)
    var seq = 11
    while written_report(session, seq) == `{"seq":10,"state":"waiting"}` {
      wait(10ms)
      seq += 1
    }

    expect written_report(session, seq) == `{"seq":10,"state":"running"}`
    _ = order(session, seq + 1, "\"type\":\"speed\",\"left\":{asked},\"right\":{asked}")
    _ = keep_polling(session, seq + 2, seq + 5)
    expect written_report(session, seq + 6)
      == "\{\"seq\":10,\"state\":\"done\",\"step\":8,\"delivered\":{delivered}}"
  })
}
