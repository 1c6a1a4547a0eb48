// These tests run the real main on a simulated network and clock.
import server/scenarios { checkpoint, send_sigterm, udp_connect_to, write_bytes }

with scenarios

fn with_server(flags: [Str], scenario: fn()) {
  scenarios.run(main, settings: ["--port", "8090"] + flags, () => {
    for client in ["game", "rival"] { udp_connect_to(client, 8090) }

    scenario()
  })
}

// Returns the reply, which is empty if none came.
fn send(client: Str, datagram: Str) -> Text {
  write_bytes(client, datagram, 100ms).bytes().utf8_lossy()
}

test "anyone can read the therapist's limits" {
  with_server(["--max-speed", "900", "--max-downhill", "0"], () => {
    expect send("game", `{"type":"limits"}`)
      == `{"limits":{"max_speed":900,"max_split":700,"max_jolt":500,"max_uphill":600,`
        + `"max_downhill":0}}`
  })
}

test "a bad request is told what's wrong with it" {
  with_server([], () => {
    expect send("game", `{"type":"fly"}`).starts_with(`{"error":"malformed","detail":`)
    expect send("game", `{"type":"limits","max_speed":2000}`)
      == `{"error":"malformed","detail":"line 1: the name at column 18 isn't allowed here"}`
  })
}

test "a datagram that isn't a request gets no reply" {
  with_server([], () => {
    own_reply = send("game", `{"type":"fly"}`)
    for datagram in ["hello", "[1]", `{"type":`, own_reply] { expect send("game", datagram) == "" }

    expect send("game", `{"type":"limits"}` + " ".repeat(protocol.max_request_size)) == ""
  })
}

test "a shutdown is prompt" {
  with_server([], () => {
    since = checkpoint()
    send_sigterm()
    expect since.exit_codes() == [0] and checkpoint().at - since.at < 1000
  })
}
