// The server: it reads the options, keeps the treadmill up with the clock, and answers each
// datagram.
//
// It listens only on this machine. On an open network a sender's address can be forged, and replies
// are larger than requests.
must only panic explicitly

import cli
import clock { random_id }
import io
import json
import net
import serving
import tasks
import ./cooldown { Cooldown }
import ./deck { Setup }
import ./limits { Jolt, Limits, Speed, Tilt }
import ./plate { Noise }
import ./protocol
import ./sessions
import ./ticks
import ./treadmill { Treadmill }
import ./walker { Body, Kilograms, Limp }

const host: Host = "127.0.0.1"
const tick = ticks.tick_ms * 1ms

// Nobody sees the treadmill between requests, so this only keeps it from falling far behind.
const longest_wait = 100ms

const usual_limits = Limits {}
const usual_setup = Setup {}

// Simulates a split-belt treadmill and its walker, for a game to drive over UDP.
data Options is cli.Cli {
  port: net.Port = 7400,  // where to listen, on this machine
  max_speed: Speed = usual_limits.max_speed,  // the fastest a belt may run, in mm/s
  max_split: Speed = usual_limits.max_split,  // how far the belts may differ, in mm/s
  max_jolt: Jolt = usual_limits.max_jolt,  // the largest sudden change, in mm/s
  max_uphill: Tilt = usual_limits.max_uphill,  // in hundredths of a degree
  max_downhill: Tilt = usual_limits.max_downhill,  // in hundredths of a degree
  cooldown: Cooldown = 0,  // how long a belt rests from jumping after a jump, in ms
  mass: Kilograms = usual_setup.body.mass,  // the walker's, in kg
  limp: Limp = usual_setup.body.limp,  // how much longer the left step is, in mm
  noise: Noise = usual_setup.noise,  // in the force readings, in newtons
  seed: Int = usual_setup.seed,  // for the noise and the walker's unevenness
}

// There's only ever one treadmill, and it starts with the limits in the options. Nothing can widen
// a treadmill's limits past those, or change its cooldown, so they hold for the whole run.
claim before Treadmill.new(given, cooldown, _, _, _) {
  not Treadmill.new called and any cli.read<Options>(_, _, _, _, _) returned options {
    given.max_speed == options.max_speed
      and given.max_split == options.max_split
      and given.max_jolt == options.max_jolt
      and given.max_uphill == options.max_uphill
      and given.max_downhill == options.max_downhill
      and cooldown == options.cooldown
  }
}

// Its session numbers start from the system's own randomness, whatever the seed.
claim before Treadmill.new(_, _, _, origin, _) { last random_id(1 << 52) returned origin }

// So does the therapist's key, by a draw of its own.
claim before Treadmill.new(_, _, _, _, key) {
  last random_id((1 << 53) - 1) returned drawn and key == drawn + 1
}

fn Options.setup(self) -> Setup {
  Setup { body: Body { mass: @mass, limp: @limp }, noise: @noise, seed: @seed }
}

fn Options.limits(self) -> Limits {
  Limits {
    max_speed: @max_speed,
    max_split: @max_split,
    max_jolt: @max_jolt,
    max_uphill: @max_uphill,
    max_downhill: @max_downhill,
  }
}

fn reply_to(socket: net.Socket, sender: net.Peer, datagram: [u8], edit machine: Treadmill) {
  // A datagram changes nothing unless all of it was read as a request.
  claim json.decode_strict<protocol.Request>(datagram, false, _) returned _
    or identical(machine, old machine)

  caller = sender.endpoint() else panic("a UDP sender has an address")
  reply = protocol.answer(datagram, request => machine.handle("{caller}", request)) else return
  _ = Udp.reply(socket, sender, reply)  // If it's lost, the game asks again.
}

// Returns true if it was canceled, and false if the socket failed.
fn serve(socket: net.Socket, started: MonotonicTime, edit machine: Treadmill) -> Bool {
  proved require machine.time == 0

  // A request is handled only once the treadmill has caught up with the time of its arrival, so a
  // late one can't hide the silence before it.
  claim before Treadmill.handle(asked, _, _) {
    after Udp.receive(_, _, _) returned _ { Clock.monotonic called }
      and last Clock.monotonic returned now
      and now < started + asked.time * 1ms + tick
  }

  // Nor does it run ahead of the clock, which would make a ramp steeper than it should be.
  claim before Treadmill.tick(ticking) {
    last Clock.monotonic returned now and started + ticking.time * 1ms + tick <= now
  }

  var next_tick = started + tick
  loop {
    var datagram = List<u8>()
    received = tasks.limit_waits(
      longest_wait,
      () => Udp.receive(socket, edit datagram, protocol.max_request_size),
    )

    now = Clock.monotonic()
    while next_tick <= now {
      invariant next_tick == started + machine.time * 1ms + tick

      machine.tick()
      next_tick += tick
    }

    match received {
      :ok(_, sender) => reply_to(socket, sender, datagram, edit machine)
      :refused | :timed_out => {}
      :closed | :canceled | :malformed => return tasks.is_canceled()
    }
  }
}

fn main() -> u8 {
  options = cli.read<Options>("treadmill") catch e { return cli.report(e) }
  _serving = serving.begin()
  socket = net.listen_udp(host, options.port) catch e { return io.report(1, "treadmill: {e}") }
  bound_port = LocalPort.of_socket(socket) else panic("a listening UDP socket has a port")
  Console.line("listening on 127.0.0.1:{bound_port}")
  key = 1 + random_id(protocol.max_exact)
  Console.line("therapist key {key}")
  origin = random_id(sessions.origins)
  var machine = Treadmill.new(options.limits(), options.cooldown, options.setup(), origin, key)
  started = Clock.monotonic()
  was_told_to_stop = tasks.cancel_when(
    () => serve(socket, started, edit machine),
    () => { _ = Signal.wait_for_term() },
  )
  if was_told_to_stop { 0 } else { io.report(1, "treadmill: the socket failed") }
}
