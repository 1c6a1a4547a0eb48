# Split Belt Treadmill

A UDP server that simulates a two-belt treadmill and a person walking on it, so that a walking game can be tried before anyone steps aboard. A game asks for speeds, slopes and balance challenges. The server finds the footfalls in noisy force readings, saves each sudden change for when that belt's foot is in the air, and answers with step lengths, symmetry and position.

The walker is a simple model, and not a clinical one. They step unevenly on split belts, adapt over a minute or two, and show an aftereffect. They never fall.

## Running it

    stet build
    tmp/main --max-speed 1200 --limp 40

It listens on 127.0.0.1, at port 7400 unless you give `--port`. With `--port 0` it picks a free one, and prints it. The `--max-` flags are the therapist's limits, and `--mass`, `--limp`, `--noise` and `--seed` make up the walker. `--help` has their ranges. In another terminal, this plays a game for half a minute, and draws each step:

    python3 demo/game.py

## The protocol

A request is one JSON object in a datagram of at most 1,024 bytes, and gets one in reply. All numbers are whole. Speeds are in mm/s, lengths in mm, times in ms, and slopes in hundredths of a degree, with uphill positive.

| `type` | Other fields | What it does |
|-|-|-|
| `limits` | | Returns the therapist's `limits`. |
| `join` | `nonce` | Takes charge of the treadmill, and returns a `session` and the `limits`. Draw the `nonce` afresh for each session that you want, from 1 to 2^53 − 1. |
| `poll` | | Only returns the status. |
| `speed` | `left`, `right`, optional `at_liftoff` | Ramps the belts at 0.5 m/s². With `"at_liftoff":true`, each belt jumps when its foot next lifts. |
| `slope` | `slope` | Tilts the deck, by one degree a second. |
| `challenge` | `side`, `change`, optional `after_step` | Adds `change` to that belt's speed when its foot next lifts, and takes off what it added when it lifts again. Ramps carry on meanwhile, so the belt stays `change` away from the speed that it would have had, as far as the limits allow. With `after_step`, it first waits for the step with that number. |
| `leave` | | Ends the session, which brings the belts to rest. |

A game begins by joining. Session numbers are below 2^53, and start from a random one in each run of the server, whatever the `--seed`.

    {"type":"join","nonce":5772156649015328}

    {"nonce":5772156649015328,"session":2718281828459045,
     "limits":{"max_speed":1500,"max_split":700,"max_jolt":500,"max_uphill":600,"max_downhill":300}}

If a `join`'s reply is lost, send the same `join` again. From the same socket it gets the same session while that runs, and `no_session` once it has ended. A `join` with a fresh `nonce` is told `busy` until the treadmill is free, even from the socket that's in charge, and may be sent again. So a new session always begins with the belts at rest and nothing scheduled.

The server remembers the `join`s of its latest 1,000 sessions. **It can't recognize one from an older session, or from before its own restart,** and treats that as new.

After joining, send every request from the same socket, with the `session`, and a `seq` that starts at 1 and goes up. If a reply is lost, it's safe to send the same request again. **Send a new one several times a second.** A second of silence ends the session, and the belts slow to rest. That's counted in 10 ms ticks, so just over 990 ms can be enough.

Each of those requests is answered with the status. It has up to eight steps, starting after the one that you name in `seen_step`, so a lost reply loses no steps.

    {"type":"poll","session":2718281828459045,"seq":11,"seen_step":4}

    {"seq":11,"status":{"time":4090,"left":800,"right":1200,"slope":0,"position":-132,
     "feet_down":["right"],"last_step":5,
     "steps":[{"number":5,"side":"right","time":3510,"length":542,"symmetry":16}],
     "challenge":{"seq":2,"state":"running","step":5}}}

- `position` is how far the walker is ahead of the deck's middle. It's estimated from the plates and the belts, in a way that's tuned to this walker.
- A step's `length` is how far it landed ahead of the other foot. Its `symmetry` compares it with the step before, as 1000 × (left − right) / (left + right), so 0 is even.
- `challenge` is the session's latest. Its `state` is `waiting`, `running`, `done`, `canceled` or `over_limits`, and `step` is the step that landed on the changed belt.

A reply has its request's `seq`, unless it's to `limits` or `join`. A reply to `join` has its `nonce`. A `malformed` reply has any request's `seq` and a `join`'s `nonce`, where those are valid. A refused request has an `error` in its reply:

| `error` | Why |
|-|-|
| `malformed` | A field is missing, unknown or of the wrong type. `detail` says which. The request changes nothing, and its `seq` can be used again. |
| `busy` | Another session is running, or the belts are still slowing after the last one. |
| `no_session` | The session has ended, or isn't yours. |
| `stale` | A higher `seq` has already arrived. |
| `over_speed_limit`, `over_split_limit`, `over_jolt_limit`, `over_slope_limit` | The therapist doesn't allow it. |
| `not_walking` | A challenge needs a speed to have been asked for. |
| `challenge_in_progress` | There can be only one at a time. |

NOTES.md has the finer rules.

## What's proved, and what's only tested

Proved, for any requests and any force readings, with time counted in the simulation's 10 ms ticks. A liftoff here is a detected one.

The limits and the clock
- The speeds, the split, each sudden change and the slope stay within the limits in the options that the server read at startup, and nothing changes those.
- The treadmill catches up with the clock before it handles each request, and never runs ahead of it.

Sessions
- A second without a new request ends the session, and so does `leave`. Nothing else does, and every new request restarts that second, even if it's over a limit.
- With no session both belts slow gently, and they're at rest within five seconds of the last new request. The deck returns to level.
- A repeated or late request in a session changes nothing, and nor does one from another sender or session.
- A `join` begins a session just when the treadmill is free and none of the latest 1,000 sessions had its sender and `nonce`. The belts are then at rest, and nothing is scheduled. Any other `join` changes nothing. It gets the running session if it began that, `no_session` if it began another of those 1,000, and otherwise `busy`.
- Session numbers stay below 2^53, and none is used twice in a run. They count up from one of 2^52 numbers, which the system draws at random. That two runs share none is a matter of chance, and not proved.
- The limits that a game is told are the real ones. A reply in a session has its request's `seq`, and a reply to `join` has its `nonce`.
- A datagram that can't be decoded as a request changes nothing.
- A new request is accepted just when it meets the rules in the table of errors. If it doesn't, it changes nothing that's scheduled.

Speeds
- A belt changes by more than 0.5 m/s² only at the tick of its foot's liftoff, after eight readings in a row of 30 N or less.
- Unless a change at liftoff is waiting on that belt, a belt jumps only for its own challenge, and by no more than that challenge's `change` plus 5 mm/s.
- Only an accepted `at_liftoff` request starts that wait. It ends at that foot's liftoff, or after three seconds without one. Meanwhile the bound grows only by the distance to the requested speed, or during the other belt's challenge, to the speed that this one would have had.
- With no challenge running, each belt ramps toward the requested speed at full pace, as far as the split allows, and the deck tilts toward the requested slope. A change at liftoff jumps as far as the limits allow, unless that belt is giving way or both jump at once.

Challenges
- At the first liftoff of its foot after `after_step`, a challenge begins if it has room, and is dropped if it hasn't. It ends at the next one, or after three seconds if none comes.
- Its opening jump adds all of its `change` to the speed that the belt would have had, or up to 5 mm/s less where a ramp would take it over the limit on jolts. This leaves out a tick at which the other belt jumps too.
- While the limits leave it room, it keeps that change, and the other belt's ramp carries on.
- Its closing jump returns to the speed that the belt would have had, with the same 5 mm/s of slack, as far as the split allows. If a change at liftoff is due, it may go on from there toward that speed, and only the limits stop it short. This too leaves out a tick at which the other belt jumps.

Steps
- Each detected heel strike adds one step, for that foot. The numbers go up from 1 with no gap or repeat, and a step never changes.
- A status has the treadmill's time, speeds and slope. Its steps are the first eight after `seen_step`, just as they were logged, of those among the latest 1,000 that were taken since the game joined.

This program's own code also can't overflow or index out of range, apart from counters that would take millions of years to fill. It stops if it runs out of session numbers, which takes at least 2^52 sessions.

Apart from the line on datagrams that can't be decoded, the proofs begin once a request has been decoded, and end before its reply is encoded. Only tested:
- That the detector is right, so that a detected liftoff is a real one. It's tried against the worst noise that a plate can give. Random games are checked against the walker's real feet too, up to the widest limits: no belt jumps under a foot, and the steps match the real footfalls one for one.
- The cases that are left out above, and how far the limits squeeze a challenge. These have examples, and random games are checked against a twin treadmill that gets no challenges. Two belts that jump in the same tick are tried only on the motors, since the walker never lifts both feet at once.
- Which error a request that's over a limit gets, and a status's `feet_down` and `challenge`.
- The walker, and how close the step lengths, symmetry and position are to the truth. In random games the position is within 70 mm at every tick. Step lengths are held to the bounds below.
- That sessions stay apart across a restart of the server. Random runs with two sockets, restarts and repeated datagrams are checked against a model.
- Which requests are `malformed`, and what that reply says.
- Parsing the flags, the JSON, telling senders apart, and sending each reply.

A step's length is less exact the more the belts' speeds differ as it's detected. Random games, with ramps, slopes, changes at liftoff and challenges, hold every step to these bounds:

| Flags | On even belts | For each 100 mm/s of split | At the widest split |
|-|-|-|-|
| The defaults, with any `--seed` | 10 mm | 5 mm more | 45 mm |
| Any | 20 mm | 10 mm more | 220 mm |

The worst is the lightest walker on the noisiest plates. Five steady walks with the default mass and noise, from 300 to 2000 mm/s and with a limp, are held to 20 mm.

## The code

| In src/ | |
|-|-|
| main, protocol | The socket, the clock and the messages |
| treadmill | The game in charge, and what happens in a tick |
| sessions | Session numbers, and the `join`s that are remembered |
| plan, challenge | What the game wants, and when in the stride |
| promises | What the claims say that the belts do in a tick |
| limits, motors | The only code that moves the belts, and what it keeps to |
| contact, gait, steps | From force readings to numbered steps |
| deck, walker, plate | The make-believe |
