# Split Belt Treadmill

A UDP server that simulates a two-belt treadmill and a person walking on it, so that a walking game can be tried before anyone steps aboard. A game asks for speeds, slopes and balance challenges. The server finds the footfalls in noisy force readings, saves each sudden change for when that belt's foot is in the air, and answers with step lengths, symmetry and position.

The walker is a simple model, and not a clinical one. They step unevenly on split belts, adapt over a minute or two, and show an aftereffect. They never fall.

## Running it

    stet build
    tmp/main --max-speed 1200 --limp 40

It listens on 127.0.0.1, at port 7400 unless you give `--port`. The `--max-` flags are the therapist's limits, and `--mass`, `--limp`, `--noise` and `--seed` make up the walker. `--help` has their ranges. In another terminal, this plays a game for half a minute, and draws each step:

    python3 demo/game.py

## The protocol

A request is one JSON object in a datagram of at most 1,024 bytes, and gets one in reply. All numbers are whole. Speeds are in mm/s, lengths in mm, times in ms, and slopes in hundredths of a degree, with uphill positive.

| `type` | Other fields | What it does |
|-|-|-|
| `limits` | | Returns the therapist's `limits`. |
| `join` | | Takes charge of the treadmill, and returns a `session` and the `limits`. |
| `poll` | | Only returns the status. |
| `speed` | `left`, `right`, optional `at_liftoff` | Ramps the belts at 0.5 m/s². With `"at_liftoff":true`, each belt jumps when its foot next lifts. |
| `slope` | `slope` | Tilts the deck, by one degree a second. |
| `challenge` | `side`, `change`, optional `after_step` | Adds `change` to that belt's speed when its foot next lifts, and takes off what it added when it lifts again. Ramps carry on meanwhile, so the belt stays `change` away from the speed that it would have had, as far as the limits allow. With `after_step`, it first waits for the step with that number. |
| `leave` | | Ends the session, which brings the belts to rest. |

After joining, send every request from the same socket, with the `session`, and a `seq` that starts at 1 and goes up. If a reply is lost, it's safe to send the same request again. **Send a new one at least every second,** or the session ends and the belts slow to rest.

Each of those requests is answered with the status. It has up to eight steps, starting after the one that you name in `seen_step`, so a lost reply loses no steps.

    {"type":"poll","session":1,"seq":11,"seen_step":4}

    {"seq":11,"status":{"time":4090,"left":800,"right":1200,"slope":0,"position":-246,
     "feet_down":["right"],"last_step":5,
     "steps":[{"number":5,"side":"right","time":3510,"length":542,"symmetry":16}],
     "challenge":{"seq":2,"state":"running","step":5}}}

- `position` is how far the walker is ahead of the deck's middle.
- A step's `length` is how far it landed ahead of the other foot. Its `symmetry` compares it with the step before, as 1000 × (left − right) / (left + right), so 0 is even.
- `challenge` is the session's latest. Its `state` is `waiting`, `running`, `done`, `canceled` or `over_limits`, and `step` is the step that landed on the changed belt.

A refused request has an `error` in its reply:

| `error` | Why |
|-|-|
| `malformed` | A field is missing, unknown or of the wrong type. `detail` says more. |
| `busy` | Another game is in charge, or the belts are still slowing after the last one. |
| `no_session` | The session has ended, or isn't yours. |
| `stale` | A higher `seq` has already arrived. |
| `over_speed_limit`, `over_split_limit`, `over_jolt_limit`, `over_slope_limit` | The therapist doesn't allow it. |
| `not_walking` | A challenge needs a speed to have been asked for. |
| `challenge_in_progress` | There can be only one at a time. |

NOTES.md has the finer rules.

## What's proved, and what's only tested

Proved, for any requests and any force readings, with time counted in the simulation's 10 ms ticks:
- A belt changes by more than 0.5 m/s² only at the tick when its foot's liftoff is detected, after eight readings in a row of 30 N or less.
- The speeds, the split, each sudden change and the slope stay within the limits that the treadmill was started with, and nothing changes those.
- A second without a new request ends the session. With no session both belts slow gently, and they're at rest within five seconds of the last request.
- Each detected heel strike adds one step. The numbers go up from 1 with no gap or repeat, and a step keeps its number.
- A repeated or late request, or one from another sender or session, changes nothing, unless it's a `join` and the treadmill is free.
- A challenge begins at a liftoff of its foot, and ends at the next one, or after three seconds if none comes.
- Unless a change at liftoff is waiting on that belt, a belt jumps only for its own challenge, and by no more than that challenge's `change` plus 5 mm/s.
- This program's own code can't overflow or index out of range, apart from counters that would take millions of years to fill.

Only tested:
- That the detector is right. Random games are checked against the walker's real feet, up to the widest limits and the worst noise: no belt jumps under a foot, and the steps match the real footfalls one for one.
- That the belts do reach what a game asks for, and that challenges do happen.
- That a challenge adds all of its `change` during a ramp, and how it combines with a change at liftoff. Random games are checked against a twin treadmill that gets no challenges.
- The walker, and how close the step lengths, symmetry and position are to the truth.
- The flags, the JSON, telling senders apart, and keeping the ticks up with the real clock.

## The code

| In src/ | |
|-|-|
| main, protocol | The socket, the clock and the messages |
| treadmill | Sessions, and what happens in a tick |
| plan, challenge | What the game wants, and when in the stride |
| limits, motors | The only code that moves the belts, and what it keeps to |
| contact, gait, steps | From force readings to numbered steps |
| deck, walker, plate | The make-believe |
