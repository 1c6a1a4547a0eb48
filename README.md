# Split Belt Treadmill

A rehabilitation lab's walking games run on a treadmill with a separate belt under each foot. This UDP server simulates that treadmill and a person walking on it, so that you can try a game before anyone steps aboard.

Your game asks for speeds, slopes and brief balance challenges, within limits that a therapist sets. The server finds the footfalls in noisy force readings, and saves each sudden change for when that belt's foot is in the air. It answers with the walker's step lengths, symmetry and position. The therapist can watch, halt the walk, or change the limits.

## Running it

Build the server, and start it with a walker who limps a little:

    stet build
    tmp/main --max-speed 1200 --limp 40

It prints `listening on 127.0.0.1:7400`, and then the therapist's key. In another terminal, play the demo game:

    python3 demo/game.py

For half a minute, that walks at an even pace, makes the walker stumble, and runs the belts at different speeds. It draws each step, and your figures may differ a little from these:

    step                                                               length symmetry position  left right
    …
       8         ######################|                                  550    +3.7%       -2   800   800
         {"type": "challenge", "side": "right", "change": 400}
       9                               |###################               498    +4.9%       -1   800  1200
      10   ############################|                                  714   +17.8%     -109   800  1200

The server listens only on 127.0.0.1, at port 7400 unless you give `--port`. With `--port 0` it picks a free one, and prints it. The `--max-` flags are the therapist's limits at startup, and `--mass`, `--limp`, `--noise` and `--seed` make up the walker. `--cooldown` is explained under "Time to recover". `--help` has their ranges.

## The words used here

- A **liftoff** is the moment when a foot leaves its belt, and a **heel strike** is when it lands.
- The simulation moves on in **ticks** of 10 ms.
- A **ramp** is a gentle change of a belt's speed, by 5 mm/s in each tick. That's 0.5 m/s².
- A **jump** is a sudden change, of more than 5 mm/s in one tick.
- A **jolt** is a jump as the walker meets it. `max_jolt` is the largest jump that the therapist allows.
- The **split** is the difference between the belts' speeds, which `max_split` limits. Speeds are written left/right, so 1200/500 has a split of 700.
- If the belts would get further apart than `max_split`, the faster one **gives way**: it runs slower than was asked. That can happen partway through a change, or during a challenge.
- A **challenge** makes one belt faster or slower for one footfall. It has an opening jump and a closing jump.
- A **stop** is a game's request for 0/0. A **halt** is the therapist's, and also ends the game's session. The belts are **at rest** when neither moves.

## Before you rely on it

- **The walker is a simple model, and not a clinical one.** They step unevenly on split belts, and adapt over a minute or two. When the split ends they limp the other way for a while, which is called the aftereffect. They never fall.
- **The aftereffect outlasts a session, and doesn't fade at rest.** So one game's split shows in the next game's `symmetry`. Restart the server for a fresh walker.
- **`symmetry` means little for a walk's first two steps.** The first may even be compared with the last game's final step. In 48 prompt changeovers, mostly after slow walks, ten first steps had a `symmetry`, and every second step's was over 400 from even.
- **After a halt, the deck goes on levelling once the belts have stopped.** It moves by one degree a second, so it may still be tilting as someone steps off.
- **Another program that's run by the same user can share the port.** It can then receive the therapist's requests, with their key.

## The protocol

A request is one JSON object in a datagram of at most 1,024 bytes, and gets one in reply. All numbers are whole. Speeds are in mm/s, lengths in mm, times in ms, and slopes in hundredths of a degree, with uphill positive.

| `type` | Other fields | What it does |
|-|-|-|
| `limits` | | Returns the therapist's `limits`. |
| `join` | `nonce` | Takes charge of the treadmill, and returns a `session` and the `limits`. Draw the `nonce` afresh for each session that you want, from 1 to 2^53 − 1. |
| `poll` | | Only returns the status. |
| `speed` | `left`, `right`, optional `at_liftoff` | Ramps the belts at 0.5 m/s². With `"at_liftoff":true`, each belt jumps when its foot next lifts. |
| `slope` | `slope` | Tilts the deck, by one degree a second. |
| `challenge` | `side`, `change`, optional `after_step` | Adds `change` to that belt's speed when its foot next lifts, and takes off what it added when it lifts again. Ramps carry on meanwhile, so the belt stays `change` away from the speed that it would have had, as far as the limits allow. With `after_step`, it first waits for the step with that number. |
| `leave` | | Ends the session, which brings the belts to rest. |

A change at liftoff waits for up to three seconds, and is ramped if its foot hasn't lifted by then. Another one replaces its speed, but doesn't restart that wait. A running challenge also ends after three seconds without a liftoff.

While a change waits for its liftoff, the belt goes on toward the earlier speed. A stop is the exception. While that waits, a belt that was slowing goes on slowing, and any other holds its speed, unless it has to give way to keep within `max_split`. A later request doesn't bring back the earlier ramp.

With `--cooldown`, a change at liftoff or a challenge may wait for a later liftoff: see "Time to recover".

A game begins by joining. Session numbers are below 2^53, and start from a random one in each run of the server, whatever the `--seed`.

    {"type":"join","nonce":5772156649015328}

    {"nonce":5772156649015328,"session":2718281828459045,
     "limits":{"max_speed":1500,"max_split":700,"max_jolt":500,"max_uphill":600,"max_downhill":300}}

If a `join`'s reply is lost, send the same `join` again. From the same socket it gets the same session while that runs, and `no_session` once it has ended. A `join` with a fresh `nonce` is told `busy` until the treadmill is free, even from the socket that's in charge, and may be sent again. It's free when there's no session, and both belts have been at rest for 1,500 ms or have never moved. So a new session always begins with the walker standing and nothing scheduled. A step that finishes the last game's walk keeps its number, and the therapist still sees it.

The server remembers the `join`s of its latest 1,000 sessions. **It can't recognize one from an older session, or from before its own restart,** and treats that as new.

After joining, send every request from the same socket, with the `session`, and a `seq` that starts at 1 and goes up. If a reply is lost, it's safe to send the same request again. **Send a new one several times a second.** A second of silence ends the session. That's counted in ticks, so just over 990 ms can be enough. Any new `seq` keeps the session alive, even if its request is over a limit. A repeat, a malformed request, `limits` and `join` don't. When a session ends, the belts ramp to rest and the deck returns to level.

Each of those requests is answered with the status. It has up to eight steps, starting after the one that you name in `seen_step`, so a lost reply loses no steps. The server keeps the latest 1,000, and a game sees only those since it joined.

    {"type":"poll","session":2718281828459045,"seq":11,"seen_step":4}

    {"seq":11,"status":{"time":4090,"left":800,"right":1200,"slope":0,"position":-132,
     "feet_down":["right"],"last_step":5,
     "steps":[{"number":5,"side":"right","time":3510,"length":542,"symmetry":16}],
     "challenge":{"seq":2,"state":"running","step":5,"delivered":400},
     "limits":{"max_speed":1500,"max_split":700,"max_jolt":500,"max_uphill":600,"max_downhill":300},
     "settling":false}}

- `position` is how far the walker is ahead of the deck's middle. It's estimated from the plates and the belts, in a way that's tuned to this walker.
- A step's `length` is how far it landed ahead of the other foot. Its `symmetry` compares it with the step before, as 1000 × (left − right) / (left + right), so 0 is even.
- `challenge` is the session's latest. Its `state` is `waiting`, `running`, `done`, `canceled` or `over_limits`, and `step` is the step that landed on the changed belt. With `step` comes `delivered`: that belt's speed at the step's `time`, less the speed that it would have had without the challenge. The limits can squeeze that short of `change`, even to 0, and the challenge still ends as `done`.
- `limits` are the present ones. `settling` is true while the belts' real speeds are over a `max_speed` or `max_split` that the therapist has lowered.

A reply has its request's `seq`, unless it's to `limits` or `join`. A reply to `join` has its `nonce`. A `malformed` reply has any request's `seq` and a `join`'s `nonce`, where those are valid. A refused request has an `error` in its reply:

| `error` | Why |
|-|-|
| `malformed` | A field is missing, unknown or of the wrong type. `detail` says which. The request changes nothing, and its `seq` can be used again. |
| `busy` | Another session is running, or the belts haven't yet been at rest for 1,500 ms. |
| `halted` | The therapist has halted the treadmill. This comes ahead of `busy`. The same `join` may be sent again. |
| `no_session` | The session has ended, or isn't yours. |
| `stale` | A higher `seq` has already arrived. |
| `settling` | Until the belts have settled, any `speed` or `challenge` gets this, ahead of the reasons below. A stop, 0/0, is still accepted, and is ramped at once even with `at_liftoff`. |
| `over_speed_limit`, `over_split_limit`, `over_jolt_limit`, `over_slope_limit` | The therapist doesn't allow it. |
| `not_walking` | A challenge needs a speed to have been asked for. |
| `challenge_in_progress` | There can be only one at a time. |

NOTES.md has the finer rules.

## The therapist's requests

The server's second line of output is `therapist key N`. The key is from 1 to 2^53 − 1, and is drawn afresh in each run, whatever the `--seed`. Each of these requests needs that `key` and a `seq`, may have `seen_step`, and may come from any socket. None needs a session, or keeps one alive.

| `type` | Other fields | What it does |
|-|-|-|
| `watch` | | Only returns the status. |
| `halt` | | Ends any session, which brings the belts to rest. No game can join until `release`. |
| `release` | | Lets a game join again. It restarts nothing. |
| `set_limits` | any of `max_speed`, `max_split`, `max_jolt`, `max_uphill`, `max_downhill` | Sets those limits at once, and leaves the others. They outlast sessions and halts. |

    {"type":"set_limits","key":1618033988749894,"seq":1,"max_speed":800}

    {"seq":1,"last_seq":1,"halted":false,"in_session":true,"status":{…}}

Every well-formed request with the right key gets those fields, even if it's refused. The status has steps from any game, and the running session's `challenge`. To halt the demo from a third terminal, run this with your own key in place of the number:

    python3 demo/halt.py 1618033988749894

A flood of datagrams can crowd out any request, so **send a halt until it's answered.** That script does, for up to three seconds. It prints `Halted`, or else `NOT HALTED` or `NO ANSWER` and exits with 1.

`halt`, `release` and `set_limits` share one rising `seq` for the run, apart from any game's. If a reply is lost, send the same request again. `last_seq` is the highest so far, or 0. A `watch` may have any `seq`, and doesn't use it up.

**A `halt` halts whatever its `seq`,** with no error, so a late copy can halt again after a `release`. A `release` or a `set_limits` is carried out only if its `seq` is above `last_seq`. It's a repeat if it has `last_seq`, and the type, named limits and values of the request that first used that. A repeat changes nothing, and gets the same verdict as before.

| `error` | Why |
|-|-|
| `wrong_key` | The `key` is any other whole number. The reply has only this and the `seq`, and nothing changes. |
| `stale` | A `release` or a `set_limits` has a `seq` that isn't above `last_seq`, and isn't a repeat. Nothing changes. |
| `out_of_range` | A limit is below 0, or above its value at startup. None is set, and the `seq` is used up. |

New limits cut what the game has asked for: each speed to `max_speed`, then the faster to the slower plus `max_split`, and the slope to its limits. The belts and the deck go there at their usual pace. If `max_speed`, `max_split` or `max_jolt` goes down at all, a waiting or running challenge is `canceled` and what it added is ramped off, and a change that's waiting for a liftoff becomes a ramp. Raising a limit brings back nothing.

## Time to recover

A cooldown gives the walker time to recover between jolts. With `--cooldown 3000`, a belt that jumps then cools down for 3,000 ms. The flag takes 0 to 10,000, and is 0 by default, which lets a belt jump at every liftoff. Each belt has its own cooldown, which carries on from one session to the next. No request changes it, and no reply shows it.

While a belt cools down, its foot's liftoffs are passed over, and whatever was due waits for the first liftoff after the cooldown. One that's detected just as the cooldown ends is after it.

- Requests are accepted and refused as usual. A challenge that's held back stays `waiting`, and is checked against the real speeds when its moment does come.
- A change at liftoff that has waited for three seconds is ramped, even if it was the cooldown that held it back. A stop with `at_liftoff` is held back like any other change.
- Ramps, slopes and the counting of steps carry on. Only a real jump starts a cooldown, so a change of 5 mm/s or less doesn't, and nor does a challenge that's dropped.
- **A running challenge still ends at its foot's next liftoff,** so that it lasts for one footfall. That jump takes off only what the challenge added, and starts the cooldown afresh. So the steady strides come after a challenge, and not between its two jumps.

## What's proved, and what's only tested

What's proved holds for any requests and any force readings, with time counted in ticks. `stet prove` checks the proofs, and `stet test --scripts` runs the tests. The first four headings are SPEC.md's promises.

### A sudden change happens only on a belt with no foot on it

It's proved that a belt jumps only in the tick when its foot's liftoff is detected, after eight readings in a row of 30 N or less.

**That a detected liftoff or heel strike is a real one is only tested,** here and in all that follows. The detector is tried against the worst noise that a plate can give. Random games, up to the widest limits, are also checked against the walker's real feet: no belt jumps under a foot, and the steps match the real footfalls one for one.

### A game can never widen the therapist's limits

It's proved that only a new request with the therapist's key changes a limit. The speeds, the split, each jump, the slope and the present limits all stay within the limits that the server read at startup. No jump is over the present `max_jolt`, and the limits that a game is told are the real ones.

If a limit is lowered under a moving treadmill, it's proved that nothing moves further outside it, or leaves it once inside. No belt jumps while settling. The belts are inside in under eight seconds from the latest lowering of `max_speed`, `max_split` or `max_jolt`.

### A game's silence brings both belts gently to rest

It's proved that a second without a new request ends the session, and that apart from this only `leave` and `halt` do. Both belts then ramp down, and are at rest within five seconds of the last new request. The deck returns to level.

It's also proved that the treadmill catches up with the clock before it handles each request, and never runs ahead of it. So a late request can't hide the silence before it.

### Each detected step is numbered exactly once

It's proved that each detected heel strike adds one step, for that foot. The numbers go up from 1 with no gap or repeat, and a step never changes. A status has just the steps that "The protocol" says, as they were logged.

### What else is proved

**Sessions.** A `join` begins a session just when the treadmill is free and not halted, and none of the latest 1,000 sessions had its sender and `nonce`. Nothing is then scheduled. Any other `join` changes nothing, and is answered as described above. Session numbers stay below 2^53, and none is used twice in a run. They count up from one of 2^52 numbers, drawn at random. That two runs share none is a matter of chance, and isn't proved.

**A game's requests.** A new one is accepted just when it meets the rules in the table of errors, and otherwise changes nothing that's scheduled. A repeated or late request changes nothing at all, and nor does one from another sender or session, or a datagram that can't be decoded. A reply in a session has its request's `seq`, and a reply to `join` has its `nonce`. A status has the true time, speeds, slope, limits and `settling`.

**The therapist's requests.** The key comes from the system's randomness, and never changes. A `halt` with it always halts, and only a new `release` lifts that. The belts are at rest within four seconds, and stay so until a game joins afresh. A new `set_limits` does just what's described above, and whenever one gets no error, even as a repeat, the limits that it names are in force.

A `watch`, a wrong key, and a `release` or a `set_limits` that isn't new change nothing. The right key is told the true `last_seq`, `halted` and `in_session`, and a wrong one only its `seq` and `wrong_key`. None of these requests schedules a jump, or keeps a session alive.

**Speeds.** With no challenge running, each belt ramps toward the requested speed at full pace, as far as the split allows, and the deck tilts toward the requested slope. A change at liftoff waits as "The protocol" says. It then jumps as far as the limits allow, unless its belt is giving way. Once a stop is accepted, neither belt speeds up until a game asks for another speed.

**The size of a jump.** Unless a change at liftoff is waiting on it, a belt jumps only for its own challenge, and by no more than `change` plus 5 mm/s. If one is waiting, the jump can be larger only by the distance to the requested speed. During the other belt's challenge, it can instead be as large as the distance to the speed that this belt would have had. If both belts are due to jump in the same tick, it's proved that neither jump is too large, but not the exact speeds that they reach.

**Challenges.** A challenge's moment is the first liftoff of its foot that's after `after_step` and outside a cooldown. It begins then if the limits leave it room, as NOTES.md sets out, and is dropped if they don't. Unless it's canceled, it ends at that foot's next liftoff, or after three seconds if none comes. Its report gets the true `delivered` in the same tick as its `step`.

The opening jump adds all of `change` to the speed that the belt would have had. While the limits leave room, the belt keeps that change, and the other belt's ramp carries on. The closing jump takes it off again, as far as the split allows. If a change at liftoff is due, that jump may go on toward the new speed, and only the limits stop it short. Either jump may fall 5 mm/s short, where a ramp would take it over `max_jolt`.

**Cooldowns.** The cooldown is the one that the server read at startup. Each jump starts its own belt's, nothing else does, and no request shortens it. While a belt cools down, it jumps only to end its running challenge, and by no more than `change` plus 5 mm/s. A cooldown never slows a ramp, so what's said of silence, a halt and a lowered limit holds during one too.

**Crashes.** This program's own code can't overflow or index out of range, apart from counters that would take millions of years to fill. It stops if it runs out of session numbers, which takes at least 2^52 sessions.

### What else is only tested

**The way in and out.** Apart from datagrams that can't be decoded, the proofs begin once a request has been decoded, and end before its reply is encoded. So only tests cover the flags, the JSON, `malformed` requests and their replies, telling senders apart, and sending each reply. They also show that the printed key works, differs after a restart, and is in no reply. Only a small module can read the treadmill's copy.

**Some parts of a reply.** Only tests cover a status's `position`, `feet_down` and `challenge`, and that a challenge names the right step, with `delivered` taken at that step's own `time`. The same goes for which error a game gets when it's over a limit or the belts are settling, and just which of the therapist's requests are repeats and which are `stale`.

**That the rules add up as intended.** Random games are checked against a model of the cooldowns, and one of a therapist who keeps changing the limits and halting. Random runs with two sockets, restarts and repeated datagrams show that sessions stay apart. Others show that 1,500 ms is long enough for the walker's last step, so that no game is told of a step from another's walk.

**The cases that the proofs leave out,** such as how far the limits squeeze a challenge. These have examples, and random games are checked against a twin treadmill that gets no challenges. Two belts that jump in the same tick are tried only on the motors, since the walker never lifts both feet at once.

### How exact the measurements are

The walker is only tested, and so is how close the step lengths, symmetry and position are to the truth.

The position is an estimate. Tests with sudden stops hold it, at every tick, to **70 mm with the default flags** and any `--seed`, and to **100 mm with any flags.** It's furthest out when the belts start again just as the walker is about to stand. The other random games seldom do that, and are held to 70 mm whatever the flags.

A step's length is less exact the more the belts' speeds differ as it's detected. Random games, with ramps, slopes, changes at liftoff and challenges, hold every step to these bounds:

| Flags | On even belts | For each 100 mm/s of split | At the widest split |
|-|-|-|-|
| The defaults, with any `--seed` | 10 mm | 5 mm more | 45 mm |
| Any | 20 mm | 10 mm more | 220 mm |

The worst is the lightest walker on the noisiest plates. Five steady walks with the default mass and noise, from 300 to 2000 mm/s and with a limp, are held to 20 mm.

## The code

| In src/ | |
|-|-|
| main, protocol | The socket, the clock and the messages |
| treadmill | The machine's state, what always holds of it, and where each request goes |
| treadmill/joins, treadmill/game_requests, treadmill/therapist_requests | What each kind of request does, beside the rule that's proved of it |
| treadmill/tick, treadmill/status | What happens in a tick, and what a status shows |
| game | The game in charge, and its `seq` |
| therapist | The key, the therapist's `seq`, and the halt |
| sessions | Session numbers, and the `join`s that are remembered |
| plan, challenge | What the game wants, when in the stride, and what a stop does |
| cooldown | When each belt last jumped, and whether it may again |
| promises | What the claims say that the belts do in a tick |
| limits, limit_rules | The limits, and how requests are judged by them |
| motors | The only code that moves the belts and the deck |
| contact, gait, steps | From force readings to numbered steps |
| deck, walker, plate | The make-believe |
| sides, ticks | Left and right, and the length of a tick |

A module's own tests are beside it, and main.tests checks what a game sees on the wire. The tests of the whole treadmill are in src/lab/, with a file for each subject. Their helpers are in lab.tests and requests.tests there. test/run.py runs the built server on real sockets.
