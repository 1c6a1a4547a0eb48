# Notes

There are no open questions about the spec. README.md explains the words used here, such as "jump" and "give way".

## Rules that must always hold
1. A belt jumps only while its foot is in the air, even for a challenge.
2. Whatever a game sends, challenges included, the treadmill stays within the therapist's limits, and nothing takes it past those at startup. If a limit is lowered under it, it never moves further outside, and once inside it stays inside. The belts are inside within eight seconds of the latest lowering.
3. Nothing that the therapist does makes a belt jump. Unless the game asked for a change at liftoff, no jump is larger than its challenge's `change`, plus one tick's ramp of 5 mm/s.
4. A challenge lasts for one footfall, so its closing jump is the one jump that a belt makes while it cools down. A canceled challenge is ramped off instead, as far as rule 7 allows, even if its foot lands on it again.
5. A game can't shorten a cooldown, even by leaving and joining again. A cooldown never slows a ramp, so silence, a halt and a lowered limit act just as promptly during one.
6. If a game goes quiet, both belts come gently to rest.
7. Once a stop is accepted, neither belt speeds up until a game asks for another speed.
8. A halt with the right key always halts, and only a `release` with a new `seq` lifts it. The belts are at rest within four seconds, and stay so until it's released and a game joins afresh.
9. Only the therapist's key changes a limit or lifts a halt, and no reply reveals it. Nobody but the therapist and the game in charge can steer the treadmill.
10. A request that the network repeats or delays is never carried out twice, after a newer one, or in another session, even after the game or the server restarts. The one exception is a `halt`, so a late copy can halt again after a `release`. README.md gives the limit on recognizing an old `join`.
11. A refused `join` or a malformed request changes nothing.
12. A game that joins with a fresh `nonce` finds the belts at rest and nothing scheduled. It's never told of a step from another game's walk.
13. Each step that's detected gets one number, and no number is skipped or used again.

## Other rules

### Speeds and stops
- A change at liftoff jumps as far as the limits on jolts and on the split allow, and ramps the rest of the way.
- A `speed` request replaces one that's still waiting for a liftoff. Without `at_liftoff` it ends the wait, so the next change at liftoff gets a full three seconds.
- Whether a belt has to give way is judged by where the other belt is heading, even if the game has already replaced that speed with one that's waiting for a liftoff. It gives way by a ramp, even at a liftoff.
- If a stop with `at_liftoff` cancels a running challenge whose belt is above the earlier requested speed, the belt is ramped down to that. So what a positive challenge added is ramped off. Otherwise the belt holds its speed, or if it was slowing, goes on to where the challenge was taking it.

### Challenges
- A challenge is checked against the requested speeds when it arrives, and against the real ones when its moment comes. If it no longer fits, it's dropped as `over_limits`, and not weakened. It's also dropped if the other belt is heading further from it than the split allows, unless its own belt is going along.
- A change at liftoff that's due as a challenge begins is made in the same jump. If the change is too large for one jump by itself, the challenge counts from as far as it would have jumped. If the opening jump would then break a limit, the challenge is dropped as `over_limits`, and the change goes ahead.
- A change at liftoff that's due as a challenge ends is made in the closing jump, and any excess is ramped. During a cooldown it goes on waiting instead. If the belt has to give way to the other, its closing jump goes to the speed that it would have had, even if that's away from the one asked for.
- A stop cancels a challenge. Only that, a lowered limit on speed, split or jolts, or the session's end withdraws one that's waiting, however far off its `after_step` is.

### Sessions
- What a game has scheduled can still happen in the second before its silence is noticed. After that it's dropped.
- A repeat of a game's latest `seq` gets the same verdict as before, with a fresh status. A repeated `leave` gets `no_session`.
- The 1,000 sessions whose `join`s are remembered include the one that's running.
- Rest during a halt counts toward the 1,500 ms that a `join` waits for.

### The therapist
- A `set_limits` that names no limit is accepted, and uses up its `seq`.
- A limit goes down if it's set below its present value, even if the same request raises another.
- A challenge or a change at liftoff that carries on past a `set_limits` is held to the new limits. So if one was raised, it has that much more room.
- A `slope` request is judged as usual while the belts are settling, and while the deck is outside a lowered limit.
- Once the therapist has used `seq` 2^56, a halt still works, but only a restart lifts it.

### Steps
- Step numbers carry on from game to game.
- A step has no `symmetry` if either step's length isn't positive, or if the step before it was by the same foot or over two seconds earlier. That step may be the last game's final one.
- A step's `time` is when it was detected, which is a few ticks after the heel touched. Times count from the server's start.
- The walker steps whenever either belt moves, and stands on both feet otherwise.

### Datagrams, flags and restarts
- A datagram that's too long, repeats a field's name, or isn't a JSON object with a `type` in text, gets no reply.
- A valid `seq` is from 1 to 2^56, written with no point or exponent.
- A `limits`, a `join` or a therapist's request may have a `session`, which is ignored.
- A request that's malformed is told so whatever its `key`. A limit of `null` is malformed.
- If a request has several faults, its `detail` names one. An unknown name is cut off after 100 bytes.
- If a flag is given twice, the last one counts, even if it's the wider limit.
- Nothing is saved, so a restart numbers steps from 1 again, lifts a halt, ends any cooldown, and returns to the limits in the flags. A shutdown doesn't wait for the simulated belts to stop.
