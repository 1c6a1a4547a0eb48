# Notes

## Open questions about the spec
- **Should a stop with `at_liftoff` hold a belt that a challenge has sped up?** The ticket says that a belt that wasn't slowing holds its speed, and also that a canceled challenge is ramped off. At 700/700 with a left challenge of +200, those clash. The left belt is ramped down from 900 to 700, since that's the slower choice.
- **Should a game's first step ever have a `symmetry`?** If a game joins and starts the belts as soon as it can, its first step can come within two seconds of the last game's final one, and is then compared with it. That gave a meaningless figure, such as 895, in 18 of 1,000 simulated changeovers, all after slow walks. The step is the game's own, so the usual rule for `symmetry`, below, applies.

## Rules that must always hold
1. A belt never lurches under my foot. It changes speed suddenly only while that foot is in the air.
2. Whatever a game sends, the treadmill stays within the limits that my therapist set. If one was lowered under it, rule 13 says how it gets there.
3. If my game goes quiet, both belts come gently to rest.
4. Each step that's detected gets one number, and no number is skipped or used again.
5. A request that the network repeats or delays is never carried out twice, or after a newer one, and nobody but my therapist can steer my game's treadmill. The one exception is a `halt`, so a late copy can halt again after a `release`. README.md gives the limit on recognizing an old `join`.
6. A challenge is brief: it lasts for one footfall, and a cooldown never holds back its closing jump. But a canceled challenge is ramped off, even if its foot lands on it again, as far as rule 17 allows.
7. Unless my game asked for a change at liftoff, no jump is larger than its challenge's `change`, plus one tick's ramp of 5 mm/s.
8. A challenge never makes a belt jump under a foot, or break the therapist's limits.
9. If I'm told that I've joined with a fresh `nonce`, the belts are at rest and nothing is scheduled.
10. A refused `join` or a malformed request changes nothing.
11. A request that was sent for one session is never carried out in another, even after my game or the server restarts.
12. Only the therapist's key changes a limit or lifts a halt, and nothing takes the treadmill past the limits at startup. No reply reveals the key.
13. Nothing that my therapist does makes a belt jump. The treadmill never moves further outside a lowered limit, and once inside it stays inside. Whatever my game sends, the belts are inside within eight seconds of the latest lowering.
14. A halt with the right key always halts, and only a `release` with a new `seq` lifts it. After a halt the belts are at rest within four seconds, and stay so until my therapist releases it and a game joins afresh.
15. While a belt cools down it doesn't jump, except to end a running challenge, as rule 6 needs. My game can't shorten a cooldown, even by leaving and joining again.
16. A cooldown never slows a ramp, so silence, a halt and a lowered limit act just as promptly during one.
17. Once my stop is accepted, neither belt speeds up until a game asks for another speed.
18. My game is never told of a step from another game's walk.

## Other rules
- A therapist's request may have a `session`, which is ignored, as it is in `limits` and `join`.
- A request that's malformed is told so whatever its `key`. A limit of `null` is malformed.
- A `set_limits` that names no limit is accepted, and uses up its `seq`.
- Once the therapist has used `seq` 2^56, a halt still works, but only a restart lifts it.
- A limit goes down if it's set below its present value, even if the same request raises another.
- A challenge or a change at liftoff that carries on past a `set_limits` is held to the new limits. So if one was raised, it has that much more room.
- `settling` is only about the belts. A `slope` request is judged as usual meanwhile, and while the deck is outside a lowered limit.
- During a halt, a `join` gets `halted` and never `busy`. After `release` it gets `busy` until the belts have been at rest for 1,500 ms, counting any rest during the halt.
- A challenge's closing jump starts its belt's cooldown afresh. During a cooldown it takes off only what the challenge added, and a change at liftoff goes on waiting.
- Only a real jump starts a cooldown. A change at liftoff or a challenge that moves its belt by 5 mm/s or less doesn't, and nor does a challenge that's dropped.
- A stop with `at_liftoff` is held back by a cooldown like any other change at liftoff, for up to three seconds.
- If such a stop cancels a running challenge, and its belt is above the earlier requested speed, it's ramped down to that. Otherwise it holds its speed, or if it was slowing, goes on to where the challenge was taking it.
- A change at liftoff jumps as far as the limits on jolts and on the split allow, and ramps the rest of the way. If it has waited for three seconds, because that foot didn't lift or its belt was cooling down, all of it is ramped.
- A `speed` request replaces one that's still waiting for a liftoff.
- A challenge is checked against the requested speeds when it arrives, and against the real ones when its moment comes. If it no longer fits, it's dropped as `over_limits`, and not weakened. It's also dropped if the other belt is heading further from it than the split allows, unless its own belt is going along.
- A change at liftoff that's due as a challenge begins or ends is made in the same jump. If the opening jump would then break a limit, the challenge is dropped as `over_limits`, and the change goes ahead. A closing jump that's too large is finished gently. If the belt has to give way to the other, its closing jump goes to the speed that it would have had, even if that's away from the one asked for.
- If such a change is too large for one jump by itself, a challenge that begins with it counts from as far as it would have jumped.
- A tick's ramp never takes a challenge over the limit on jolts. A challenge of the largest size may fall 5 mm/s short during a ramp instead.
- Asking for a speed of 0 on both belts cancels a challenge. Only that, a lowered limit on speed, split or jolts, or the session's end withdraws one that's waiting, however far off its `after_step` is.
- If the two belts would be too far apart, as can happen partway through a change or during a challenge, the faster one gives way. That's judged by where the other belt is heading, even if the game has already replaced that speed with one that's waiting for a liftoff. It's done gently, even at a liftoff.
- What a game has scheduled can still happen in the second before its silence is noticed. After that it's dropped.
- When a session ends, the deck also returns to level.
- Any new `seq` keeps a session alive, even if its request is over a limit. A repeat, a malformed request, `limits`, `join` and the therapist's requests don't.
- A repeat of the latest `seq` gets the same verdict as before, with a fresh status. A repeated `leave` gets `no_session`.
- The 1,000 sessions whose `join`s are remembered include the one that's running.
- Step numbers carry on from game to game, and a game sees only the steps since it joined. The latest 1,000 are kept.
- A step has no `symmetry` if either step's length isn't positive, or if the step before it was by the same foot or over two seconds earlier.
- A step's `time` is when it was detected, which is a few ticks after the heel touched. Times count from the server's start.
- The walker steps whenever either belt moves, and stands on both feet otherwise.
- A valid `seq` is from 1 to 2^56, written with no point or exponent.
- If a request has several faults, its `detail` names one. An unknown name is cut off after 100 bytes.
- A datagram that's too long, repeats a field's name, or isn't a JSON object with a `type` in text, gets no reply.
- If a flag is given twice, the last one counts, even if it's the wider limit.
- Nothing is saved, so a restart numbers steps from 1 again, lifts a halt, ends any cooldown, and returns to the limits in the flags. A shutdown doesn't wait for the simulated belts to stop.
