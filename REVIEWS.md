# Reviews

## 2027-01-07, at ead95be

One small bug, in `position`. I found none in the limits, the timing of jumps, the sessions or the steps' numbers.

### Bug: `position` can freeze while the walker is still moving after a sudden stop
- **Input:** `tmp/main --max-jolt 1000 --mass 30 --noise 30 --seed 199`. Join, and keep polling. When `time` is 1000, ask for 1000/1000. When it's 6000, ask for 0/0 with `at_liftoff`. Both belts are at 0 by 7000.
- **Right answer:** about 272 at `time` 7500, since the simulated walker carries on forward to there. README.md gives 70 mm as the most that the position is out in a random game. With `--noise 0` or `15`, the same game is told 287.
- **What it did:** it reported 137 at 7000, 137 at 7200 and 133 at 7500, which is 139 mm out. It caught up about half a second later. Nothing in the reply warns of it.
- **How often:** that game is over 70 mm out for 79 of the seeds from 1 to 5,000. With the default noise it's 23, and with `--mass 45 --noise 30` it's 44. In hours of starts and stops at liftoff, the worst was 205 mm, or 86 mm with the default limits. I never saw it with both the default mass and the default noise.

### For the owner to decide
I saw each of these on the real build. They follow the ticket or look deliberate, but could hurt someone.
1. **The belts can speed up for three seconds after a stop with `at_liftoff`.** With `--cooldown 10000`, just after both belts had jumped to 300, I asked for 1500/1500, and 100 ms later for 0/0 with `at_liftoff`. They ramped on from 350 to 1500, and were at rest only six seconds after the stop. Should a stop end the earlier ramp, or pass over the cooldown?
2. **A halt that reuses the latest `seq` does nothing, and gets no `error`.** After a `set_limits` with `seq` 2, a `halt` with `seq` 2 was taken for a repeat, and the belts ran on. The reply does say `"halted":false`, but README.md's one-line halt has a fixed `seq` of 2, and reads no reply. Once `seq` 2^56 has been used, nothing can halt that run. Should a halt work whatever its `seq`?
3. **A game that floods the socket can crowd out a halt.** With one process sending `limits` in a tight loop, 27 to 39 of 100 `watch` requests got no reply. So a halt has to be sent until it's answered, which the one-line halt doesn't do.
4. **A challenge jolts a belt twice, whatever the cooldown.** With `--cooldown 10000`, a challenge of +500 made jumps 1,190 ms apart. The ticket says that whatever is due at a liftoff waits. This is NOTES.md's open question.
5. **A change at liftoff inherits the wait of the one that it replaces.** With `--cooldown 3500`, I replaced one after 2.8 seconds. The left belt began to ramp 200 ms after the new request, and never jumped. Neither README.md nor NOTES.md said so.
6. **Lowering a limit can start the belts speeding up.** At 1200/600, with 1500/1500 waiting for a liftoff, the therapist set `max_jolt` to 0. Both belts ramped to 1500.
7. **A game that has gone quiet can still jolt the walker.** Its challenge of +500 began over half a second after its last request, and was then ramped off with the stop.
8. **A restart lifts a halt and undoes lowered limits.** A game joined at once, with `max_speed` back at 1500 from 300.

### What I tried
- On the real build: the ticket's cases 1 to 5 and 7, the demo with and without a cooldown, and a stop while settling.
- About 90 odd datagrams: empty, at and over 1,024 bytes, bad UTF-8, repeated names, and numbers at and past each range. Also odd flags, and a second server on the same port.
- Fifty sockets joining at once, a stranger's `leave`, an old key after a restart, and old `join`s after 1,001 sessions. Memory stayed at 2.3 MB under a flood.
- Forty simulated hours, in tests that I didn't commit, against the walker's real feet: constant jolts, sudden stops, crawling speeds and the widest splits, with the lightest and heaviest walkers. No belt jumped under a foot, the count of steps matched the footfalls, and every length was within README.md's bounds.
- `stet test --for 4m`, which passed.
