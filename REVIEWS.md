# Reviews

Nothing below is still open. The bug in `position` and questions 1, 2, 3, 9, 11 and 12 have been mended, and the owner has settled the rest as built.

## 2027-01-07, at ead95be

One small bug, in `position`. I found none in the limits, the timing of jumps, the sessions or the steps' numbers.

### Bug: `position` can freeze while the walker is still moving after a sudden stop
- **Input:** `tmp/main --max-jolt 1000 --mass 30 --noise 30 --seed 199`. Join, and keep polling. When `time` is 1000, ask for 1000/1000. When it's 6000, ask for 0/0 with `at_liftoff`. Both belts are at 0 by 7000.
- **Right answer:** about 272 at `time` 7500, since the simulated walker carries on forward to there. README.md gives 70 mm as the most that the position is out in a random game. With `--noise 0` or `15`, the same game is told 287.
- **What it did:** it reported 137 at 7000, 137 at 7200 and 133 at 7500, which is 139 mm out. It caught up about half a second later. Nothing in the reply warns of it.
- **How often:** that game is over 70 mm out for 79 of the seeds from 1 to 5,000. With the default noise it's 23, and with `--mass 45 --noise 30` it's 44. In hours of starts and stops at liftoff, the worst was 205 mm, or 86 mm with the default limits. I never saw it with both the default mass and the default noise.

### For the owner to decide
I saw each of these on the real build. They follow the ticket or look deliberate, but could hurt someone.
1. **The belts can speed up for three seconds after a stop with `at_liftoff`.** With `--cooldown 10000`, just after both belts had jumped to 300, I asked for 1500/1500, and 100 ms later for 0/0 with `at_liftoff`. They ramped on from 350 to 1500, and were at rest only six seconds after the stop. Should a stop end the earlier ramp, or pass over the cooldown?
2. **A halt that reuses the latest `seq` does nothing, and gets no `error`.** After a `set_limits` with `seq` 2, a `halt` with `seq` 2 was taken for a repeat, and the belts ran on. The reply does say `"halted":false`, but README.md's one-line halt has a fixed `seq` of 2, and reads no reply. Once `seq` 2^56 has been used, nothing can halt that run. Should a halt work whatever its `seq`?
3. **A game that floods the socket can crowd out a halt.** With one process sending `limits` in a tight loop, 27 to 39 of 100 `watch` requests got no reply. So a halt has to be sent until it's answered, which the one-line halt doesn't do.
4. **A challenge jolts a belt twice, whatever the cooldown.** With `--cooldown 10000`, a challenge of +500 made jumps 1,190 ms apart. The ticket says that whatever is due at a liftoff waits. This is NOTES.md's open question.
5. **A change at liftoff inherits the wait of the one that it replaces.** With `--cooldown 3500`, I replaced one after 2.8 seconds. The left belt began to ramp 200 ms after the new request, and never jumped. Neither README.md nor NOTES.md said so.
6. **Lowering a limit can start the belts speeding up.** At 1200/600, with 1500/1500 waiting for a liftoff, the therapist set `max_jolt` to 0. Both belts ramped to 1500.
7. **A game that has gone quiet can still jolt the walker.** Its challenge of +500 began over half a second after its last request, and was then ramped off with the stop.
8. **A restart lifts a halt and undoes lowered limits.** A game joined at once, with `max_speed` back at 1500 from 300.

### What I tried
- On the real build: the ticket's cases 1 to 5 and 7, the demo with and without a cooldown, and a stop while settling.
- About 90 odd datagrams: empty, at and over 1,024 bytes, bad UTF-8, repeated names, and numbers at and past each range. Also odd flags, and a second server on the same port.
- Fifty sockets joining at once, a stranger's `leave`, an old key after a restart, and old `join`s after 1,001 sessions. Memory stayed at 2.3 MB under a flood.
- Forty simulated hours, in tests that I didn't commit, against the walker's real feet: constant jolts, sudden stops, crawling speeds and the widest splits, with the lightest and heaviest walkers. No belt jumped under a foot, the count of steps matched the footfalls, and every length was within README.md's bounds.
- `stet test --for 4m`, which passed.

## 2027-01-07, a second review, at 83b3f44

I found no new bug. The code is the same, so the bug and the eight questions above still stand.

### For the owner to decide
I saw each of these on the real build, with default flags unless one is named. They follow the tickets or look deliberate, but could spoil a trial or hurt someone.

9. **A challenge can be `done`, and name its `step`, though that step landed on even belts.** At 1300/1300, just after a right step, I asked for left +100, and then for 1500/1500 while it was still `waiting`. It began at 1480/1380, and its step landed at 1500/1500. The report looks like any other, so a lab would record a trial that never happened. Should a challenge that was squeezed say so?
10. **Stopping during a challenge makes it last for more than one footfall.** At 1000/1000, I halted as soon as left +500 was `running`. The left foot landed at 1280/780, and again at 650/150, and its belt ran on for a second after the right had stopped. A game's 0/0 does the same, and its `canceled` report names no `step`. Nothing that the therapist does may make a belt jump, but rule 6 in NOTES.md gives no such exception.
11. **A stop with `at_liftoff` can speed a belt up with no cooldown, too** (see 1). At 700/700, I asked for it as soon as left −500 was `running`. The left belt climbed from 200 to 700, while the right stopped. So 1.2 seconds after the stop, the belts were at 700/0, the widest split.
12. **A new game is given the last game's final step.** One game left at 500/500, and the next tried to join every 100 ms, and then only polled. In 18 of 20 tries it was told of a step, though its belts never moved. Six had a `symmetry`, as far out as −890. The walker is still finishing a stride when the belts come to rest. Should a `join` wait until they're standing?
13. **A new game inherits the last game's aftereffect, which doesn't fade at rest.** One game walked for 90 seconds at 1200/500. A minute later, the next got a `symmetry` of about 260 at 800/800, where a fresh walker's is within 20 of even. README.md mentions the aftereffect, but not that it outlasts a session.
14. **The deck keeps moving long after a halt.** With `--max-uphill 1500`, at 400/400 and a slope of 1500, it tilted for 15 seconds, nearly all of them with the belts at rest, when a patient would be stepping off. Should a halt hold the deck still?
15. **Another program can share the port, and take the therapist's requests.** A second server is refused. But a Python socket with `SO_REUSEPORT`, run by the same user, bound the port, and received about half of 100 `halt`s, which hold the key. Each was sent from a fresh socket, as README.md's one-line halt is. This seems to come with Stet's `Udp.listen`.

### What I tried
- On the real build: the ticket's case 6, three limits lowered at once, and a stop, a halt and a lowered limit during a challenge. Also a challenge that stops the only moving belt, a walk on one belt, and the largest limp at a crawl.
- Pausing the server for up to 1.5 seconds in a walk, signals, senders that close before their reply, and a stranger with the game's port on another loopback address. Two servers started together 500 times, and never both listened.
- 19,200 requests timed to arrive just as the server's 100 ms wait ends. None was lost.
- About 50 more odd datagrams: escaped names, deep nesting, `null`s, another request's fields, and keys and limits that are right modulo 2^64.
- 140 simulated hours of games that repeat a short cycle, most of them after the walker had adapted to the widest split. No belt jumped under a foot, and every length was within README.md's bounds. The position was at most 41 mm out with the default flags, and 71 mm with the widest limits, the lightest walker and the most noise.
- Three million simulated steps by the lightest walker on the noisiest plates, at 200/200. The counts matched the footfalls, and no length was over 15 mm out.
- 64,000 simulated challenges among random requests, with narrow limits and cooldowns. Each that was `done` named a step, and the other belt never jumped past or away from its requested speed, which the claims would allow.
