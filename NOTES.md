# Notes

## Open questions about the spec
- **How does the therapist set the limits?** Here they're flags of the server, and no message changes them. Changing them during a walk would need a way for the therapist to sign in.
- **Which limits, and what's gentle or silent?** The spec gives no numbers. Here the limits are on speed, the split between the belts, the size of a sudden change, and slope. Gentle is 0.5 m/s², and silent is one second. A clinician should look over these and the flags' defaults.
- **Should there be a rest between sudden changes?** There's no such limit, so a game may make one at every liftoff.
- **What's a balance challenge?** Here it's one footfall on a belt that's faster or slower than the walker expects. Slips that begin under a planted foot are left out, since the spec forbids a sudden change there.

## Rules that must always hold
1. A belt never lurches under my foot. It changes speed suddenly only while that foot is in the air.
2. Whatever a game sends, the treadmill stays within the limits that my therapist set.
3. If my game goes quiet, both belts come gently to rest.
4. Each step that's detected gets one number, and no number is skipped or used again.
5. A request that the network repeats or delays is never carried out twice, or after a newer one, and nobody else can steer my game's treadmill.
6. A challenge is brief: it lasts for one footfall.
