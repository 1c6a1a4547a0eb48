// The simulation advances in ticks. A game's silence, a wait for a liftoff and a challenge's run
// are counted in them. The treadmill's `time`, and all that's measured by it, such as a cooldown or
// the rest before a join, are in ms.
pub const tick_ms = 10
pub const per_second = 1000 / tick_ms

// If a foot hasn't lifted for this many ticks, the walker is standing.
pub const longest_stride = 3 * per_second
