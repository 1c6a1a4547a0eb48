// The simulation advances in ticks, and every count of time outside main is in them.
pub const tick_ms = 10
pub const per_second = 1000 / tick_ms

// If a foot hasn't lifted for this many ticks, the walker is standing.
pub const longest_stride = 3 * per_second
