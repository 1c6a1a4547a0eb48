// Decides from one plate's noisy forces when its foot lands and lifts.
import ./plate { Newtons }

// A heel strike takes several heavy readings in a row, so that a glitch isn't one.
pub const heavy = 80
pub const strike_ticks = 3

// A belt may jump at a liftoff, so one must never be reported early. The lightest walker at the
// slowest pace can read as empty for 60 ms before the toe leaves, with noise and a glitch. The
// shortest swing is 290 ms, which leaves time to wait out that and a glitch as well.
pub const empty = 30
pub const liftoff_ticks = 8

pub type Event = heel_strike | liftoff

// The walker is standing on both belts at the start.
pub type Contact {
  pub readonly is_down: Bool = true,
  pub readonly recent: [Newtons; liftoff_ticks] = [heavy; liftoff_ticks],  // the newest is first
}

pub fn Contact.new() -> Contact { Contact {} }

// The median of the latest three readings, which leaves out a glitch.
pub fn Contact.steady_force(self) -> Newtons {
  @recent[0].clamp(min(@recent[1], @recent[2]), max(@recent[1], @recent[2]))
}

pub fn Contact.feel(edit self, force: Newtons) -> Event? {
  claim @recent[0] == force
  claim every age in 1..liftoff_ticks { @recent[age] == (old @recent)[age - 1] }
  claim (result == :liftoff) == (old @is_down and every reading in @recent { reading <= empty })
  claim (result == :heel_strike)
    == (not old @is_down and every age in 0..strike_ticks { @recent[age] >= heavy })

  // Strikes and liftoffs take turns, so one footfall is never reported twice.
  claim (result == :heel_strike) == (@is_down and not old @is_down)
  claim (result == :liftoff) == (old @is_down and not @is_down)

  for age in reverse 1..liftoff_ticks { @recent[age] = @recent[age - 1] }

  @recent[0] = force
  if @is_down and @recent.all(reading => reading <= empty) {
    @is_down = false
    :liftoff
  } else if not @is_down and @recent[..strike_ticks].all(reading => reading >= heavy) {
    @is_down = true
    :heel_strike
  } else {
    none
  }
}
