// The sessions that have begun in this run. Only this module gives out their numbers.
import ./protocol { Nonce, max_exact }

const max_remembered = 1000

// Each run counts up from a random origin, so that two runs are all but sure to share no number.
// Half of the numbers can be origins, which leaves the other half to count into.
pub const origins = 1 << 52
pub type Origin = Int where 0 <= it < origins
pub type Number = Int where 0 <= it <= max_exact

pub data Join { nonce: Nonce, caller: Text }

pub type SessionLog {
  pub readonly last_number: Number,
  pub readonly joins: Deque<Join> = Deque(),  // that began the latest sessions, oldest first
}
  claim @joins.size <= max_remembered

pub fn SessionLog.new(origin: Origin) -> SessionLog { SessionLog { last_number: origin } }

pub fn SessionLog.remembers(self, caller: Str, nonce: Nonce) -> Bool {
  claim result
    == any at in 0..@joins.size { @joins[at].caller == caller and @joins[at].nonce == nonce }

  @joins.any(join => join.nonce == nonce and join.caller == caller)
}

// Whether this is the earlier log with one more session, which this join began. The oldest is
// forgotten only if there were already a thousand.
pub spec fn SessionLog.has_added(self, earlier: SessionLog, caller: Str, nonce: Int) -> Bool {
  last = @joins.size - 1
  @last_number == earlier.last_number + 1
    and @last_number < 1 << 53
    and @joins.size == min(earlier.joins.size + 1, 1000)
    and @joins[last].caller == caller
    and @joins[last].nonce == nonce
    and every age in 1..=last {
      @joins[last - age] == earlier.joins[earlier.joins.size - age]
    }
}

// Returns the new session's number.
pub fn SessionLog.begin(edit self, caller: Str, nonce: Nonce) -> Number {
  claim @has_added(old self, caller, nonce) and result == @last_number

  if @joins.size == max_remembered { @joins.pop_front() }
  @joins.push_back(Join { nonce, caller })
  @last_number = Number.of(@last_number + 1) else panic("a run has under 2^52 sessions")
  @last_number
}
