// The therapist's side of a run. No code outside this module can read the key, so no reply has it.
import ./limit_rules
import ./limits { Limits }
import ./protocol { Command, Refusal, Request, Whole, max_exact }

pub type Key = Int where 1 <= it <= max_exact

// How to treat a request that has the right key. A repeat comes with its earlier verdict.
pub type Standing = watching | to_obey | repeat(Refusal?) | stale

pub type Therapist {
  key: Key,
  pub readonly last_seq: Size = 0,
  last_command: Command? = none,               // the first to use that seq, which has the key in it
  pub readonly last_refusal: Refusal? = none,  // of that request, in case it's repeated
  pub readonly has_halted: Bool = false,
}

pub fn Therapist.new(key: Key) -> Therapist { Therapist { key } }

pub fn Therapist.has_key(self, offered: Whole?) -> Bool { offered?.int() == @key }

pub fn Therapist.halt(edit self) { @has_halted = true }

pub fn Therapist.release(edit self) { @has_halted = false }

pub fn Therapist.classify(self, request: Request) -> Standing {
  match request.command.value {
    :watch(_) => :watching

    // Its seq never holds a halt back. A needless one does less harm than one that's ignored.
    :halt(_) => :to_obey
    _ if @is_new_seq(request.seq) => :to_obey
    _ if @is_repeating(request) => :repeat(@last_refusal)
    else => :stale
  }
}

fn Therapist.is_new_seq(self, seq: Size) -> Bool { seq > @last_seq }

// Uses up a request's seq, and keeps its verdict. A late halt leaves the earlier record as it is.
pub fn Therapist.record(edit self, request: Request, refusal: Refusal?) {
  if not @is_new_seq(request.seq) { return }
  @last_seq = request.seq
  @last_command = request.command.value
  @last_refusal = refusal
}

// Whether this is the `release` or the `set_limits` that first used `last_seq`, sent again.
pub fn Therapist.is_repeating(self, request: Request) -> Bool {
  if request.seq != @last_seq { return false }
  first = @last_command else return false
  match request.command.value {
    :release(_) => first is :release(_)
    :set_limits(order) => first is :set_limits(earlier) and order.asks_same_as(earlier)
    else => false
  }
}

// Whether these limits have all that the latest request set, if it set any.
pub spec fn Therapist.is_heeded_by(self, limits: Limits) -> Bool {
  if @last_command is some(:set_limits(order)) and @last_refusal is none {
    limit_rules.is_in_force(order, limits, limits)
  }
}

pub spec fn Therapist.halted(self) -> Therapist { Therapist { ..self, has_halted: true } }

pub spec fn Therapist.secret(self) -> Key { @key }

pub spec fn Therapist.has_sent(self, command: Command) -> Bool {
  command.key() is some(offered) and offered.int() == @key
}
