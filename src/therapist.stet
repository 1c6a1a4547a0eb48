// The therapist's side of a run. No code outside this module can read the key, so no reply has it.
import ./limits { Limits }
import ./protocol { Command, Refusal, Request, Whole, max_exact }

pub type Key = Int where 1 <= it <= max_exact

pub type Therapist {
  key: Key,
  pub readonly last_seq: Size = 0,
  last_command: Command? = none,               // the first to use that seq, which has the key in it
  pub readonly last_refusal: Refusal? = none,  // of that request, in case it's repeated
  pub has_halted: Bool = false,
}

pub fn Therapist.new(key: Key) -> Therapist { Therapist { key } }

pub fn Therapist.has_key(self, offered: Whole) -> Bool { offered.int() == @key }

// Uses up a new request's seq.
pub fn Therapist.record(edit self, seq: Size, take command: Command, refusal: Refusal? = none) {
  @last_seq = seq
  @last_command = command
  @last_refusal = refusal
}

// Whether this is the `release` or the `set_limits` that first used `last_seq`, sent again.
pub fn Therapist.is_repeating(self, request: Request) -> Bool {
  if request.seq != @last_seq { return false }
  first = @last_command else return false
  match request.command.value {
    :release(_) => first is :release(_)
    :set_limits(order) => first is :set_limits(earlier) and order.asks_same_as(earlier)
    else => false
  }
}

// Whether these limits have all that the latest request set, if it set any.
pub spec fn Therapist.is_heeded_by(self, limits: Limits) -> Bool {
  if @last_command is some(:set_limits(order)) and @last_refusal is none {
    order.has_set(limits, limits)
  }
}

pub spec fn Therapist.halted(self) -> Therapist { Therapist { ..self, has_halted: true } }

pub spec fn Therapist.secret(self) -> Key { @key }

pub spec fn Therapist.has_sent(self, command: Command) -> Bool {
  command.key() is some(offered) and offered.int() == @key
}
