// The therapist's side of a run. No code outside this module can read the key, so no reply has it.
import ./protocol { Command, Refusal, Whole, max_exact }

pub type Key = Int where 1 <= it <= max_exact

pub type Therapist {
  key: Key,
  pub last_seq: Size = 0,
  pub last_refusal: Refusal? = none,  // of that request, in case it's repeated
  pub has_halted: Bool = false,
}

pub fn Therapist.new(key: Key) -> Therapist { Therapist { key } }

pub fn Therapist.has_key(self, offered: Whole) -> Bool { offered.int() == @key }

pub spec fn Therapist.secret(self) -> Key { @key }

pub spec fn Therapist.has_sent(self, command: Command) -> Bool {
  command.key() is some(offered) and offered.int() == @key
}
