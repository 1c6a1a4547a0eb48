// The therapist's side of a run. The key can't be read outside this module, so no reply has it.
import ./protocol { Whole, max_exact }

pub type Key = Int where 1 <= it <= max_exact

pub type Therapist {
  key: Key,
  pub readonly last_seq: Size = 0,
  pub readonly has_halted: Bool = false,
}

pub fn Therapist.new(key: Key) -> Therapist { Therapist { key } }

pub fn Therapist.has_key(self, offered: Whole) -> Bool { offered.int() == @key }
