// Left and right, for feet, belts and force plates.
import json { Json }

pub type Side = left | right
pub Side is Json

pub fn Side.other(self) -> Side {
  claim result != self

  if self is :left { :right } else { :left }
}

pub data Pair<T> { left: T, right: T }

pub fn Pair.at(self, side: Side) -> edit T {
  if side is :left { @left } else { @right }
}

claim Pair { left: 1, right: 2 }.at(:left) == 1 and Pair { left: 1, right: 2 }.at(:right) == 2

pub fn both<T: Copy>(take value: T) -> Pair<T> { Pair { left: value, right: value } }
