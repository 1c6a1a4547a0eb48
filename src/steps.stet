// The steps that have been detected. Only this module gives out their numbers.
import json { Json }
import ./sides { Side }

// About ten minutes of walking.
pub const max_kept = 1000

// A longer pause than this begins a new walk.
const longest_step_ms = 2000

pub type Step {
  pub readonly number: Int,
  pub readonly side: Side,
  pub readonly time: Size,      // in ms since the server started
  pub readonly length: i32,     // how far ahead of the other foot it landed, in mm
  pub readonly symmetry: Int?,  // of this step and the one before it
}

pub Step is Json

pub type StepLog { pub readonly count: Size = 0, pub readonly kept: Deque<Step> = Deque() }
  claim @kept.size == min(@count, max_kept)

  // The steps are numbered from 1, with no gap and no repeat.
  claim every at in 0..@kept.size { @kept[at].number == @count - @kept.size + 1 + at }

pub fn StepLog.new() -> StepLog {
  claim result.count == 0

  StepLog {}
}

// The step with this number, if it has been taken and is still kept.
pub spec fn StepLog.numbered(self, number: Int) -> Step? {
  at = @kept.size - 1 - (@count - number)
  if 0 <= at < @kept.size { @kept[at] } else { none }
}

// Whether each of an earlier log's steps is unchanged in this one, unless it's too old to keep.
pub spec fn StepLog.continues(self, earlier: StepLog) -> Bool {
  every number in (@count - max_kept + 1)..=earlier.count {
    @numbered(number) == earlier.numbered(number)
  }
}

// The difference between two steps, in thousandths of their sum. It's positive if the left is
// longer.
fn symmetry(left: i32, right: i32) -> Int? {
  claim (result is none) == (left <= 0 or right <= 0)
  claim if result is some(value) { -1000 < value < 1000 }

  if left <= 0 or right <= 0 { return none }
  1000 * (Int(left) - right) / (Int(left) + right)
}

fn StepLog.symmetry_with_last(self, side: Side, time: Size, length: i32) -> Int? {
  last = try @kept.last()
  if last.side == side or time - last.time > longest_step_ms { return none }
  if side is :left { symmetry(length, last.length) } else { symmetry(last.length, length) }
}

pub fn StepLog.record(edit self, side: Side, time: Size, length: i32) {
  claim @count == old @count + 1
  claim @kept.last() is some(step)
    and step.number == @count
    and step.side == side
    and step.time == time
    and step.length == length

  // An earlier step keeps its number and all else, until it's too old to keep.
  claim every age in 1..@kept.size {
    @kept[@kept.size - 1 - age] == (old @kept)[(old @kept).size - age]
  }

  step = Step {
    number: @count + 1,
    side,
    time,
    length,
    symmetry: @symmetry_with_last(side, time, length),
  }

  if @kept.size == max_kept { @kept.pop_front() }
  @kept.push_back(step)
  @count += 1
}

// Returns the kept steps that follow step number `seen`, oldest first.
pub fn StepLog.after(self, seen: Size, at_most: Size) -> List<Step> {
  spec start = max(seen, @count - max_kept)
  claim result.size == min(max(@count - start, 0), at_most)
  claim every at, step in result {
    step.number == start + 1 + at and step == @kept[@kept.size - 1 - (@count - step.number)]
  }

  unseen = (@count - seen).clamp(0, @kept.size)
  List.filled_by(min(unseen, at_most), at => @kept[@kept.size - unseen + at])
}
