// What the tests in this folder share: a treadmill, and ways to play on it and look at it.
import ../cooldown { Cooldown }
import ../deck { Setup }
import ../gait { Gait }
import ../limits { Limits, Speed }
import ../motors { Motors }
import ../plan { Plan }
import ../protocol { ChallengeReport, ChallengeState, Command, Reply, Request, Status }
import ../sides { Side }
import ../steps { Step }
import ../treadmill { Treadmill }
import ../walker { Walker }
import ./requests { at_liftoff, join, lab_key, request, speed }

// The left belt's speed, and the right's.
pub type Speeds = (Speed, Speed)

// A treadmill with a game that has joined it.
pub data Lab { machine: Treadmill, session: Size = 1, seq: Size = 0, therapist_seq: Size = 0 }

pub fn new_lab(limits: Limits = Limits {}, setup: Setup = Setup {}, cooldown: Cooldown = 0) -> Lab {
  var machine = Treadmill.new(limits, cooldown, setup, origin: 0, key: lab_key)
  expect machine.handle("game", join(1)).session == 1
  Lab { machine }
}

pub fn walking_at(left: Int, right: Int, cooldown: Cooldown = 0) -> Lab {
  var lab = new_lab(cooldown: cooldown)
  expect lab.send(speed(left, right)).error is none
  lab.play(600)
  lab
}

// Returns as soon as both belts have jumped from a steady speed to 200 more, the right one last.
pub fn jolted_from(start: Int, cooldown: Cooldown) -> Lab {
  var lab = walking_at(start, start, cooldown)
  _ = lab.jolts_until_liftoff(:right)
  expect lab.send(at_liftoff(start + 200, start + 200)).error is none
  expect lab.jolts_until_liftoff(:left) == [(:left, 200)]
  expect lab.jolts_until_liftoff(:right) == [(:right, 200)]
  lab
}

pub fn Lab.send(edit self, command: Command) -> Reply {
  @seq += 1
  @machine.handle("game", request(command, @session, @seq))
}

pub fn Lab.supervise(edit self, command: Command) -> Reply {
  @therapist_seq += 1
  @machine.handle("therapist", request(command, seq: @therapist_seq))
}

pub fn Lab.status(edit self, seen_step: Size = 0) -> Status {
  @seq += 1
  reply = @machine.handle("game", Request { ..request(:poll, @session, @seq), seen_step })
  reply.status else panic("no status")
}

pub fn Lab.report(edit self) -> ChallengeReport { @status().challenge else panic("no challenge") }

pub fn Lab.join_when_free(edit self) {
  @session += 1
  for _ in 0..1000 {
    if @machine.handle("game", join(@session)).error != :busy { return }
    @wait(1)
  }

  panic("the treadmill never became free")
}

// The therapist's status, read without sending a request.
pub fn Lab.peek_status(self, seen_step: Size = 0) -> Status {
  treadmill.status_of(@machine, seen_step)
}

pub fn Lab.motors(self) -> read Motors { treadmill.motors_of(@machine) }

pub fn Lab.gait(self) -> read Gait { treadmill.gait_of(@machine) }

pub fn Lab.walker(self) -> read Walker { treadmill.walker_of(@machine) }

pub fn Lab.plan(self) -> Plan? { treadmill.plan_of(@machine) }

pub fn Lab.speeds(self) -> Speeds { (@motors().speeds.left, @motors().speeds.right) }

// How far the position that a game is told is from the walker's real one, in mm.
pub fn Lab.position_error(self) -> F64 {
  (F64(@peek_status().position) - @walker().position * 1000.0).abs()
}

// How far the length of a step that has just been detected is from the real one, in mm.
pub fn Lab.length_error(self, step: Step) -> F64 {
  (F64(step.length) - @walker().feet.at(step.side).step_length * 1000.0).abs()
}

pub fn are_default_flags(limits: Limits, setup: Setup) -> Bool {
  limits == Limits {} and setup == Setup { seed: setup.seed }
}

pub fn Lab.wait(edit self, count: Int) {
  for _ in 0..count { @machine.tick() }
}

// Lets time pass while the game keeps in touch.
pub fn Lab.play(edit self, count: Int) {
  for _ in 0..count {
    @machine.tick()
    expect @send(:poll).error is none
  }
}

// Plays on, and returns each change of speed that wasn't gentle, as its belt and its size.
pub fn Lab.jolts(edit self, count: Int) -> List<(Side, Int)> {
  var jolts = List<(Side, Int)>()
  for _ in 0..count {
    before = @motors().speeds
    @play(1)
    for side in Side.all {
      change = @motors().speeds.at(side) - before.at(side)
      if change.abs() > 5 {
        expect not @walker().feet.at(side).is_planted
        jolts.push((side, change))
      }
    }
  }

  jolts
}

// Plays until the challenge is in this state, and returns the jolts on the way.
pub fn Lab.jolts_until(edit self, state: ChallengeState) -> List<(Side, Int)> {
  var jolts = List<(Side, Int)>()
  for _ in 0..300 {
    jolts += @jolts(1)
    if @report().state == state { return jolts }
  }

  panic("the challenge never became {state}")
}

// Plays until this foot's next liftoff is detected, and returns the jolts on the way.
pub fn Lab.jolts_until_liftoff(edit self, side: Side) -> List<(Side, Int)> {
  var jolts = List<(Side, Int)>()
  for _ in 0..300 {
    was_down = @gait().contacts.at(side).is_down
    jolts += @jolts(1)
    if was_down and not @gait().contacts.at(side).is_down { return jolts }
  }

  panic("the {side} foot never lifted")
}

// Plays out a running challenge, all through which the left belt is this much the faster, and
// returns the jolts.
pub fn Lab.jolts_at_split(edit self, split: Int) -> List<(Side, Int)> {
  var jolts = List<(Side, Int)>()
  while @report().state == :running {
    (left, right) = @speeds()
    expect left - right == split
    jolts += @jolts(1)
  }

  jolts
}

// Where a ramp at full pace has taken one belt, after this many ticks.
pub fn ramped_belt(from: Speed, goal: Speed, ticks: Int) -> Speed {
  goal.clamp(from - 5 * ticks, from + 5 * ticks)
}

pub fn ramped(from: Speeds, goal: Speeds, ticks: Int) -> Speeds {
  (ramped_belt(from.0, goal.0, ticks), ramped_belt(from.1, goal.1, ticks))
}

// Expects each belt to ramp toward its goal for this many ticks, and to stay there if it arrives.
// The game keeps polling, and mustn't lose any session that it has.
pub fn Lab.check_ramp(edit self, from: Speeds, goal: Speeds, ticks: Int) {
  has_session = @plan() is not none
  expect @speeds() == from
  for tick in 1..=ticks {
    @wait(1)
    expect (@send(:poll).error is none) == has_session
    expect @speeds() == ramped(from, goal, tick)
  }
}

pub fn Lab.check_steady(edit self, speeds: Speeds, ticks: Int) {
  @check_ramp(from: speeds, goal: speeds, ticks)
}

// Asks for a change at liftoff on even belts, and expects it to be ramped, from 3,000 ms later.
pub fn Lab.check_late_ramp(edit self, from: Speed, goal: Speed) {
  expect @send(at_liftoff(goal, goal)).error is none
  @check_steady((from, from), ticks: 299)
  @check_ramp((from, from), (goal, goal), ticks: (goal - from).abs() / 5)
}
