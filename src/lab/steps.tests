// The steps that a game is told of.
import ../deck { Setup }
import ../limits { Limits }
import ../protocol { Request }
import ../walker { Body }
import ./lab { Lab, new_lab, walking_at }
import ./requests { join, request, speed }

// Starts a new game's walk at 800/800, and returns the mean symmetry of its fifth to tenth steps.
fn Lab.early_symmetry(edit self) -> F64 {
  steps_before = @status().last_step
  expect @send(speed(800, 800)).error is none
  @play(1000)
  measured = @status(seen_step: steps_before + 4).steps
  F64(measured[..6].sum(step => step.symmetry else panic("no symmetry"))) / 6.0
}

test "a walker who stands still takes no steps, however noisy the plates" {
  var lab = new_lab(setup: Setup { noise: 30 })
  lab.play(30_000)
  status = lab.status()
  expect status.last_step == 0 and status.feet_down == [:left, :right]
  expect status.position.abs() <= 2
}

test "the longest steps are measured in full, so a limp shows at top speed" {
  var lab = new_lab(Limits { max_speed: 2000 }, Setup { body: Body { limp: 100 } })
  expect lab.send(speed(2000, 2000)).error is none
  lab.play(1000)
  first = lab.status().last_step
  for _ in 0..6000 {
    seen_step = lab.status().last_step
    lab.wait(1)
    for step in lab.status(seen_step).steps {
      expect lab.length_error(step) < 20.0
      expect step.side is :right or step.length > 900
      feet = lab.walker().feet
      (left, right) = (feet.left.step_length, feet.right.step_length)
      symmetry = step.symmetry else panic("no symmetry")
      expect (F64(symmetry) - 1000.0 * (left - right) / (left + right)).abs() < 5.0
    }
  }

  expect lab.status().last_step - first > 120
}

test "a game that loses most of its replies still gets each step once" {
  var lab = walking_at(1200, 1200), numbers = List<Int>()
  for round in 0..300 {
    lab.wait(20)
    status = lab.status(seen_step: numbers.size)
    if round % 10 == 9 { numbers += status.steps.map(step => step.number) }
  }

  expect numbers.size > 100
  expect numbers == List.filled_by(lab.status().last_step, at => at + 1)
}

test "a repeated request gets the steps since its first reply, and none that it has seen" {
  var lab = walking_at(1000, 1000)
  seen_step = lab.status().last_step
  poll = Request { ..request(:poll, 1, lab.seq + 1), seen_step }
  expect lab.machine.handle("game", poll).status?.steps == []
  lab.wait(90)
  status = lab.machine.handle("game", poll).status else panic("no status")
  expect status.steps.first()?.number == seen_step + 1
  expect status.steps.last()?.number == status.last_step
}

test "step numbers carry on in the next game, which isn't shown the earlier steps" {
  var lab = walking_at(800, 800)
  lab.wait(600)
  earlier = lab.gait().steps.count
  lab.session = lab.machine.handle("game", join(2)).session else panic("not free")
  expect earlier > 0 and lab.status().steps.is_empty()
  _ = lab.send(speed(800, 800))
  lab.play(300)
  expect lab.status().steps.first()?.number == earlier + 1
}

test "the aftereffect of a split outlasts its session and a minute at rest" {
  var lab = new_lab(), fresh = new_lab()
  expect lab.send(speed(1200, 500)).error is none
  lab.play(9000)
  _ = lab.send(:leave)
  lab.wait(6000)
  lab.join_when_free()
  expect lab.early_symmetry() > 200.0
  expect fresh.early_symmetry().abs() <= 30.0
}
