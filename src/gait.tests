import random
import ./plate { Plate }
import ./walker { Body, Walker }

test "the measured steps and position are close to the walker's real ones" {
  (left, right): (Speed, Speed) = each((300, 300), (1200, 1200), (1400, 700), (500, 1200))
  speeds = Pair { left, right }
  var person = Walker.new(Body { limp: 60 }, random.new(1)), gait = Gait.new()
  var plates = Pair { left: Plate.new(15, random.new(2)), right: Plate.new(15, random.new(3)) }
  for tick in 0..6000 {
    person.ride(speeds, 0)
    readings = Pair {
      left: plates.left.read(person.feet.left),
      right: plates.right.read(person.feet.right),
    }

    seen = gait.steps.count
    _ = gait.observe(readings, speeds, tick * tick_ms)
    for step in gait.steps.after(seen, 2) {
      expect step.side == if step.number % 2 == 1 { :right } else { :left }
      expect (F64(step.length) - person.feet.at(step.side).step_length * 1000.0).abs() < 20.0
    }

    expect (F64(gait.position()) - person.position * 1000.0).abs() < 70.0
  }

  expect gait.steps.count > 70
}
