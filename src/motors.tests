fn speeds(left: Speed, right: Speed) -> Pair<Speed> { Pair { left, right } }

fn running_at(left: Speed, right: Speed, limits: Limits = Limits {}) -> Motors {
  var motors = Motors.new(limits)
  for _ in 0..400 {
    motors.run(Demand { speeds: speeds(left, right) }, both(false))
  }

  motors
}

test "the belts gain half a metre a second each second, and the deck tilts by a degree" {
  var motors = Motors.new(Limits {})
  for _ in 0..100 {
    motors.run(Demand { speeds: speeds(1000, 300), slope: -250 }, both(true))
  }

  expect motors.speeds == speeds(500, 300) and motors.slope == -100
}

test "a sudden change is made only on the side whose foot has lifted" {
  var motors = running_at(1000, 1000)
  demand = Demand { speeds: speeds(1300, 700), is_sudden: both(true) }
  motors.run(demand, Pair { left: true, right: false })
  expect motors.speeds == speeds(1300, 995)
}

test "a sudden change stops at the limit on jolts, or on the split" {
  var motors = running_at(1000, 1000)
  motors.run(Demand { speeds: speeds(300, 1000), is_sudden: both(true) }, both(true))
  expect motors.speeds == speeds(500, 1000)

  motors.run(
    Demand { speeds: speeds(0, 0), is_sudden: both(true) },
    Pair { left: true, right: false },
  )
  expect motors.speeds == speeds(295, 995)
}

test "a belt that has to give way to the other does so gently, even as its foot lifts" {
  (demanded, reached) = each((1500, 1395), (1400, 1395), (1200, 1200))
  var motors = running_at(1400, 1400)
  motors.run(
    Demand { speeds: speeds(demanded, 0), is_sudden: both(true) },
    Pair { left: true, right: false },
  )
  expect motors.speeds == speeds(reached, 1395)
}

test "a demand that's over the limits gets what they allow" {
  expect running_at(2000, 2000).speeds == speeds(1500, 1500)
  expect running_at(100, 1500).speeds == speeds(100, 800)
  expect running_at(900, 900, Limits { max_split: 0 }).speeds == speeds(900, 900)
}

test "belts that are outside a lowered limit ramp to it, even if a jump is demanded" {
  var motors = running_at(1400, 700)
  motors.set_limits(each(Limits { max_speed: 800 }, Limits { max_split: 100 }))
  for tick in 1..=120 {
    expect motors.is_settling()
    motors.run(Demand { speeds: speeds(800, 700), is_sudden: both(true) }, both(true))
    expect motors.speeds == speeds(1400 - 5 * tick, 700)
  }

  expect not motors.is_settling()
}
