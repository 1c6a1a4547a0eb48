import ./motors { Demand, Motors }
import ./limits { Limits }

type Walk { walker: Walker, motors: Motors = Motors.new(Limits {}) }

fn new_walk(body: Body = Body {}) -> Walk { Walk { walker: Walker.new(body, random.new(1)) } }

fn Walk.go(edit self, seconds: Int, left: Speed, right: Speed, slope: Slope = 0) {
  for _ in 0..seconds * ticks.per_second {
    @motors.run(Demand { speeds: Pair { left, right }, slope }, both(false))
    @walker.ride(@motors.speeds, @motors.slope)
  }
}

fn Walk.left_minus_right(self) -> F64 {
  @walker.feet.left.step_length - @walker.feet.right.step_length
}

test "at an ordinary speed, the steps are even and of an ordinary length" {
  var walk = new_walk()
  walk.go(20, 1200, 1200)
  expect 0.65 < walk.walker.feet.left.step_length < 0.71
  expect walk.left_minus_right().abs() < 0.03 and walk.walker.position.abs() < 0.01
}

test "a hill shortens the steps" {
  var walk = new_walk()
  walk.go(20, 1200, 1200, slope: 600)
  expect 0.6 < walk.walker.feet.left.step_length < 0.655
}

test "a limp lasts" {
  var walk = new_walk(Body { limp: 120 })
  walk.go(120, 1000, 1000)
  expect 0.09 < walk.left_minus_right() < 0.15
}

test "a split shortens the fast leg's step until the walker adapts, and leaves an aftereffect" {
  var walk = new_walk()
  walk.go(10, 600, 600)
  walk.go(5, 1200, 600)
  expect walk.left_minus_right() < -0.1
  walk.go(180, 1200, 600)
  expect walk.left_minus_right().abs() < 0.03
  walk.go(5, 600, 600)
  expect walk.left_minus_right() > 0.1
}

test "when the belts stop, the walker stands on both feet" {
  var walk = new_walk()
  walk.go(10, 1500, 1500)
  walk.go(6, 0, 0)
  feet = walk.walker.feet
  expect feet.left.is_planted and feet.right.is_planted
  expect (feet.left.force + feet.right.force - 70.0 * 9.81).abs() < 0.01
  walk.go(5, 0, 0)
  expect walk.walker.feet == feet
}
