// The part that's make-believe: a walker, standing on two force plates.
import random
import ./motors { Motors }
import ./plate { Noise, Plate, Reading }
import ./sides { Pair }
import ./walker { Body, Walker }

pub data Setup { body: Body = Body {}, noise: Noise = 15, seed: Int = 1 }

pub type Deck { pub readonly walker: Walker, plates: Pair<Plate> }

pub fn Deck.new(setup: Setup) -> Deck {
  Deck {
    walker: Walker.new(setup.body, random.stream(setup.seed, 0)),
    plates: Pair {
      left: Plate.new(setup.noise, random.stream(setup.seed, 1)),
      right: Plate.new(setup.noise, random.stream(setup.seed, 2)),
    },
  }
}

// Runs the belts under the walker for one tick, and reads the plates at the end of it.
pub fn Deck.advance(edit self, motors: Motors) -> Pair<Reading> {
  @walker.ride(motors.speeds, motors.slope)
  Pair { left: @plates.left.read(@walker.feet.left), right: @plates.right.read(@walker.feet.right) }
}
