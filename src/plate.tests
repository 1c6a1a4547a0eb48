import ./contact { Contact }
import ./limits { Speed, Tilt, top_slope, top_speed }
import ./sides { both }
import ./walker { Body, Kilograms, Walker }

// A detector on a plate that's as wrong as it can be. Each reading is off by the whole of the
// noise, and the largest glitches come as often as they may.
type WorstPlate {
  bias: F64,
  glitch: F64,
  first_glitch: Int,
  contact: Contact = Contact.new(),
  strikes: Int = 0,
}

const glitch_period = ticks_between_glitches + 1

fn worst_plates(noise: Noise) -> List<WorstPlate> {
  var plates = List<WorstPlate>()
  for bias in [-F64(noise), F64(noise)] {
    for glitch in [-bias * glitch_scale, bias * glitch_scale] {
      for first_glitch in 0..glitch_period {
        plates.push(WorstPlate { bias, glitch, first_glitch })
      }
    }
  }

  plates
}

// Random noise almost never lines up this badly, so the random games can't show the margin.
fn check_worst_plates(mass: Kilograms, noise: Noise, speed: Speed, slope: Tilt) {
  var person = Walker.new(Body { mass }, random.new(1)), plates = worst_plates(noise), landings = 0
  for tick in 0..800 {
    was_planted = person.feet.left.is_planted
    person.ride(both(speed), slope)
    foot = person.feet.left
    for edit plate in plates {
      error = if tick % glitch_period == plate.first_glitch { plate.glitch } else { plate.bias }
      event = plate.contact.feel((foot.force + error).round().to_int_clamped(-top_force, top_force))
      if event == :liftoff { expect not foot.is_planted }
      if event == :heel_strike {
        expect foot.is_planted
        plate.strikes += 1
      }

      if was_planted and not foot.is_planted { expect plate.strikes == landings }
    }

    if foot.is_planted and not was_planted { landings += 1 }
  }

  expect speed == 0 or landings >= 4
}

test "no noise makes a planted foot seem lifted, or adds or hides a step" (
  mass: Kilograms,
  noise: Noise,
  speed: Speed,
  slope: Tilt,
) {
  check_worst_plates(mass, noise, speed, slope)
}

test "the most noise doesn't mislead the detector, for the slowest and the quickest steps" {
  (speed, slope): (Speed, Tilt) = each((1, 0), (top_speed, top_slope))
  check_worst_plates(mass: each(30, 200), noise: 30, speed, slope)

  // If the flags come to allow more, the line above has to try that.
  expect Kilograms.of(29) is none and Kilograms.of(201) is none and Noise.of(31) is none
}

test "a plate is off by no more than its noise, apart from rare glitches of a limited size" (
  noise: Noise,
  seed: Int,
) {
  var plate = Plate.new(noise, random.new(seed)), next_glitch = 0
  for tick in 0..2000 {
    error = (plate.read(Foot { force: 500.0 }).force - 500).abs()
    if error > noise {
      expect tick >= next_glitch and F64(error) <= F64(noise) * glitch_scale
      next_glitch = tick + glitch_period
    }
  }
}
