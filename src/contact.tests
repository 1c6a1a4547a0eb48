import random
import ./limits { Speed }
import ./plate { Plate }
import ./sides { both }
import ./walker { Body, Kilograms, Walker }

// Returns each event with the position of the reading that caused it.
fn events(forces: [Newtons]) -> List<(Int, Event)> {
  var contact = Contact.new(), found = List<(Int, Event)>()
  for at, force in forces {
    if contact.feel(force) is some(event) { found.push((at, event)) }
  }

  found
}

test "a liftoff takes eight empty readings, and a strike three heavy ones" {
  expect events([30, 0, -20, 0, 30, 0, 0, 0, 79, 80, 80, 80, 600])
    == [(7, :liftoff), (11, :heel_strike)]
}

test "a dropout isn't a liftoff, and a knock isn't a strike" {
  expect events([0, 0, 0, 0, 0, 0, 0, 31, 0, 700]).is_empty()
  expect events([0, 0, 0, 0, 0, 0, 0, 0, 300, 300, 79, 300, 0]) == [(7, :liftoff)]
}

test "at the worst noise, every footfall is found once, and every liftoff early in the swing" {
  mass: Kilograms = each(30, 70, 200)
  speed: Speed = each(1, 400, 2000)
  var person = Walker.new(Body { mass }, random.new(1)), plate = Plate.new(30, random.new(2))
  var contact = Contact.new(), landings = 0, strikes = 0, ticks_in_air = 0
  for _ in 0..60_000 {
    person.ride(both(speed), 0)
    foot = person.feet.left
    if foot.is_planted and ticks_in_air > 0 {
      expect strikes == landings
      landings += 1
    }

    ticks_in_air = if foot.is_planted { 0 } else { ticks_in_air + 1 }
    event = contact.feel(plate.read(foot).force)
    if event == :liftoff { expect 1 <= ticks_in_air <= 16 }
    if event == :heel_strike {
      strikes += 1
      expect foot.is_planted and strikes == landings
    }
  }

  expect strikes > 300
}
