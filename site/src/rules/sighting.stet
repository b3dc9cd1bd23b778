import ./boat { Boat }
import ./evening { Evening }
import ./swells { Swell, turn_of }

// What the lookout has to tell on a swell.
pub type Sighting = passed(Boat) | boat_to_come | no_more_boats

pub fn sighting_on(evening: Evening, swell: Swell) -> Sighting {
  // The word stays on the boat that passed last, for the rest of its turn.
  claim (result is :passed(_)) == any boat in evening.boats {
    boat.swell <= swell and turn_of(boat.swell) == turn_of(swell)
  }

  claim if result is :passed(latest) {
    latest.swell <= swell
      and (any boat in evening.boats { identical(boat, latest) })
      and every boat in evening.boats { boat.swell <= latest.swell or boat.swell > swell }
  }

  // Nobody is kept waiting for a boat that won't come, or told that one is gone before it is.
  claim if result is :boat_to_come {
    any boat in evening.boats { boat.swell > swell }
  }

  claim if result is :no_more_boats {
    every boat in evening.boats { boat.swell < swell }
  }

  for boat in reverse evening.boats {
    if boat.swell <= swell and turn_of(boat.swell) == turn_of(swell) { return :passed(boat) }
  }

  if evening.boats.any(boat => boat.swell > swell) { :boat_to_come } else { :no_more_boats }
}
