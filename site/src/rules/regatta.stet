// A regatta's timetable is written backward from several plays of the same rolls. Each boat suits
// one of them, and so the player has to choose between boats.
import random { Rng }
import ./boat { Boat, is_served }
import ./buoy { Buoy }
import ./die { swells_per_stay }
import ./harbor { Harbor }
import ./swells { Swell, last_swell }
import ./timetable { boat_for, is_timetable }

pub const fewest_boats = 22
pub const most_boats = 28

// With this share of the boats for one play, most drafts have a best play that serves enough.
const favored_percent = 60

// This may come out short of boats, if the plays are silent on too many swells.
pub fn regatta_for(favorite: Harbor, rivals: [Harbor], edit rng: Rng) -> List<Boat> {
  claim is_timetable(result)
  claim every boat in result {
    is_served(favorite, boat) or any rival in rivals { is_served(rival, boat) }
  }

  // The favorite has first pick of the swells on which its bells coincide.
  var swells: List<Swell> = List.filled_by(last_swell, i => i + 1)
  rng.shuffle(edit swells)
  swells.sort_by(swell => -min(favorite.chord(swell).size, 2))
  count = rng.between(fewest_boats, most_boats)
  favored = swells[..(count * favored_percent).ceil_div(100)]
  left =
    swells[favored.size..].filter(swell => rivals.any(rival => not rival.chord(swell).is_empty()))
  contested = left[..min(count - favored.size, left.size)]

  var boats = List<Boat>()
  for swell in 1..=last_swell {
    invariant is_timetable(boats) and every boat in boats { boat.swell < swell }

    loudest = rivals.max_by(rival => rival.chord(swell).size) else continue
    if favored.has(swell) and not favorite.chord(swell).is_empty() {
      boats.push(boat_for(favorite, swell, edit rng))
    } else if contested.has(swell) and not loudest.chord(swell).is_empty() {
      boats.push(boat_for(loudest, swell, edit rng))
    }
  }

  boats
}

// Whether the boats of the first four turns listen for all five buoys. Four dice can't ring those.
pub fn asks_too_much(boats: [Boat]) -> Bool {
  claim if result {
    every harbor: Harbor {
      any boat in boats { not is_served(harbor, boat) }
    }
  }

  Buoy.all.all(buoy => boats.any(boat => boat.swell <= swells_per_stay and boat.bells.has(buoy)))
}
