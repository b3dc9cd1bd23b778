// A timetable is written backward, from a harbor that's already been played: boats are sent past
// on swells where its bells ring together.
import random { Rng }
import ./boat { Boat, is_served }
import ./harbor { Harbor }
import ./swells { Swell, Turn, first_swell_of, last_swell_of, last_turn }

const most_boats_in_a_turn = 2

pub fn timetable_for(harbor: Harbor, edit rng: Rng) -> List<Boat> {
  claim every boat in result { is_served(harbor, boat) }

  var boats = List<Boat>()
  for turn in 1..=last_turn {
    for swell in rng.sample(busy_swells(harbor, turn), most_boats_in_a_turn).sorted() {
      boats.push(boat_for(harbor, swell, edit rng))
    }
  }

  boats
}

// The swells of a turn on which bells coincide. If there are none, it gives the last on which one
// bell rings, so that a boat passes in every turn.
fn busy_swells(harbor: Harbor, turn: Turn) -> List<Swell> {
  var busy = List<Swell>(), last_ring = first_swell_of(turn)
  for swell in first_swell_of(turn)..=last_swell_of(turn) {
    bells = harbor.chord(swell).size
    if bells >= 1 { last_ring = swell }
    if bells >= 2 { busy.push(swell) }
  }

  if busy.is_empty() { [last_ring] } else { busy }
}

// Some boats ignore one of the bells, so that the timetable doesn't give every die away.
fn boat_for(harbor: Harbor, swell: Swell, edit rng: Rng) -> Boat {
  claim is_served(harbor, result)

  var bells = harbor.chord(swell)
  if bells.size > 2 and rng.below(3) == 0 { _ = bells.remove(rng.below(bells.size)) }
  Boat { swell, bells: Set.of(bells) }
}
