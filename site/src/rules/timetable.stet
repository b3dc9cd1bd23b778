// A timetable is written backward, from a harbor that's already been played: boats are sent past
// on swells where its bells ring together.
import random { Rng }
import ./boat { Boat, is_served }
import ./harbor { Harbor }
import ./swells { Swell, Turn, first_swell_of, last_swell_of, last_turn, turn_of }

const most_boats_in_a_turn = 2

// Boats pass one at a time, so a swell names a boat. One that listened for nothing would be served
// without a die.
pub spec fn is_timetable(boats: [Boat]) -> Bool {
  every later, boat in boats {
    not boat.bells.is_empty() and every earlier in 0..later { boats[earlier].swell < boat.swell }
  }
}

pub spec fn boats_in(boats: [Boat], turn: Int) -> Int {
  boats.count(boat => turn_of(boat.swell) == turn)
}

spec fn is_rising(swells: [Swell]) -> Bool {
  every later in 0..swells.size {
    every earlier in 0..later { swells[earlier] < swells[later] }
  }
}

pub fn timetable_for(harbor: Harbor, edit rng: Rng) -> List<Boat> {
  proved require harbor.dice.size == last_turn
  claim every boat in result { is_served(harbor, boat) }
  claim is_timetable(result)
  claim every turn: Turn { 1 <= boats_in(result, turn) <= 2 }

  var boats = List<Boat>()
  for turn in 1..=last_turn {
    // The earlier turns have their boats, and the rest have none yet.
    invariant is_timetable(boats) and every boat in boats { turn_of(boat.swell) < turn }
    invariant every other: Turn {
      if other < turn { 1 <= boats_in(boats, other) <= 2 } else { boats_in(boats, other) == 0 }
    }

    spec before = boats
    chosen = choose_swells(harbor, turn, edit rng)
    for at, swell in chosen {
      invariant is_timetable(boats)
      invariant every boat in boats {
        turn_of(boat.swell) <= turn and every next in at..chosen.size { boat.swell < chosen[next] }
      }

      invariant every other: Turn {
        boats_in(boats, other) == if other == turn { at } else { boats_in(before, other) }
      }

      boats.push(boat_for(harbor, swell, edit rng))
    }
  }

  boats
}

fn choose_swells(harbor: Harbor, turn: Turn, edit rng: Rng) -> List<Swell> {
  proved require harbor.dice.size == last_turn
  claim 1 <= result.size <= 2 and is_rising(result)
  claim every swell in result {
    turn_of(swell) == turn and not harbor.chord(swell).is_empty()
  }

  rng.sample(busy_swells(harbor, turn), most_boats_in_a_turn).sorted()
}

// The swells of a turn on which bells coincide. If there are none, it gives the last on which one
// bell rings, so that a boat passes in every turn.
fn busy_swells(harbor: Harbor, turn: Turn) -> List<Swell> {
  proved require harbor.dice.size == last_turn
  claim not result.is_empty() and is_rising(result)
  claim every swell in result {
    turn_of(swell) == turn and not harbor.chord(swell).is_empty()
  }

  // No turn is silent, since its own die rings as it's placed.
  prove harbor.chord(first_swell_of(turn)).has(harbor.dice[turn - 1].buoy)
  var busy = List<Swell>(), last_ring = first_swell_of(turn)
  for swell in first_swell_of(turn)..=last_swell_of(turn) {
    bells = harbor.chord(swell).size
    if bells >= 1 { last_ring = swell }
    if bells >= 2 { busy.push(swell) }
  }

  if busy.is_empty() { [last_ring] } else { busy }
}

// Some boats ignore one of the bells, so that the timetable doesn't give every die away.
pub fn boat_for(harbor: Harbor, swell: Swell, edit rng: Rng) -> Boat {
  claim is_served(harbor, result) and result.swell == swell
  claim result.bells.is_empty() == harbor.chord(swell).is_empty()

  var bells = harbor.chord(swell)
  if bells.size > 2 and rng.below(3) == 0 { _ = bells.remove(rng.below(bells.size)) }
  Boat { swell, bells: Set.of(bells) }
}
