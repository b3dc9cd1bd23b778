// What a move would do, for a player who hasn't made it yet. This is kept apart from a boat's
// outlook, which counts only the dice that have been placed.
import ./boat { Boat }
import ./buoy { Buoy }
import ./game { Game, Move }
import ./harbor { Harbor }
import ./preview { a_lost_boat_stays_lost, a_marked_boat_pays, leads_to, outlook }
import ./swells { Swell }

// A boat is known here by its swell. Those that are helped would hear the new die, and still need
// another.
pub data Trial {
  move: Move,
  fares: Map<Swell, Int> = Map(),
  helped: List<Swell> = [],
  lost: List<Swell> = [],
}

// The harbor once the move has really been made.
spec fn harbor_after(game: Game, move: Move) -> Harbor? {
  var after = copy game
  if after.play(move) { after.harbor } else { none }
}

// What the boat pays, if it's served after a move and wasn't before.
spec fn new_fare(before: Harbor, after: Harbor, boat: Boat) -> Int? {
  if outlook(before, boat) is not :served(_) and outlook(after, boat) is :served(coins) {
    coins
  } else {
    none
  }
}

spec fn is_newly_lost(before: Harbor, after: Harbor, boat: Boat) -> Bool {
  outlook(before, boat) is not :lost and outlook(after, boat) is :lost
}

spec fn is_helped(before: Harbor, after: Harbor, boat: Boat) -> Bool {
  outlook(after, boat) is :waiting and any buoy in boat.bells {
    after.rings(buoy, boat.swell) and not before.rings(buoy, boat.swell)
  }
}

// Whether the trial lists each boat that changes, once, and no others.
spec fn tells_of(trial: Trial, before: Harbor, after: Harbor, boats: [Boat]) -> Bool {
  trial.lost == boats.filter(boat => is_newly_lost(before, after, boat)).map(boat => boat.swell)
    and trial.helped == boats.filter(boat => is_helped(before, after, boat)).map(boat => boat.swell)
    and (every boat in boats { trial.fares.get(boat.swell) == new_fare(before, after, boat) })
    and every swell, _ in trial.fares {
      any boat in boats { boat.swell == swell }
    }
}

// Gives none if the move isn't allowed.
pub fn try_move(game: Game, move: Move) -> Trial? {
  claim (result is none) == (harbor_after(game, move) is none)
  claim if result is some(tried) and harbor_after(game, move) is some(placed) {
    tried.move == move and tells_of(tried, game.harbor, placed, game.evening.boats)
  }

  var after = copy game
  if not after.play(move) { return none }

  var trial = Trial { move }
  for at, boat in game.evening.boats {
    invariant trial.move == move
    invariant tells_of(trial, game.harbor, after.harbor, game.evening.boats[..at])

    proof a_move_changes_only_waiting_boats(game.harbor, after.harbor, move.buoy, boat)
    if outlook(game.harbor, boat) is not :waiting { continue }
    is_heard = boat.bells.has(move.buoy) and after.harbor.rings(move.buoy, boat.swell)
    match outlook(after.harbor, boat) {
      :served(coins) => trial.fares[boat.swell] = coins
      :waiting => if is_heard { trial.helped.push(boat.swell) }
      :lost => trial.lost.push(boat.swell)
    }
  }

  trial
}

proof fn a_move_changes_only_waiting_boats(before: Harbor, after: Harbor, buoy: Buoy, boat: Boat) {
  require leads_to(before, after) and after.dice.size == before.dice.size + 1
  require after.dice[before.dice.size].buoy == buoy
  claim if outlook(before, boat) is not :waiting { outlook(after, boat) == outlook(before, boat) }
  claim if outlook(before, boat) is :waiting and outlook(after, boat) is :waiting {
    is_helped(before, after, boat) == (boat.bells.has(buoy) and after.rings(buoy, boat.swell))
  }

  a_marked_boat_pays(before, after, boat)
  a_lost_boat_stays_lost(before, after, boat)
}
