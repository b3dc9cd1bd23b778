// What a move would do, for a player who hasn't made it yet. This is kept apart from a boat's
// outlook, which counts only the dice that have been placed.
import ./boat { pay }
import ./game { Game, Move }
import ./preview { outlook }
import ./swells { Swell }

// A boat is known here by its swell. Those that are helped would hear the new die, and still need
// another.
pub data Trial {
  move: Move,
  fares: Map<Swell, Int> = Map(),
  helped: List<Swell> = [],
  lost: List<Swell> = [],
}

// Gives none if the move isn't allowed.
pub fn try_move(game: Game, move: Move) -> Trial? {
  var after = copy game
  if not after.play(move) { return none }

  var trial = Trial { move }
  for boat in game.evening.boats {
    if outlook(game.harbor, boat) is not :waiting { continue }
    is_heard = boat.bells.has(move.buoy) and after.harbor.rings(move.buoy, boat.swell)
    match outlook(after.harbor, boat) {
      :served(coins) => trial.fares[boat.swell] = coins
      :waiting => if is_heard { trial.helped.push(boat.swell) }
      :lost => trial.lost.push(boat.swell)
    }
  }

  trial
}
