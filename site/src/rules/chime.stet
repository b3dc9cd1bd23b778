import ./boat { is_served }
import ./buoy { Buoy }
import ./die { counts_to }
import ./game { Game }
import ./swells { Swell }

// All that there is to hear on one swell. A boat that's served answers the bells with its horn.
pub data Chime { swell: Swell, bells: List<Buoy>, has_horn: Bool }

pub fn chime_on(game: Game, swell: Swell) -> Chime {
  claim every buoy: Buoy {
    result.bells.has(buoy)
      == any die in game.harbor.dice { die.buoy == buoy and counts_to(die, swell) }
  }

  claim result.has_horn
    == any boat in game.evening.boats { boat.swell == swell and is_served(game.harbor, boat) }

  // No horn answers a bell that the player didn't hear, and no bell is struck twice.
  claim if result.has_horn {
    any boat in game.evening.boats {
      boat.swell == swell and every buoy in boat.bells { result.bells.has(buoy) }
    }
  }

  claim every buoy: Buoy { result.bells.count_of(buoy) <= 1 }
  claim result.swell == swell

  Chime {
    swell,
    bells: game.harbor.chord(swell),
    has_horn: game.evening.boats.any(boat => boat.swell == swell and is_served(game.harbor, boat)),
  }
}
