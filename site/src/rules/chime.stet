import ./boat { is_served }
import ./buoy { Buoy }
import ./die { counts_to }
import ./game { Game }
import ./swells { Swell }

// All that there is to hear on one swell. A boat that's served answers the bells with its horn.
pub data Chime { swell: Swell, bells: List<Buoy>, has_horn: Bool }

pub fn chime_on(game: Game, swell: Swell) -> Chime {
  claim every buoy: Buoy {
    result.bells.has(buoy)
      == any die in game.harbor.dice { die.buoy == buoy and counts_to(die, swell) }
  }

  Chime {
    swell,
    bells: game.harbor.chord(swell),
    has_horn: game.evening.boats.any(boat => boat.swell == swell and is_served(game.harbor, boat)),
  }
}
