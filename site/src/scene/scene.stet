// The picture of the harbor. It's wider than any window, which shows as much of its middle as fits.
import ../rules/buoy { Buoy }
import ../rules/game { Game }
import ../rules/swells { last_swell }
import ../state/tide
import ./boats { Vessel }
import ./buoys { BellBuoy }
import ./shore { Lighthouse, Town }
import ./sky { Sea, Sky }

pub view Scene(game: Game) {
  <svg
    viewBox="-1400 0 2800 340"
    preserveAspectRatio="xMidYMax slice"
    role="img"
    aria-label="The harbor, with five bell buoys and the boats that pass them"
    style.--dusk={F64(tide.heard) / F64(last_swell)}
  >
    <Sky/>
    <Sea/>
    <Town game={game} heard={tide.heard}/>
    <Lighthouse/>
    for boat in game.evening.boats { <Vessel boat={boat} harbor={game.harbor}/> }
    for buoy in Buoy.all { <BellBuoy buoy={buoy} harbor={game.harbor}/> }
  </svg>
}
