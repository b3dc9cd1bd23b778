// The die that the player has picked up, and hasn't yet placed.
import ../rules/buoy { Buoy }
import ../rules/die { Face }
import ../rules/game { Move }
import ./session

pub var held: Face? = none

// The buoy that was last pressed in vain, so that the tray can say why.
pub var refused: Buoy? = none

pub fn pick_up(face: Face) {
  @held = face
  @refused = none
}

pub fn press(buoy: Buoy) {
  if @held is some(face) and session.play(Move { face, buoy }) {
    (@held, @refused) = (none, none)
  } else {
    @refused = buoy
  }
}
