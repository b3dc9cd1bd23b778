// The die that the player has picked up, and the buoy that they're trying it on.
import ../rules/buoy { Buoy }
import ../rules/die { Face }
import ../rules/game { Move }
import ../rules/swells { Turn }
import ../rules/trial { Trial, try_move }
import ./session
import ./tide

// The turn that's waiting for the player, if one is.
pub live open_turn: Turn? = if tide.passing is none and not session.shows_best_try {
  session.current.harbor.turn()
} else {
  none
}

pub var held: Face? = none
var aimed: Buoy? = none

// The buoy that was last pressed without taking a die, so that the tray can say why.
pub var pressed: Buoy? = none

// The buoy whose lane has the focus, and so would be pressed by Enter.
pub var focused: Buoy? = none

pub live trying: Trial? = if @held is some(face) and @aimed is some(buoy) {
  try_move(session.current, Move { face, buoy })
} else {
  none
}

pub fn can_place_on(buoy: Buoy) -> Bool {
  @held is not none and session.current.harbor.is_free(buoy)
}

pub fn is_trying(buoy: Buoy) -> Bool { @trying?.move.buoy == buoy }

pub fn pick_up(face: Face) {
  @held = face
  if @trying is none { @pressed = none }
}

pub fn hover(buoy: Buoy?, event: PointerEvent) {
  if event.touch or event.pen { return }
  if @aimed != buoy { (@aimed, @pressed) = (buoy, none) }
}

pub fn note_focus(buoy: Buoy?) { @focused = buoy }

// Moves the aim down or up to the next free buoy, going round at the ends.
pub fn aim_along(step: Int) -> Buoy? {
  free = session.current.harbor.free_buoys()
  next = if @aimed is some(buoy) and free.find(buoy) is some(at) {
    free.get((at + step).floor_mod(free.size))
  } else if step > 0 {
    free.first()
  } else {
    free.last()
  }

  (@aimed, @pressed) = (next, next)
  next
}

// A move can't be taken back, so it's made only once its trial is showing. A mouse has shown that
// by hovering, and a finger or a key presses twice.
pub action press(buoy: Buoy) {
  skip if running

  turn = @open_turn else return
  was_aimed = @aimed == buoy
  (@aimed, @pressed) = (buoy, buoy)
  if was_aimed and @held is some(face) and await session.play(Move { face, buoy }) {
    put_down()
    tide.run_turn(turn)
  }
}

pub fn put_down() { (@held, @aimed, @pressed) = (none, none, none) }
