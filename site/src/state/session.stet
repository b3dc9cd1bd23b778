// The game that's being played.
import ../rules/evening { Evening }
import ../rules/game { Game, Move }

pub var current = Game(Evening(1), [])

var wants_harbormaster = false

// The harbormaster's dice would spoil the evening, so they're shown only once it's over.
pub live shows_harbormaster = @wants_harbormaster and @current.is_over()

// The game that the page draws and sounds.
pub live shown: Game = if @shows_harbormaster {
  Game.of_harbormaster(@current.evening)
} else {
  @current
}

// Returns false if the move isn't allowed.
pub fn play(move: Move) -> Bool { @current.play(move) }

pub fn toggle_harbormaster() { @wants_harbormaster = not @wants_harbormaster }

pub fn start_again() {
  @wants_harbormaster = false
  @current = Game(@current.evening, [])
}
