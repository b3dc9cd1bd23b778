// The game that's being played.
import ../rules/evening { Evening }
import ../rules/game { Game, Move }

pub var current = Game(Evening(1), [])

// Returns false if the move isn't allowed.
pub fn play(move: Move) -> Bool { @current.play(move) }
