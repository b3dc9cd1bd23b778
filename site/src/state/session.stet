// The game that's being played. The address says which evening or regatta it is, and that kind's
// logbook has its moves.
import ../rules/evening { Kind, Number, deal }
import ../rules/game { Game, Move }
import ../rules/logbook { Logbook }
import ../rules/review { Review, review_of }
import ./address
import ./arrival
import ./saves

pub live kind: Kind = if address.number is none { :evening } else { address.kind_asked_for }
pub live number: Number = address.number else arrival.default_evening

live dealt = deal(@kind, @number)

// The latest try, whether or not it's showing.
pub live current = saves.logbooks.of(@kind).latest_try(@dealt)

// The best try, while the player is looking at it.
pub live best_try: Game? = if address.wants_best_try {
  saves.logbooks.of(@kind).best_try(@dealt)
} else {
  none
}

pub live shows_best_try = @best_try is not none

pub fn show_best_try(kind: Kind, number: Number) {
  if (kind, number) == (@kind, @number) {
    address.open_best_try()
  } else {
    address.open_best_try_of(kind, number, address.of(@kind, @number))
  }
}

// An address can't be left waiting for a best try, or the twelfth die would bring one up in place
// of its own ending.
task leave_missing_best_try {
  run while address.wants_best_try and not @shows_best_try

  address.drop_best_try()
}

var wants_target_dice = false

// The dice that take the target are the harbormaster's in an evening, and "Best dice" in a regatta.
// They would spoil the game, so they're shown only once it's over.
pub live shows_target_dice = @wants_target_dice and @current.is_over()

pub fn toggle_target_dice() { @wants_target_dice = not @wants_target_dice }

pub fn hide_target_dice() { @wants_target_dice = false }

// The game that the page draws and sounds.
pub live shown: Game = if @best_try is some(game) {
  game
} else if @shows_target_dice {
  Game.of_harbormaster(@current.evening)
} else {
  @current
}

// Where the coins went in the try that's showing, once it's finished.
pub live review: Review? = if @shows_target_dice { none } else { review_of(@shown) }

// The costs account for every coin that the dice on the screen didn't take.
tested claim if @review is some(found) {
  @shown.takings_by(36).coins + found.costs.sum(cost => cost.coins) == found.most
}

// A best try is known by its moves, since another tab can put a new one in its place.
type WhichTry = latest | best(List<Move>)

// Which of the player's tries a tab is showing.
pub type Showing { kind: Kind, number: Number, which: WhichTry }

pub fn Showing.is_best_try(self) -> Bool { @which is :best(_) }

pub live showing = Showing {
  kind: @kind,
  number: @number,
  which: if @best_try is some(game) { :best(game.moves()) } else { :latest },
}

// Returns false if the move isn't allowed, or isn't saved.
pub fn play(move: Move) -> Bool {
  var next = copy @current
  next.play(move) and await save(@showing, next, @current)
}

// Saves a game as the latest try, in place of `replaced`. Nothing is saved if the tab is no longer
// showing the try that the player acted `from`, or if the logbook refuses. The tab then catches up.
pub fn save(from: Showing, game: Game, replaced: Game, is_agreed: Bool = false) -> Bool {
  hide_target_dice()
  await until arrival.has_recovered
  if @showing != from { return false }

  is_recorded = saves.record(game, replaced.moves(), is_agreed)
  if is_recorded { @known = saves.logbooks }
  is_recorded
}

// How often another tab has changed the game that this one was showing.
pub var outside_changes = 0

// The logbooks as this tab last saved them or heard of them.
var known = saves.logbooks

task notice_outside_changes {
  restart on saves.outside_writes

  if moves_shown(saves.logbooks.of(@kind)) != moves_shown(@known.of(@kind)) {
    @outside_changes += 1
  }

  @known = saves.logbooks
}

fn moves_shown(book: Logbook) -> List<Move> {
  if address.wants_best_try and book.best_try(@dealt) is some(game) { return game.moves() }
  book.moves_in(@number)
}
