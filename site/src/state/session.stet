// The game that's being played. The address says which evening or regatta it is, and that kind's
// logbook has its moves.
import widgets/dialog
import ../rules/evening { Kind, Number, deal }
import ../rules/game { Game, Move }
import ../rules/logbook { Logbook }
import ../rules/review { Review, review_of }
import ../rules/swells { Turn }
import ./address
import ./arrival
import ./saves

pub live kind: Kind = if address.number is none { :evening } else { address.kind_asked_for }
pub live number: Number = address.number else arrival.default_evening

live dealt = deal(@kind, @number)
pub live current = saves.logbooks.of(@kind).latest_try(@dealt)

// The evening's best try, while the player is looking at it.
pub live best_try: Game? = if address.wants_best_try {
  saves.logbooks.of(@kind).best_try(@dealt)
} else {
  none
}

pub live shows_best_try = @best_try is not none

// An address can't be left waiting for a best try, or the twelfth die would bring one up in place
// of its own ending.
task leave_missing_best_try {
  run while address.wants_best_try and not @shows_best_try

  address.drop_best_try()
}

var wants_target_dice = false

// The dice that take the target are the harbormaster's in an evening, and "Best dice" in a regatta.
// They would spoil the game, so they're shown only once it's over.
pub live shows_target_dice = @wants_target_dice and @current.is_over()

// The game that the page draws and sounds.
pub live shown: Game = if @best_try is some(game) {
  game
} else if @shows_target_dice {
  Game.of_harbormaster(@current.evening)
} else {
  @current
}

// Where the coins went in the try that's showing, once it's finished.
pub live review: Review? = if @shows_target_dice { none } else { review_of(@shown) }

// The costs account for every coin that the dice on the screen didn't take.
tested claim if @review is some(found) {
  @shown.takings_by(36).coins + found.costs.sum(cost => cost.coins) == found.most
}

// A game to save as the latest try, and the tries that the tab knew of when the player chose it.
pub type Change { game: Game, seen: List<Move>, best_seen: List<Move>?, is_agreed: Bool = false }

fn change_to(take game: Game) -> Change {
  Change { game, seen: @current.moves(), best_seen: @best_try?.moves() }
}

// Returns false if the move isn't allowed, or another tab has moved first.
pub fn play(move: Move) -> Bool {
  var next = copy @current
  next.play(move) and await save(change_to(next))
}

// The change that opens a turn of the try that's showing. If a try that's under way would lose dice
// by it, the player is asked, and there's none unless they agree.
pub fn way_back_to(turn: Turn) -> Change? {
  change = change_to((@best_try else @current).back_to(turn))

  // A best try hides the latest, so the question is about what's saved, even if this tab missed it.
  if @shows_best_try { saves.read_again() }
  if @best_try?.moves() != change.best_seen or not @current.loses_dice_to(change.game) {
    return change
  }

  at_stake = @current.moves()
  if not await agrees_to_lose_dice() { return none }
  Change { ..change, seen: at_stake, is_agreed: true }
}

fn agrees_to_lose_dice() -> Bool {
  if @shows_best_try {
    turn = @current.harbor.turn() else panic("the try is under way")
    await dialog.confirm(
      "Give up your latest try?",
      detail: "It's still on turn {turn}. Your best try's earlier dice will take its place.",
      accept: "Go back anyway",
    )
  } else {
    await dialog.confirm(
      "Start this {@kind.name} over?",
      detail: "Your dice come off the buoys. The boats and the rolls will be the same.",
      accept: "Clear the harbor",
    )
  }
}

pub action go_back(change: Change) {
  skip if running

  is_saved = await save(change)

  // A tab that was behind has saved nothing. It shows what it missed, which may be a new best try.
  if change.best_seen is not none and (is_saved or @best_try?.moves() == change.best_seen) {
    address.leave_best_try()
  }
}

// If this tab turns out to be behind the logbook, it saves nothing, and catches up instead.
fn save(change: Change) -> Bool {
  hide_target_dice()
  await until arrival.has_recovered
  Change { game, seen, best_seen, is_agreed } = change
  if (game.evening.kind, game.evening.number) != (@kind, @number) { return false }
  if @best_try?.moves() != best_seen { return false }

  is_recorded = saves.record(game, seen, is_agreed)
  if is_recorded { @known = saves.logbooks }
  is_recorded
}

// How often another tab has changed the game that this one was showing.
pub var outside_changes = 0

// The logbooks as this tab last saved them or heard of them.
var known = saves.logbooks

task notice_outside_changes {
  restart on saves.outside_writes

  if moves_shown(saves.logbooks.of(@kind)) != moves_shown(@known.of(@kind)) {
    @outside_changes += 1
  }

  @known = saves.logbooks
}

fn moves_shown(book: Logbook) -> List<Move> {
  if address.wants_best_try and book.best_try(@dealt) is some(game) { return game.moves() }
  book.moves_in(@number)
}

pub fn show_best_try(kind: Kind, number: Number) {
  if (kind, number) == (@kind, @number) {
    address.open_best_try()
  } else {
    address.open_best_try_of(kind, number, address.of(@kind, @number))
  }
}

pub fn toggle_target_dice() { @wants_target_dice = not @wants_target_dice }

pub fn hide_target_dice() { @wants_target_dice = false }
