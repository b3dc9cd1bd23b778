// What the browser remembers of each evening. It keeps moves and not dice, so a saved game gets
// into the harbor only by being played again under the rules.
import json { Json }
import ./boat { Takings }
import ./evening { Evening, Number }
import ./game { Game, Move, its_moves_give_the_same_game }
import ./preview { leads_to }
import ./swells { last_swell }

pub data Outcome { taken: Takings, target: Takings }

// The moves are those of the latest try, and the outcome is that of the best finished one. An
// earlier version's entry has no best_moves.
pub data Entry { moves: List<Move> = [], best: Outcome? = none, best_moves: List<Move> = [] }
Entry is Json

pub data Logbook { entries: Map<Number, Entry> = Map() }
pub Logbook is Json

// A saved logbook, with each evening's number and entry still to be read.
data Pages is Json { entries: List<json.RawJson> = [] }

// Evenings are read one at a time, so that a damaged one doesn't cost the others.
pub fn read_logbook(text: Str) -> Logbook? {
  pages = try json.try_decode<Pages>(text)
  readable = pages.entries.filter_map(page => json.try_decode<(Number, Entry)>(page.text()))
  Logbook { entries: Map.of(readable, pair => pair) }
}

pub fn Logbook.moves_in(self, number: Number) -> List<Move> { @entries.get(number)?.moves else [] }

// The game that an evening opens with.
pub fn Logbook.latest_try(self, evening: Evening) -> Game {
  Game(evening, @moves_in(evening.number))
}

// The game that took an evening's best score, if its dice are known.
pub fn Logbook.best_try(self, evening: Evening) -> Game? {
  // Whatever was saved, nobody is played dice that don't take what the logbook shows.
  spec shown = @entries.get(evening.number)?.best?.taken
  claim if result is some(game) {
    identical(game.evening, evening) and game.is_over() and game.takings_by(36) == shown
  }

  // An old save's moves are its best try's dice, if they finish with just that score.
  spec latest = Game(evening, @moves_in(evening.number))
  claim if @entries.get(evening.number) is some(saved) and saved.best_moves.is_empty() {
    is_best = latest.is_over() and latest.takings_by(36) == shown
    identical(result, if is_best { some(latest) } else { none })
  }

  entry = try @entries.get(evening.number)
  best = try entry.best
  if finished_with(best.taken, evening, entry.best_moves) is some(game) { return game }
  finished_with(best.taken, evening, entry.moves)
}

fn finished_with(taken: Takings, evening: Evening, moves: [Move]) -> Game? {
  game = Game(evening, moves)
  if game.is_over() and game.takings_by(last_swell) == taken { game } else { none }
}

// Records a game in place of the one that the player was looking at, whose moves were `seen`.
// Returns false if the logbook has moved on from that, as it may have in another tab, or if that
// try would lose dice and the player hasn't agreed.
pub fn Logbook.record(edit self, game: Game, seen: [Move], is_agreed: Bool = false) -> Bool {
  // A try that's under way keeps every die, unless the player has agreed to give up just that try.
  spec had = (old self).latest_try(game.evening)
  claim if had.is_under_way() and not (is_agreed and had.moves() == seen) {
    leads_to(had.harbor, @latest_try(game.evening).harbor)
  }

  // A game is refused only if it would replace moves that the player hasn't seen, or take dice that
  // they haven't agreed to lose.
  claim result == (had.moves() == seen and (is_agreed or not had.loses_dice_to(game)))
  claim if not result { identical(self, old self) }

  // Trying an evening again can't cost anyone a best score, on that evening or any other.
  claim every number, before in old @entries {
    if before.best is some(was) {
      @entries.get(number) is some(now)
        and now.best is some(best)
        and best.taken.coins >= was.taken.coins
    }
  }

  // What's read back is the game that was recorded, and the other evenings are left alone.
  claim if result {
    identical(Game(game.evening, @moves_in(game.evening.number)), game)
  }

  claim every number: Number {
    number == game.evening.number or identical(@entries.get(number), (old @entries).get(number))
  }

  // A try becomes the best if it's finished, and no earlier one took more.
  spec earlier = (old @entries).get(game.evening.number)?.best
  spec outcome = Outcome { taken: game.takings_by(36), target: game.evening.target() }
  spec is_beaten = earlier is some(was) and was.taken.coins > outcome.taken.coins
  spec is_best = result and game.is_over() and not is_beaten
  claim @entries.get(game.evening.number)?.best == if is_best { some(outcome) } else { earlier }

  // The best try's dice are never lost, except to the try that takes its place.
  claim identical(
    @best_try(game.evening),
    if is_best { some(game) } else { (old self).best_try(game.evening) },
  )

  latest = @latest_try(game.evening)
  if latest.moves() != seen or (latest.loses_dice_to(game) and not is_agreed) { return false }

  proof its_moves_give_the_same_game(game)
  taken = game.takings_by(last_swell)
  best_so_far = @best_try(game.evening)
  edit entry = @entries.get_or_insert(game.evening.number, Entry {})

  // In an old save, the moves that are about to go may be the only record of the best try.
  if best_so_far is some(kept) {
    proof its_moves_give_the_same_game(kept)
    entry.best_moves = kept.moves()
  }

  entry.moves = game.moves()
  if not game.is_over() { return true }
  if entry.best is some(best) and best.taken.coins > taken.coins { return true }
  entry.best = Outcome { taken, target: game.evening.target() }
  entry.best_moves = game.moves()
  true
}
