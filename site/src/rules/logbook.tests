import ./die { Face }
import ./evening { Evening }

test "the logbook keeps the best try, which needn't be the first or the last" {
  var book = Logbook {}, moves = Game.of_harbormaster(Evening(1)).moves()

  // The harbormaster's last die is a 5, which one boat hears.
  for last_face in [1, 3, 1] {
    moves[11].face = last_face
    seen = book.moves_in(1)
    expect book.record(Game(Evening(1), moves), seen)
  }

  expect book.entries.get(1)?.best?.taken == Takings { boats: 16, coins: 104 }
  expect book.moves_in(1) == moves and book.moves_in(2).is_empty()
}

// The harbormaster's evening 1, with other faces on her last two dice. Only the last changes the
// score, which is 101 more than it.
fn ending_with(eleventh: Face, last: Face) -> Game {
  var moves = Game.of_harbormaster(Evening(1)).moves()
  moves[10].face = eleventh
  moves[11].face = last
  Game(Evening(1), moves)
}

fn best_moves_after(edit book: Logbook, game: Game) -> List<Move>? {
  seen = book.moves_in(1)
  expect book.record(game, seen, is_agreed: true)
  book.best_try(Evening(1))?.moves()
}

test "the best try's dice outlast a new start and a worse try, and give way to a tie" {
  var book = Logbook {}
  (first, tied) = (ending_with(6, 5), ending_with(4, 5))
  expect best_moves_after(edit book, Game(Evening(1), first.moves()[..11])) is none
  expect best_moves_after(edit book, first) == first.moves()
  expect best_moves_after(edit book, Game(Evening(1), [])) == first.moves()
  expect best_moves_after(edit book, ending_with(6, 3)) == first.moves()
  expect best_moves_after(edit book, tied) == tied.moves()
}

test "saved moves are the best try only if they finish with just its coins and boats" {
  (turns, coins, boats) = each((12, 106, 16), (12, 106, 15), (12, 104, 16), (11, 95, 15))
  moves = ending_with(6, 5).moves()
  best = Outcome { taken: Takings { coins, boats }, target: Evening(1).target() }
  var book = Logbook {}
  book.entries[1] =
    each(Entry { moves: moves[..turns], best }, Entry { best, best_moves: moves[..turns] })
  expect best_moves_after(edit book, Game(Evening(1), []))
    == if (coins, boats) == (106, 16) { some(moves) } else { none }
  expect book.entries.get(1)?.best == best
}

test "a try that's under way gives way to its own next moves, and to others only by agreement" {
  (hers, is_agreed) = (ending_with(6, 5), each(false, true))
  (next, is_hers) = each(
    (hers, true),
    (hers.back_to(12), true),
    (hers.back_to(11), false),
    (ending_with(4, 5), false),
  )
  var book = Logbook {}
  expect book.record(hers.back_to(12), [])
  expect book.record(next, hers.moves()[..11], is_agreed: is_agreed) == (is_hers or is_agreed)
}

test "a logbook reads back as it was written" (book: Logbook) {
  expect json.decode<Logbook>(json.encode(book)) == book
}

test "reading a logbook an evening at a time keeps them all, in order" (book: Logbook) {
  expect read_logbook(json.encode(book)).map(it => json.encode(it)) == json.encode(book)
}
