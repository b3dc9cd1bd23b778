import ./evening { Evening }

test "the logbook keeps the best try, which needn't be the first or the last" {
  var book = Logbook {}, moves = Game.of_harbormaster(Evening(1)).moves()

  // The harbormaster's last die is a 5, which one boat hears.
  for last_face in [1, 3, 1] {
    moves[11].face = last_face
    seen = book.moves_in(1)
    expect book.record(Game(Evening(1), moves), seen)
  }

  expect book.entries.get(1)?.best?.taken == Takings { boats: 16, coins: 104 }
  expect book.moves_in(1) == moves and book.moves_in(2).is_empty()
}

test "a logbook reads back as it was written" (book: Logbook) {
  expect json.decode<Logbook>(json.encode(book)) == book
}

test "reading a logbook an evening at a time keeps them all, in order" (book: Logbook) {
  expect read_logbook(json.encode(book)).map(it => json.encode(it)) == json.encode(book)
}
