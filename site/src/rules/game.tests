const four_on_whale = Move { face: 4, buoy: :whale }

test "only a die that was rolled can be played" {
  var game = Game(Evening(1), [])
  expect game.roll() == [1, 4, 5]
  expect not game.play(Move { face: 6, buoy: :whale })
  expect game.play(four_on_whale)
  expect game.roll() == [1, 3, 5]
}

test "a boat pays as it passes, and not when it's first marked" {
  game = Game(Evening(1), [four_on_whale])
  expect game.takings_by(4) == Takings { boats: 1, coins: 4 }
  expect game.takings_by(5) == Takings { boats: 2, coins: 8 }
}

test "a list of moves is followed only as far as it's legal" {
  moves = [four_on_whale, Move { face: 3, buoy: :whale }, Move { face: 3, buoy: :gull }]
  expect Game(Evening(1), moves).moves() == [four_on_whale]
}

test "a player who copies the harbormaster serves every boat" (number: evening.Number) {
  dealt = Evening(number)
  game = Game(dealt, dealt.harbormaster.dice.map(die => Move { face: die.face, buoy: die.buoy }))
  expect game.is_over() and game.roll().is_empty()
  expect game.takings_by(36).boats == dealt.boats.size
}
