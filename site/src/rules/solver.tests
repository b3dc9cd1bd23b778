import ./boat { takings }
import ./evening { Evening, Number }
import ./game { Game, Move }

fn most_in(number: Number) -> Int {
  dealt = Evening(number)
  takings(Solver(dealt.rolls, dealt.boats).best_play(Harbor()), dealt.boats).coins
}

test "the most that an evening allows may be more than its target" {
  numbers: List<Number> = [1, 2, 3, 8, 10, 12]
  expect numbers.map(most_in) == [108, 102, 112, 110, 105, 97]
  expect numbers.map(number => Evening(number).target().coins) == [106, 100, 108, 107, 98, 90]
}

// Tries every way to finish the game, under the real rules.
fn most_by_trying_all(game: Game) -> Int {
  var most = game.takings_by(36).coins
  for face in game.roll() {
    for buoy in game.harbor.free_buoys() {
      var next = copy game
      expect next.play(Move { face, buoy })
      most = max(most, most_by_trying_all(next))
    }
  }

  most
}

test "the last three turns are played as well as by trying them all" (number: Number) {
  dealt = Evening(number)
  start = Game(dealt, Game.of_harbormaster(dealt).moves()[..9])
  finish = Solver(dealt.rolls, dealt.boats).best_play(start.harbor)
  expect takings(finish, dealt.boats).coins == most_by_trying_all(start)
}
