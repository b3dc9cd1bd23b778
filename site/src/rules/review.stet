// Where a finished try's coins went.
import ./boat { takings }
import ./game { Game }
import ./harbor { Harbor }
import ./solver { Solver, can_finish_as, coins_of }
import ./swells { Turn, last_turn }

pub data Cost { key turn: Turn, coins: Int }

// The most that the rolls allowed, and the turns that cost some of it.
pub data Review { most: Int, costs: List<Cost> }

// The turn that cost the most. The earliest wins a tie.
pub fn costliest_turn(costs: [Cost]) -> Turn? {
  claim (result is none) == costs.is_empty()
  claim if result is some(turn) {
    any worst in costs {
      worst.turn == turn and every cost in costs {
        cost.coins < worst.coins or (cost.coins == worst.coins and cost.turn >= turn)
      }
    }
  }

  var worst = try costs.first()
  for i, cost in costs {
    invariant costs.has(worst)
    invariant every seen in costs[..i] {
      seen.coins < worst.coins or (seen.coins == worst.coins and seen.turn >= worst.turn)
    }

    if cost.coins > worst.coins or (cost.coins == worst.coins and cost.turn < worst.turn) {
      worst = cost
    }
  }

  worst.turn
}

expect costliest_turn([]) is none
expect costliest_turn([Cost { turn: 2, coins: 4 }, Cost { turn: 9, coins: 5 }]) == 9
expect costliest_turn([Cost { turn: 2, coins: 5 }, Cost { turn: 9, coins: 5 }]) == 2
expect costliest_turn([Cost { turn: 9, coins: 5 }, Cost { turn: 2, coins: 5 }]) == 2

// Whether the game could have ended like this, after its first turns.
spec fn could_end_as(game: Game, turns: Int, end: Harbor) -> Bool {
  can_finish_as(game.harbor.after(turns), end, game.evening.rolls)
}

// Whether the game could then have finished with these coins, and with no more.
spec fn is_most_after(game: Game, turns: Int, coins: Int) -> Bool {
  boats = game.evening.boats
  (any end: Harbor {
    could_end_as(game, turns, end) and coins_of(end, boats) == coins
  })
    and every end: Harbor {
      not could_end_as(game, turns, end) or coins_of(end, boats) <= coins
    }
}

spec fn cost_by(costs: [Cost], turns: Int) -> Int {
  costs.sum(cost => if cost.turn <= turns { cost.coins } else { 0 })
}

pub fn review_of(game: Game) -> Review? {
  // Nothing is given away during a try.
  claim (result is none) == (not game.is_over())

  // The most can be taken, and no play takes more. Each turn's cost is what it took off that.
  claim if result is some(review) {
    is_most_after(game, 0, review.most) and every turn: Turn {
      is_most_after(game, turn, review.most - cost_by(review.costs, turn))
    }
  }

  // Every coin is accounted for, and a turn is blamed at most once, and never for nothing.
  claim if result is some(review) {
    game.takings_by(36).coins + review.costs.sum(cost => cost.coins) == review.most
      and (every cost in review.costs { cost.coins > 0 })
      and every i in 1..review.costs.size { review.costs[i - 1].turn < review.costs[i].turn }
  }

  // Nobody is told that the target was out of reach.
  claim if result is some(review) { review.most >= game.evening.target().coins }

  if not game.is_over() { return none }
  solver = Solver(game.evening.rolls, game.evening.boats)
  most = most_after(solver, game, 0)
  var costs = List<Cost>(), before = most
  for turn in 1..=last_turn {
    invariant is_most_after(game, turn - 1, before)
    invariant before + costs.sum(cost => cost.coins) == most
    invariant every cost in costs { cost.coins > 0 and cost.turn < turn }
    invariant every i in 1..costs.size { costs[i - 1].turn < costs[i].turn }
    invariant every done in 1..turn { is_most_after(game, done, most - cost_by(costs, done)) }

    after = most_after(solver, game, turn)
    if after < before { costs.push(Cost { turn, coins: before - after }) }
    before = after
  }

  Review { most, costs }
}

// The most that the whole game could still have finished with, after its first turns.
fn most_after(solver: Solver, game: Game, turns: Int) -> Int {
  proved require 0 <= turns <= game.harbor.dice.size
  proved require identical(solver.rolls, game.evening.rolls)
  proved require identical(solver.boats, game.evening.boats)
  claim is_most_after(game, turns, result)

  takings(solver.best_play(game.harbor.after(turns)), game.evening.boats).coins
}
