// Finds the play that takes the most coins.
//
// A die stays for four turns, so all that's still to be won depends on the last three dice alone.
// The solver goes backward from the last turn, and notes the most that can follow each three.
import ./boat { Boat, pay }
import ./choice {
  Afloat, Choice, afloat_before, afloat_count, choice_in, choices, die_for, no_die,
  the_dice_can_open,
}
import ./die { Face }
import ./ear {
  Ear, a_turn_pays_its_fares, are_ears_of, ears_in, fares, fares_in, fares_on, paid_by,
}
import ./evening { are_rolls, is_played_from }
import ./harbor { Harbor }
import ./preview { a_marked_boat_pays, leads_to }
import ./swells { Turn, last_turn, turn_of }

// Whether playing on from `start` with these rolls can end in `end`.
pub spec fn can_finish_as(start: Harbor, end: Harbor, rolls: [List<Face>]) -> Bool {
  leads_to(start, end) and is_played_from(end, rolls) and end.dice.size == 12
}

pub spec fn coins_of(harbor: Harbor, boats: [Boat]) -> Int { boats.sum(boat => pay(harbor, boat)) }

pub type Solver {
  pub readonly rolls: List<List<Face>>,
  pub readonly boats: List<Boat>,
  // The boats of each turn.
  ears: List<List<Ear>>,
  // After each number of turns, the most that the later boats can pay, by the dice that are afloat.
  ahead: List<List<i32>>,
}
  claim are_rolls(@rolls) and @ears.size == 12 and @ahead.size == 13
  claim every turn: Turn { are_ears_of(@ears[turn - 1], @rolls, @boats, turn) }
  claim is_stage(@ahead[12]) and every coins in @ahead[12] { coins == 0 }
  claim every turn: Turn {
    leads_best_to(@ahead[turn - 1], turn, @ears[turn - 1], @ahead[turn])
  }

pub fn Solver.new(rolls: [List<Face>], boats: [Boat]) -> Solver {
  proved require are_rolls(rolls)
  claim identical(result.rolls[..], rolls) and identical(result.boats[..], boats)

  ears = List.filled_by(last_turn, i => ears_in(rolls, boats, i + 1))
  var ahead = List.filled(last_turn + 1, List<i32>())
  ahead[last_turn] = List.filled(afloat_count, i32(0))
  for turn in reverse 1..=last_turn {
    invariant every done: Turn {
      done <= turn or leads_best_to(ahead[done - 1], done, ears[done - 1], ahead[done])
    }

    ahead[turn - 1] = stage_before(turn, ears[turn - 1], ahead[turn])
  }

  Solver { rolls, boats, ears, ahead }
}

// The way of finishing a game that takes the most. Regattas are dealt by it, so it mustn't change
// its choice among those that tie.
pub fn Solver.best_play(self, start: Harbor) -> Harbor {
  proved require is_played_from(start, @rolls)
  claim can_finish_as(start, result, @rolls)
  claim every other: Harbor {
    if can_finish_as(start, other, @rolls) { coins_of(other, @boats) <= coins_of(result, @boats) }
  }

  var harbor = copy start
  for turn in start.dice.size + 1..=last_turn {
    invariant harbor.dice.size == turn - 1
    invariant leads_to(start, harbor) and is_played_from(harbor, @rolls)
    invariant promise(self, harbor, turn - 1) == promise(self, start, start.dice.size)

    spec before = harbor
    proof the_dice_can_open(@rolls, harbor, turn)
    afloat = afloat_before(@rolls, harbor, turn)
    choice = choice_worth(@ahead[turn - 1][afloat.index()], afloat, @ears[turn - 1], @ahead[turn])
    die = die_for(@rolls, turn, choice)
    if not harbor.place(die.face, die.buoy) { panic("the best move is on a free buoy") }
    prove choice_in(@rolls, harbor, turn) == choice
    proof later_dice_change_no_promise(self, before, harbor)
    prove afloat_before(@rolls, harbor, turn) == afloat_before(@rolls, before, turn)
    proof a_move_keeps_at_most_the_promise(self, harbor, turn)
  }

  proof no_play_beats_its_promise(self, harbor, 12)

  prove every other: Harbor {
    if can_finish_as(start, other, @rolls) {
      coins_of(other, @boats) <= promise(self, start, start.dice.size)
    }
  } by {
    if can_finish_as(start, other, @rolls) {
      no_play_beats_its_promise(self, other, start.dice.size)
    }
  }

  harbor
}

// What a move takes in its own turn, and the most that can follow it.
spec fn worth(afloat: Afloat, choice: Choice, ears: [Ear], later: [i32]) -> Int {
  fares(ears, afloat, choice) + later[afloat.then(choice).index()]
}

// The most that this turn and the later ones can take, with these dice afloat.
fn most_ahead(afloat: Afloat, ears: [Ear], later: [i32]) -> i32 {
  proved require is_stage(later)
  claim result >= 0 and is_most(result, afloat, ears, later)

  var most = i32(-1)
  for buoy in 0..5 {
    invariant most == -1 or is_worth(most, afloat, ears, later)
    invariant every tried in 0..3 * buoy {
      if afloat.allows(tried) { worth(afloat, tried, ears, later) <= most }
    }

    if not afloat.allows(3 * buoy) { continue }
    (low, middle, high) = fares_on(buoy, ears, afloat)
    next = afloat.then(3 * buoy).index()
    most = max(max(most, low + later[next]), max(middle + later[next + 1], high + later[next + 2]))
  }

  most
}

// The first move that's worth this much.
fn choice_worth(coins: i32, afloat: Afloat, ears: [Ear], later: [i32]) -> Choice {
  proved require is_stage(later) and is_worth(coins, afloat, ears, later)
  claim result != no_die and worth(afloat, result, ears, later) == coins

  for choice in 0..no_die {
    now = ears.sum(ear => Int(ear.fare(afloat, choice)))
    if afloat.allows(choice) and now + later[afloat.then(choice).index()] == coins { return choice }
  }

  panic("some move is worth that")
}

// A stage has, for each three dice, the most that can be taken from some turn on.
spec fn is_stage(stage: [i32]) -> Bool {
  stage.size == afloat_count and every coins in stage { coins >= 0 }
}

spec fn is_worth(coins: Int, afloat: Afloat, ears: [Ear], later: [i32]) -> Bool {
  any choice in 0..no_die {
    afloat.allows(choice) and worth(afloat, choice, ears, later) == coins
  }
}

spec fn is_most(coins: Int, afloat: Afloat, ears: [Ear], later: [i32]) -> Bool {
  is_worth(coins, afloat, ears, later) and every choice in 0..no_die {
    if afloat.allows(choice) { worth(afloat, choice, ears, later) <= coins }
  }
}

spec fn is_noted_up_to(end: Int, stage: [i32], turn: Turn, ears: [Ear], later: [i32]) -> Bool {
  is_stage(stage) and every afloat: Afloat {
    if afloat.index() < end and afloat.can_open(turn) {
      is_most(stage[afloat.index()], afloat, ears, later)
    }
  }
}

spec fn leads_best_to(stage: [i32], turn: Turn, ears: [Ear], later: [i32]) -> Bool {
  is_stage(later) and is_noted_up_to(afloat_count, stage, turn, ears, later)
}

fn stage_before(turn: Turn, ears: [Ear], later: [i32]) -> List<i32> {
  proved require is_stage(later)
  claim leads_best_to(result, turn, ears, later)

  // One loop over the indexes would be shorter, but takes a browser half as long again.
  var stage = List.filled(afloat_count, i32(0))
  for oldest in 0..choices {
    for middle in 0..choices {
      for newest in 0..choices {
        invariant is_noted_up_to(
          (oldest * choices + middle) * choices + newest,
          stage,
          turn,
          ears,
          later,
        )

        afloat = Afloat { oldest, middle, newest }
        if afloat.can_open(turn) { stage[afloat.index()] = most_ahead(afloat, ears, later) }
      }
    }
  }

  stage
}

// What the harbor's first turns took, and the most that the solver has noted for the rest.
spec fn promise(solver: Solver, harbor: Harbor, turns: Int) -> Int {
  paid_by(harbor, solver.boats, turns)
    + solver.ahead[turns][afloat_before(solver.rolls, harbor, turns + 1).index()]
}

proof fn later_dice_change_no_promise(solver: Solver, now: Harbor, later: Harbor) {
  require leads_to(now, later)
  claim promise(solver, later, now.dice.size) == promise(solver, now, now.dice.size)

  prove every boat in solver.boats {
    if turn_of(boat.swell) <= now.dice.size { pay(later, boat) == pay(now, boat) }
  } by {
    a_marked_boat_pays(now, later, boat)
  }
}

// A move lowers the promise by as much as it's worth less than the best one.
proof fn a_move_keeps_at_most_the_promise(solver: Solver, harbor: Harbor, turn: Turn) {
  require is_played_from(harbor, solver.rolls) and turn <= harbor.dice.size

  spec afloat = afloat_before(solver.rolls, harbor, turn)
  spec choice = choice_in(solver.rolls, harbor, turn)
  spec (ears, later) = (solver.ears[turn - 1], solver.ahead[turn])
  claim promise(solver, harbor, turn) <= promise(solver, harbor, turn - 1)
  claim if is_most(worth(afloat, choice, ears, later), afloat, ears, later) {
    promise(solver, harbor, turn) == promise(solver, harbor, turn - 1)
  }

  the_dice_can_open(solver.rolls, harbor, turn)
  a_turn_pays_its_fares(solver.rolls, solver.boats, harbor, turn)
  prove promise(solver, harbor, turn)
    == paid_by(harbor, solver.boats, turn - 1) + worth(afloat, choice, ears, later)
}

proof fn no_play_beats_its_promise(solver: Solver, end: Harbor, turns: Int) {
  require is_played_from(end, solver.rolls) and end.dice.size == 12 and 0 <= turns <= 12
  claim coins_of(end, solver.boats) <= promise(solver, end, turns)
  claim coins_of(end, solver.boats) == promise(solver, end, 12)

  if turns < 12 {
    no_play_beats_its_promise(solver, end, turns + 1)
    a_move_keeps_at_most_the_promise(solver, end, turns + 1)
  }
}
