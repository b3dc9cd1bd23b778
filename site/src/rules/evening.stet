// An evening is a timetable and twelve rolls, all of which follow from its number. Saved games and
// shared links hold only that number, so a change to the dealing changes what they mean.
import random { Rng }
import ./boat { Boat, Takings, is_served, pay, takings }
import ./die { Face }
import ./harbor { Harbor }
import ./regatta { asks_too_much, fewest_boats, most_boats, regatta_for }
import ./solver { Solver, coins_of }
import ./swells { Turn, first_swell_of, last_turn, turn_of }
import ./timetable { boats_in, is_timetable, timetable_for }

const faces: List<Face> = [1, 2, 3, 4, 5, 6]
const dice_per_roll = 3
const drafts = 24
const ideal_boats = 15
const rival_count = 3

pub const last_number = 999_999
pub type Number = Int where 1 <= it <= last_number

// Each number has an ordinary evening, and a regatta, which has more boats than anyone can serve.
pub table Kind | title: Str {
  evening      | "Evening"
  regatta      | "Regatta"
}

pub fn Kind.other(self) -> Kind {
  if self is :evening { :regatta } else { :evening }
}

pub type Evening {
  pub readonly kind: Kind,
  pub readonly number: Number,
  pub readonly rolls: List<List<Face>>,
  pub readonly boats: List<Boat>,
  pub readonly harbormaster: Harbor,
}
  claim are_rolls(@rolls)
  claim is_timetable(@boats)
  claim is_whole_play(@harbormaster, @rolls)
  // In an ordinary evening, the harbormaster serves every boat with the same dice.
  claim if @kind is :evening {
    every turn: Turn { 1 <= boats_in(@boats, turn) <= 2 }
  }
  claim if @kind is :evening {
    every boat in @boats { is_served(@harbormaster, boat) }
  }
  // In a regatta hers is the best play, and it serves half to three quarters of them.
  claim if @kind is :regatta {
    22 <= @boats.size <= 28 and is_best_play(@harbormaster, @rolls, @boats)
  }
  claim if @kind is :regatta {
    2 * @boats.size <= 4 * @boats.count(boat => is_served(@harbormaster, boat)) <= 3 * @boats.size
  }

// There's a roll for each turn, of three different dice.
pub spec fn are_rolls(rolls: [List<Face>]) -> Bool {
  rolls.size == 12 and every roll in rolls { roll.size == 3 and roll[0] < roll[1] < roll[2] }
}

pub spec fn is_played_from(harbor: Harbor, rolls: [List<Face>]) -> Bool {
  every i, die in harbor.dice { i < rolls.size and rolls[i].has(die.face) }
}

pub spec fn is_whole_play(harbor: Harbor, rolls: [List<Face>]) -> Bool {
  is_played_from(harbor, rolls) and harbor.dice.size == 12
}

spec fn is_best_play(best: Harbor, rolls: [List<Face>], boats: [Boat]) -> Bool {
  opaque
  every other: Harbor {
    if is_whole_play(other, rolls) { coins_of(other, boats) <= coins_of(best, boats) }
  }
}

pub fn deal(kind: Kind, number: Number) -> Evening {
  claim result.kind == kind and result.number == number

  match kind {
    :evening => Evening(number)
    :regatta => Evening.regatta(number)
  }
}

pub fn Evening.new(number: Number) -> Evening {
  claim result.kind == :evening and result.number == number

  var rng = random.new(number)
  rolls = roll_every_turn(edit rng)
  var best = draft(number, rolls, edit rng)
  for _ in 1..drafts {
    next = draft(number, rolls, edit rng)
    if next.charm() > best.charm() { best = next }
  }

  best
}

// Drafts are dealt until one will do. Which one that is depends on how the solver breaks ties.
pub fn Evening.regatta(number: Number) -> Evening {
  claim result.kind == :regatta and result.number == number

  // No boat is a hopeless decoy, and yet every play misses some.
  claim every boat in result.boats {
    any play: Harbor { is_whole_play(play, result.rolls) and is_served(play, boat) }
  }

  claim every play: Harbor {
    any boat in result.boats { not is_served(play, boat) }
  }

  // No evening has this seed, so a regatta's rolls give away none of an evening's.
  var rng = random.new(last_number + number)
  loop {
    rolls = roll_every_turn(edit rng)
    favorite = play_at_random(rolls, edit rng)
    rivals = List.filled_by(rival_count, _ => play_at_random(rolls, edit rng))
    boats = regatta_for(favorite, rivals, edit rng)
    if not (fewest_boats <= boats.size <= most_boats and asks_too_much(boats)) { continue }

    harbormaster = Solver(rolls, boats).best_play(Harbor())
    if 2 * boats.size <= 4 * takings(harbormaster, boats).boats <= 3 * boats.size {
      return Evening { kind: :regatta, number, rolls, boats, harbormaster }
    }
  }
}

// The coins that the harbormaster takes, and all the boats that there are. In an ordinary evening,
// other dice may take more.
pub fn Evening.target(self) -> Takings {
  claim result.boats == @boats.size
  claim result.coins == @boats.sum(boat => pay(@harbormaster, boat))

  // A rank is a share of the target, so it means nothing unless there's something to share.
  claim result.coins > 0

  // Nobody can beat a regatta's.
  claim if @kind is :regatta {
    every play: Harbor {
      if is_whole_play(play, @rolls) { coins_of(play, @boats) <= result.coins }
    }
  }

  Takings { boats: @boats.size, coins: takings(@harbormaster, @boats).coins }
}

fn roll_every_turn(edit rng: Rng) -> List<List<Face>> {
  claim are_rolls(result)

  List.filled_by(last_turn, _ => roll_once(edit rng))
}

fn roll_once(edit rng: Rng) -> List<Face> {
  claim result.size == 3 and result[0] < result[1] < result[2]

  rng.sample(faces, dice_per_roll).sorted()
}

fn draft(number: Number, rolls: List<List<Face>>, edit rng: Rng) -> Evening {
  proved require are_rolls(rolls)

  harbormaster = play_at_random(rolls, edit rng)
  boats = timetable_for(harbormaster, edit rng)
  Evening { kind: :evening, number, rolls, boats, harbormaster }
}

fn play_at_random(rolls: [List<Face>], edit rng: Rng) -> Harbor {
  claim is_played_from(result, rolls) and result.dice.size == rolls.size

  var harbor = Harbor()
  for roll in rolls {
    free = harbor.free_buoys()
    is_placed = harbor.place(roll[rng.below(roll.size)], free[rng.below(free.size)])
    if not is_placed { panic("a free buoy takes any die") }
  }

  harbor
}

// How good a game this timetable would make. Large boats are more exciting than small
// ones, and a boat that passes between two placements can only be served by counting ahead. A 1
// takes no counting at all.
fn Evening.charm(self) -> Int {
  bells = @boats.sum(boat => boat.bells.size)
  off_beats = @boats.count(boat => boat.swell != first_swell_of(turn_of(boat.swell)))
  ones = @harbormaster.dice.count(die => die.face == 1)
  bells + off_beats - 4 * ones - 4 * (@boats.size - ideal_boats).abs()
}
