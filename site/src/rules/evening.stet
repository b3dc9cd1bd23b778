// An evening is a timetable and twelve rolls, all of which follow from its number. Saved games and
// shared links hold only that number, so a change to the dealing changes what they mean.
import random { Rng }
import ./boat { Boat, Takings, is_served, pay, takings }
import ./die { Face }
import ./harbor { Harbor }
import ./swells { Turn, first_swell_of, last_turn, turn_of }
import ./timetable { boats_in, is_timetable, timetable_for }

const faces: List<Face> = [1, 2, 3, 4, 5, 6]
const dice_per_roll = 3
const drafts = 24
const ideal_boats = 15

pub const last_number = 999_999
pub type Number = Int where 1 <= it <= last_number

pub type Evening {
  pub readonly number: Number,
  pub readonly rolls: List<List<Face>>,
  pub readonly boats: List<Boat>,
  pub readonly harbormaster: Harbor,
}
  claim are_rolls(@rolls)
  claim is_timetable(@boats)
  claim every turn: Turn { 1 <= boats_in(@boats, turn) <= 2 }
  // Every evening can be played perfectly: the harbormaster serves every boat with the same dice.
  claim is_played_from(@harbormaster, @rolls) and @harbormaster.dice.size == last_turn
  claim every boat in @boats { is_served(@harbormaster, boat) }

// There's a roll for each turn, of three different dice.
pub spec fn are_rolls(rolls: [List<Face>]) -> Bool {
  rolls.size == 12 and every roll in rolls { roll.size == 3 and roll[0] < roll[1] < roll[2] }
}

pub spec fn is_played_from(harbor: Harbor, rolls: [List<Face>]) -> Bool {
  every i, die in harbor.dice { i < rolls.size and rolls[i].has(die.face) }
}

pub fn Evening.new(number: Number) -> Evening {
  claim result.number == number

  var rng = random.new(number)
  rolls = roll_every_turn(edit rng)
  var best = draft(number, rolls, edit rng)
  for _ in 1..drafts {
    next = draft(number, rolls, edit rng)
    if next.charm() > best.charm() { best = next }
  }

  best
}

// What the harbormaster takes. Other dice may serve the same boats for more, so it can be beaten.
pub fn Evening.target(self) -> Takings {
  claim result.boats == @boats.size
  claim result.coins == @boats.sum(boat => pay(@harbormaster, boat))

  // A rank is a share of the target, so it means nothing unless there's something to share.
  claim result.coins > 0

  takings(@harbormaster, @boats)
}

fn roll_every_turn(edit rng: Rng) -> List<List<Face>> {
  claim are_rolls(result)

  List.filled_by(last_turn, _ => roll_once(edit rng))
}

fn roll_once(edit rng: Rng) -> List<Face> {
  claim result.size == 3 and result[0] < result[1] < result[2]

  rng.sample(faces, dice_per_roll).sorted()
}

fn draft(number: Number, rolls: List<List<Face>>, edit rng: Rng) -> Evening {
  proved require are_rolls(rolls)

  harbormaster = play_at_random(rolls, edit rng)
  Evening { number, rolls, boats: timetable_for(harbormaster, edit rng), harbormaster }
}

fn play_at_random(rolls: [List<Face>], edit rng: Rng) -> Harbor {
  claim is_played_from(result, rolls) and result.dice.size == rolls.size

  var harbor = Harbor()
  for roll in rolls {
    free = harbor.free_buoys()
    is_placed = harbor.place(roll[rng.below(roll.size)], free[rng.below(free.size)])
    if not is_placed { panic("a free buoy takes any die") }
  }

  harbor
}

// How good a game this timetable would make. Large boats are more exciting than small
// ones, and a boat that passes between two placements can only be served by counting ahead. A 1
// takes no counting at all.
fn Evening.charm(self) -> Int {
  bells = @boats.sum(boat => boat.bells.size)
  off_beats = @boats.count(boat => boat.swell != first_swell_of(turn_of(boat.swell)))
  ones = @harbormaster.dice.count(die => die.face == 1)
  bells + off_beats - 4 * ones - 4 * (@boats.size - ideal_boats).abs()
}
