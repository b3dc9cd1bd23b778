// Moves as small numbers, by which the solver can look them up.
import ./buoy { Buoy }
import ./die { Die, Face }
import ./evening { are_rolls }
import ./harbor { Harbor }
import ./swells { Turn, first_swell_of }

// Three times the move's buoy, plus its die's place in the roll.
pub type Choice = Int where 0 <= it <= no_die

// What was chosen in the turns before the first.
pub const no_die = 15
pub const choices = 16

pub fn die_for(rolls: [List<Face>], turn: Turn, choice: Choice) -> Die {
  Die {
    buoy: Buoy.all[choice / 3],
    face: rolls[turn - 1][choice % 3],
    placed: first_swell_of(turn),
  }
}

pub fn choice_in(rolls: [List<Face>], harbor: Harbor, turn: Int) -> Choice {
  if turn < 1 { return no_die }
  (die, roll) = (harbor.dice[turn - 1], rolls[turn - 1])
  3 * Int(die.buoy) + (if die.face == roll[0] { 0 } else if die.face == roll[1] { 1 } else { 2 })
}

// The choices whose dice are still afloat as a turn opens.
pub data Afloat { oldest: Choice, middle: Choice, newest: Choice }

pub const afloat_count = choices * choices * choices

pub fn afloat_before(rolls: [List<Face>], harbor: Harbor, turn: Int) -> Afloat {
  Afloat {
    oldest: choice_in(rolls, harbor, turn - 3),
    middle: choice_in(rolls, harbor, turn - 2),
    newest: choice_in(rolls, harbor, turn - 1),
  }
}

pub fn Afloat.index(self) -> Int { (@oldest * choices + @middle) * choices + @newest }

pub fn Afloat.then(self, choice: Choice) -> Afloat {
  Afloat { oldest: @middle, middle: @newest, newest: choice }
}

// Whether the choice's buoy is free.
pub fn Afloat.allows(self, choice: Choice) -> Bool {
  choice / 3 != @oldest / 3 and choice / 3 != @middle / 3 and choice / 3 != @newest / 3
}

// Most of the threes can't happen, and skipping them saves two thirds of the work.
pub fn Afloat.can_open(self, turn: Turn) -> Bool {
  (@oldest == no_die) == (turn <= 3)
    and (@middle == no_die) == (turn <= 2)
    and (@newest == no_die) == (turn <= 1)
    and (@middle == no_die or @middle / 3 != @newest / 3)
    and (@oldest == no_die or (@oldest / 3 != @middle / 3 and @oldest / 3 != @newest / 3))
}

pub proof fn the_dice_can_open(rolls: [List<Face>], harbor: Harbor, turn: Turn) {
  require are_rolls(rolls) and turn <= harbor.dice.size + 1
  claim afloat_before(rolls, harbor, turn).can_open(turn)
  claim if turn <= harbor.dice.size {
    afloat_before(rolls, harbor, turn).allows(choice_in(rolls, harbor, turn))
  }
}
