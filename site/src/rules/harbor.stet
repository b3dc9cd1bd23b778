import ./buoy { Buoy }
import ./die { Die, Face, counts_to, swells_per_stay }
import ./swells { Swell, Turn, first_swell_of, last_turn, swells_per_turn }

// Every die that has been placed this evening, including those that have expired.
pub type Harbor { pub readonly dice: List<Die> }
  // One die is placed in each turn, on its first swell.
  claim @dice.size <= last_turn
  claim every i, die in @dice { die.placed == i * swells_per_turn + 1 }
  // A buoy never holds two dice at once.
  claim every later in 0..@dice.size {
    every earlier in 0..later { are_apart(@dice[earlier], @dice[later]) }
  }

spec fn are_apart(earlier: Die, later: Die) -> Bool {
  earlier.buoy != later.buoy or earlier.placed + swells_per_stay <= later.placed
}

pub fn Harbor.new() -> Harbor { Harbor { dice: [] } }

// The turn that's to be played next, or none once the evening is over.
pub fn Harbor.turn(self) -> Turn? { Turn.of(@dice.size + 1) }

pub fn Harbor.die_on(self, buoy: Buoy, swell: Swell) -> Die? {
  // The die that's shown on a buoy is the one that's there, for its twelve swells and no others.
  claim if result is some(found) { @dice.has(found) }
  claim every die in @dice {
    (result == die) == (die.buoy == buoy and die.placed <= swell < die.placed + 12)
  }

  @dice.first_where(die => die.buoy == buoy and die.is_afloat(swell))
}

pub fn Harbor.rings(self, buoy: Buoy, swell: Swell) -> Bool {
  claim result == any die in @dice { die.buoy == buoy and counts_to(die, swell) }

  @die_on(buoy, swell) is some(die) and die.rings_on(swell)
}

// The buoys that ring together on a swell.
pub fn Harbor.chord(self, swell: Swell) -> List<Buoy> {
  claim every buoy: Buoy { result.has(buoy) == @rings(buoy, swell) }

  Buoy.all.filter(buoy => @rings(buoy, swell))
}

// Whether the buoy can take a die this turn.
pub fn Harbor.is_free(self, buoy: Buoy) -> Bool {
  // A die stays for four turns, so only the last three can be in the way.
  claim result
    == (@dice.size < 12 and not any i, die in @dice { i >= @dice.size - 3 and die.buoy == buoy })

  @turn() is some(turn) and @die_on(buoy, first_swell_of(turn)) is none
}

pub fn Harbor.free_buoys(self) -> List<Buoy> {
  claim every buoy: Buoy { result.has(buoy) == @is_free(buoy) }

  Buoy.all.filter(buoy => @is_free(buoy))
}

// Plays a turn. Returns false if the buoy isn't free.
pub fn Harbor.place(edit self, face: Face, buoy: Buoy) -> Bool {
  claim result == old @is_free(buoy)
  claim if not result { identical(self, old self) }
  claim if result and old @turn() is some(turn) {
    @dice == old @dice + [Die { buoy, face, placed: first_swell_of(turn) }]
  }

  turn = @turn() else return false
  if not @is_free(buoy) { return false }
  @dice.push(Die { buoy, face, placed: first_swell_of(turn) })
  true
}

// The harbor as it was after this many turns.
pub fn Harbor.after(self, turns: Int) -> Harbor {
  require 0 <= turns <= @dice.size
  claim result.dice == @dice[..turns]

  Harbor { dice: @dice[..turns] }
}

// However they've played, nobody is left with a die and nowhere to put it.
pub proof fn a_buoy_is_always_free(harbor: Harbor) {
  claim if harbor.turn() is not none {
    any buoy: Buoy { harbor.is_free(buoy) }
  }
}

// A buoy is free again in just the turn that the player was told.
pub proof fn a_buoy_is_free_once_its_dice_are_gone(harbor: Harbor, buoy: Buoy) {
  claim if harbor.turn() is some(turn) {
    harbor.is_free(buoy) == every die in harbor.dice { die.buoy != buoy or die.gone_by() <= turn }
  }
}
