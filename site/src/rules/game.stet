import ./boat { Takings, is_served, pay, takings }
import ./buoy { Buoy }
import ./die { Face }
import ./evening { Evening, is_played_from }
import ./harbor { Harbor }
import ./preview { leads_to }
import ./swells { Swell, Turn, swells_per_turn, turn_of }

pub data Move { face: Face, buoy: Buoy }

// One try at an evening.
pub type Game { pub readonly evening: Evening, pub readonly harbor: Harbor }
  // Every die in the harbor was rolled in the turn in which it was placed.
  claim is_played_from(@harbor, @evening.rolls)

// The game after these moves, as far as the first one that isn't allowed.
pub fn Game.new(take evening: Evening, moves: [Move]) -> Game {
  claim identical(result.evening, evening)
  claim moves.starts_with(result.moves())
  claim if moves.get(result.harbor.dice.size) is some(refused) {
    not (result.roll().has(refused.face) and result.harbor.is_free(refused.buoy))
  }

  var game = Game { evening, harbor: Harbor() }
  for move in moves {
    if not game.play(move) { break }
  }

  game
}

pub fn Game.of_harbormaster(evening: Evening) -> Game {
  // The target can always be reached: this is a whole game of the same evening, and takes that
  // much.
  claim identical(result.evening, evening) and result.is_over()
  claim result.takings_by(36).coins == evening.target().coins
  claim identical(result.harbor, evening.harbormaster)
  claim if evening.kind is :evening { result.takings_by(36) == evening.target() }

  Game { evening, harbor: evening.harbormaster }
}

// This turn's dice. There are none once the evening is over.
pub fn Game.roll(self) -> List<Face> {
  claim if @is_over() { result.is_empty() } else { result == @evening.rolls[@harbor.dice.size] }

  @evening.rolls.get(@harbor.dice.size) else []
}

// Returns false if the move isn't allowed.
pub fn Game.play(edit self, move: Move) -> Bool {
  claim result == ((old self).roll().has(move.face) and (old @harbor).is_free(move.buoy))
  claim if not result { identical(self, old self) }
  claim if result {
    @harbor.dice.last() is some(die) and die.face == move.face and die.buoy == move.buoy
  }

  claim if result { @harbor.dice.size == old @harbor.dice.size + 1 }

  // A move keeps the earlier dice and the timetable, so the preview's promises hold all game.
  claim leads_to(old @harbor, @harbor) and identical(@evening, old @evening)

  @roll().has(move.face) and @harbor.place(move.face, move.buoy)
}

// The game as it stood when this turn opened.
pub fn Game.back_to(self, turn: Turn) -> Game {
  require turn <= @harbor.dice.size + 1

  // The earlier dice are all kept just as they were, and no others.
  claim identical(result.evening, @evening) and result.harbor.turn() == turn
  claim leads_to(result.harbor, @harbor)

  Game { evening: @evening, harbor: @harbor.after(turn - 1) }
}

pub fn Game.moves(self) -> List<Move> {
  @harbor.dice.map(die => Move { face: die.face, buoy: die.buoy })
}

pub fn Game.is_over(self) -> Bool {
  claim result == (@harbor.dice.size == 12)

  @harbor.turn() is none
}

pub fn Game.is_under_way(self) -> Bool {
  claim result == (1 <= @harbor.dice.size <= 11)

  @swells_played() > 0 and not @is_over()
}

// Whether this try is under way, and has a die that it would lose if `next` took its place.
pub fn Game.loses_dice_to(self, next: Game) -> Bool {
  claim result == (@harbor.dice.size < 12 and not leads_to(@harbor, next.harbor))

  @is_under_way() and not next.harbor.dice.starts_with(@harbor.dice)
}

pub fn Game.swells_played(self) -> Int {
  // The score counts each turn that's been played, and none of the next.
  claim every swell: Swell { (swell <= result) == (turn_of(swell) <= @harbor.dice.size) }

  @harbor.dice.size * swells_per_turn
}

// What the boats have paid by the end of a swell.
pub fn Game.takings_by(self, swell: Int) -> Takings {
  claim result.boats
    == @evening.boats.count(boat => boat.swell <= swell and is_served(@harbor, boat))
  claim result.coins
    == @evening.boats.sum(boat => if boat.swell <= swell { pay(@harbor, boat) } else { 0 })

  takings(@harbor, @evening.boats.filter(boat => boat.swell <= swell))
}

// A save holds only moves, and loses nothing by that.
pub proof fn its_moves_give_the_same_game(game: Game) {
  claim identical(Game(game.evening, game.moves()), game)
}
