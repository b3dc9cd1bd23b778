// What boats pay, in a form that's quick to work out for every four dice.
import ./boat { Boat, pay }
import ./buoy { Buoy }
import ./choice { Afloat, Choice, afloat_before, choice_in, choices, die_for, no_die }
import ./die { Face }
import ./evening { are_rolls, is_played_from }
import ./harbor { Harbor }
import ./swells { Turn, turn_of }

// More than any boat pays.
const bell_weight = 32
const heaviest = bell_weight + 6

type Weight = i32 where 0 <= it <= heaviest
type Weights = [Weight; choices]

// What a boat would hear of each choice, in its own turn and the three before. A die that rings one
// of its bells weighs `bell_weight` and its pips. So four dice outweigh `needs` only if they serve
// the boat, and then by just what it pays.
pub type Ear { oldest: Weights, middle: Weights, newest: Weights, chosen: Weights, needs: u8 }

// By how much the dice that are already afloat outweigh what the boat needs.
fn Ear.lead(self, afloat: Afloat) -> i32 {
  @oldest[afloat.oldest] + @middle[afloat.middle] + @newest[afloat.newest] - @needs
}

pub fn Ear.fare(self, afloat: Afloat, choice: Choice) -> i32 {
  max(@lead(afloat) + @chosen[choice], 0)
}

// What the boats pay for each of the three dice on one buoy. The solver spends most of its time
// here.
pub inline fn fares_on(buoy: Int, ears: [Ear], afloat: Afloat) -> (i32, i32, i32) {
  proved require 0 <= buoy < 5
  claim result.0 == fares(ears, afloat, 3 * buoy)
  claim result.1 == fares(ears, afloat, 3 * buoy + 1)
  claim result.2 == fares(ears, afloat, 3 * buoy + 2)
  claim result.0 >= 0

  var low = i32(0), middle = i32(0), high = i32(0)
  for ear in ears {
    lead = ear.lead(afloat)
    if lead + heaviest <= 0 { continue }
    low += max(lead + ear.chosen[3 * buoy], 0)
    middle += max(lead + ear.chosen[3 * buoy + 1], 0)
    high += max(lead + ear.chosen[3 * buoy + 2], 0)
  }

  (low, middle, high)
}

spec fn weight(rolls: [List<Face>], boat: Boat, turn: Int, choice: Choice) -> Int {
  opaque
  if not (are_rolls(rolls) and 1 <= turn <= 12) or choice == no_die { return 0 }
  die = die_for(rolls, turn, choice)
  if boat.bells.has(die.buoy) and die.rings_on(boat.swell) { bell_weight + die.face } else { 0 }
}

spec fn bells_needed(boat: Boat) -> Int { Buoy.all.count(buoy => boat.bells.has(buoy)) }

spec fn fare_by_weight(rolls: [List<Face>], boat: Boat, afloat: Afloat, choice: Choice) -> Int {
  turn = turn_of(boat.swell)
  heard = weight(rolls, boat, turn - 3, afloat.oldest)
    + weight(rolls, boat, turn - 2, afloat.middle)
    + weight(rolls, boat, turn - 1, afloat.newest)
    + weight(rolls, boat, turn, choice)
  max(heard - bell_weight * bells_needed(boat), 0)
}

fn weights_in(rolls: [List<Face>], boat: Boat, turn: Int) -> Weights {
  proved require are_rolls(rolls) and turn <= 12
  claim every choice: Choice { result[choice] == weight(rolls, boat, turn, choice) }

  var weights: Weights = [0; choices]
  if turn < 1 { return weights }
  for choice in 0..no_die {
    die = die_for(rolls, turn, choice)
    if boat.bells.has(die.buoy) and die.rings_on(boat.swell) {
      weights[choice] = i32(bell_weight + die.face)
    }
  }

  weights
}

fn ear_of(rolls: [List<Face>], boat: Boat) -> Ear {
  proved require are_rolls(rolls)
  claim every afloat: Afloat {
    every choice: Choice {
      result.fare(afloat, choice) == fare_by_weight(rolls, boat, afloat, choice)
    }
  }

  turn = turn_of(boat.swell)
  Ear {
    oldest: weights_in(rolls, boat, turn - 3),
    middle: weights_in(rolls, boat, turn - 2),
    newest: weights_in(rolls, boat, turn - 1),
    chosen: weights_in(rolls, boat, turn),
    needs: u8(bell_weight * Buoy.all.count(buoy => boat.bells.has(buoy))),
  }
}

pub spec fn fares_in(
  rolls: [List<Face>],
  boats: [Boat],
  turn: Turn,
  afloat: Afloat,
  choice: Choice,
) -> Int {
  boats.sum(boat => if turn_of(boat.swell) == turn {
    fare_by_weight(rolls, boat, afloat, choice)
  } else {
    0
  })
}

pub spec fn are_ears_of(ears: [Ear], rolls: [List<Face>], boats: [Boat], turn: Turn) -> Bool {
  every afloat: Afloat {
    every choice: Choice {
      fares(ears, afloat, choice) == fares_in(rolls, boats, turn, afloat, choice)
    }
  }
}

pub fn ears_in(rolls: [List<Face>], boats: [Boat], turn: Turn) -> List<Ear> {
  proved require are_rolls(rolls)
  claim are_ears_of(result, rolls, boats, turn)

  var ears = List<Ear>()
  for boat in boats {
    if turn_of(boat.swell) == turn { ears.push(ear_of(rolls, boat)) }
  }

  ears
}

pub spec fn fares(ears: [Ear], afloat: Afloat, choice: Choice) -> Int {
  ears.sum(ear => Int(ear.fare(afloat, choice)))
}

pub spec fn paid_by(harbor: Harbor, boats: [Boat], turns: Int) -> Int {
  boats.sum(boat => if turn_of(boat.swell) <= turns { pay(harbor, boat) } else { 0 })
}

// The fares that the solver adds up are just what the boats pay in a real game.
pub proof fn a_turn_pays_its_fares(rolls: [List<Face>], boats: [Boat], harbor: Harbor, turn: Turn) {
  require are_rolls(rolls) and is_played_from(harbor, rolls) and turn <= harbor.dice.size

  spec afloat = afloat_before(rolls, harbor, turn)
  spec choice = choice_in(rolls, harbor, turn)
  claim paid_by(harbor, boats, turn)
    == paid_by(harbor, boats, turn - 1) + fares_in(rolls, boats, turn, afloat, choice)

  prove every boat in boats {
    if turn_of(boat.swell) == turn {
      fare_by_weight(rolls, boat, afloat, choice) == pay(harbor, boat)
    }
  } by {
    if turn_of(boat.swell) == turn { a_fare_is_the_pay(rolls, harbor, boat, turn) }
  }
}

// What a boat hears of the die that was placed in a turn.
spec fn weight_in(harbor: Harbor, boat: Boat, turn: Int) -> Int {
  opaque
  if turn < 1 { return 0 }
  die = harbor.dice[turn - 1]
  if boat.bells.has(die.buoy) and die.rings_on(boat.swell) { bell_weight + die.face } else { 0 }
}

spec fn weight_on(harbor: Harbor, boat: Boat, buoy: Buoy) -> Int {
  opaque
  die = harbor.die_on(buoy, boat.swell) else return 0
  if boat.bells.has(buoy) and die.rings_on(boat.swell) { bell_weight + die.face } else { 0 }
}

proof fn weights_give_the_pay(harbor: Harbor, boat: Boat) {
  spec needs = bell_weight * bells_needed(boat)
  claim pay(harbor, boat) == max(Buoy.all.sum(buoy => weight_on(harbor, boat, buoy)) - needs, 0)
}

proof fn a_choice_weighs_as_its_die(rolls: [List<Face>], harbor: Harbor, boat: Boat, turn: Int) {
  require are_rolls(rolls) and is_played_from(harbor, rolls) and turn <= harbor.dice.size
  claim weight(rolls, boat, turn, choice_in(rolls, harbor, turn)) == weight_in(harbor, boat, turn)
}

proof fn a_fare_is_the_pay(rolls: [List<Face>], harbor: Harbor, boat: Boat, turn: Turn) {
  require are_rolls(rolls) and is_played_from(harbor, rolls)
  require turn == turn_of(boat.swell) and turn <= harbor.dice.size
  claim fare_by_weight(
    rolls,
    boat,
    afloat_before(rolls, harbor, turn),
    choice_in(rolls, harbor, turn),
  ) == pay(harbor, boat)

  weights_give_the_pay(harbor, boat)
  four_dice_weigh_as_the_buoys(harbor, boat)
  a_choice_weighs_as_its_die(rolls, harbor, boat, turn - 3)
  a_choice_weighs_as_its_die(rolls, harbor, boat, turn - 2)
  a_choice_weighs_as_its_die(rolls, harbor, boat, turn - 1)
  a_choice_weighs_as_its_die(rolls, harbor, boat, turn)
}

proof fn four_dice_weigh_as_the_buoys(harbor: Harbor, boat: Boat) {
  require turn_of(boat.swell) <= harbor.dice.size

  spec turn = turn_of(boat.swell)
  claim Buoy.all.sum(buoy => weight_on(harbor, boat, buoy))
    == [0, 1, 2, 3].sum(age => weight_in(harbor, boat, turn - age))
}
