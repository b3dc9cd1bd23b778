import ./buoy { Buoy }
import ./die { Die, counts_to }
import ./harbor { Harbor }
import ./swells { Swell }

// A boat passes on one swell, and listens for some of the bells.
pub data Boat { key swell: Swell, bells: Set<Buoy> }

// The boat's bells, from the highest to the lowest.
pub fn Boat.buoys(self) -> List<Buoy> {
  claim every buoy: Buoy { result.has(buoy) == @bells.has(buoy) }

  Buoy.all.filter(buoy => @bells.has(buoy))
}

pub type Rig = skiff | sloop | trawler | schooner

// The more bells a boat listens for, the grander it is.
pub fn Boat.rig(self) -> Rig {
  match @bells.size {
    0..=1 => :skiff
    2 => :sloop
    3 => :trawler
    else => :schooner
  }
}

// Whether all of the boat's bells ring as it passes. Other bells don't matter to it.
pub fn is_served(harbor: Harbor, boat: Boat) -> Bool {
  claim result == every buoy in boat.bells {
    any die in harbor.dice { die.buoy == buoy and counts_to(die, boat.swell) }
  }

  boat.bells.all(buoy => harbor.rings(buoy, boat.swell))
}

// The pips on every placed die that rings one of the boat's bells as it passes.
pub spec fn pips_heard(dice: [Die], boat: Boat) -> Int {
  dice.sum(die => if boat.bells.has(die.buoy) and counts_to(die, boat.swell) {
    die.face
  } else {
    0
  })
}

// A boat that's served pays a coin for each pip on the dice that it listens for.
pub fn pay(harbor: Harbor, boat: Boat) -> Int {
  claim if result != 0 { is_served(harbor, boat) }
  claim if is_served(harbor, boat) { result == pips_heard(harbor.dice, boat) }

  // No boat takes coins away or pays more than five sixes, and none hears its bells for nothing.
  claim 0 <= result <= 30
  claim if is_served(harbor, boat) and not boat.bells.is_empty() { result > 0 }

  if not is_served(harbor, boat) { return 0 }
  proof pips_add_up_by_buoy(harbor, boat, harbor.dice.size)
  Buoy.all.sum(buoy => if boat.bells.has(buoy) { pips_on(harbor, buoy, boat.swell) } else { 0 })
}

fn pips_on(harbor: Harbor, buoy: Buoy, swell: Swell) -> Int {
  harbor.die_on(buoy, swell)?.face else 0
}

// `pay` adds up the buoys, and its claim adds up the dice. They agree on the first `count` dice,
// since no buoy holds two at once.
proof fn pips_add_up_by_buoy(harbor: Harbor, boat: Boat, count: Int) {
  require 0 <= count <= harbor.dice.size
  claim pips_heard(harbor.dice[..count], boat) == Buoy.all.sum(buoy => {
    is_rung = any i, die in harbor.dice {
      i < count and die.buoy == buoy and counts_to(die, boat.swell)
    }

    if boat.bells.has(buoy) and is_rung { pips_on(harbor, buoy, boat.swell) } else { 0 }
  })

  if count > 0 {
    pips_add_up_by_buoy(harbor, boat, count - 1)
    die = harbor.dice[count - 1]
    prove if counts_to(die, boat.swell) { pips_on(harbor, die.buoy, boat.swell) == die.face }
  }
}

pub data Takings { boats: Int, coins: Int }

pub fn takings(harbor: Harbor, boats: [Boat]) -> Takings {
  claim result.boats == boats.count(boat => is_served(harbor, boat))
  claim result.coins == boats.sum(boat => pay(harbor, boat))

  Takings {
    boats: boats.count(boat => is_served(harbor, boat)),
    coins: boats.sum(boat => pay(harbor, boat)),
  }
}
