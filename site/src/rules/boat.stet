import ./buoy { Buoy }
import ./die { counts_to }
import ./harbor { Harbor }
import ./swells { Swell }

// A boat passes on one swell, and listens for some of the bells.
pub data Boat { key swell: Swell, bells: Set<Buoy> }

// The boat's bells, from the highest to the lowest.
pub fn Boat.buoys(self) -> List<Buoy> { Buoy.all.filter(buoy => @bells.has(buoy)) }

pub type Rig = skiff | sloop | trawler | schooner

// The more bells a boat listens for, the grander it is.
pub fn Boat.rig(self) -> Rig {
  match @bells.size {
    0..=1 => :skiff
    2 => :sloop
    3 => :trawler
    else => :schooner
  }
}

// Whether all of the boat's bells ring as it passes. Other bells don't matter to it.
pub fn is_served(harbor: Harbor, boat: Boat) -> Bool {
  claim result == every buoy in boat.bells {
    any die in harbor.dice { die.buoy == buoy and counts_to(die, boat.swell) }
  }

  boat.bells.all(buoy => harbor.rings(buoy, boat.swell))
}

// A boat that's served pays a coin for each pip on the dice that it listens for.
pub fn pay(harbor: Harbor, boat: Boat) -> Int {
  claim if result != 0 { is_served(harbor, boat) }

  if not is_served(harbor, boat) { return 0 }
  Buoy.all.sum(buoy => if boat.bells.has(buoy) { pips_on(harbor, buoy, boat.swell) } else { 0 })
}

fn pips_on(harbor: Harbor, buoy: Buoy, swell: Swell) -> Int {
  harbor.die_on(buoy, swell)?.face else 0
}

pub data Takings { boats: Int, coins: Int }

pub fn takings(harbor: Harbor, boats: [Boat]) -> Takings {
  Takings {
    boats: boats.count(boat => is_served(harbor, boat)),
    coins: boats.sum(boat => pay(harbor, boat)),
  }
}
