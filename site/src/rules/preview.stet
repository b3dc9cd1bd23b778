// What the dice that have been placed so far mean for each boat.
import ./boat { Boat, is_served, pay, pips_heard }
import ./buoy { Buoy }
import ./die { counts_to }
import ./harbor { Harbor }
import ./swells { Swell, turn_of }

pub type Outlook = served(coins: Int) | waiting | lost

pub fn outlook(harbor: Harbor, boat: Boat) -> Outlook {
  // This is the brief's rule for the preview, and its converse.
  claim (result is :served(_)) == every buoy in boat.bells {
    any die in harbor.dice { die.buoy == buoy and counts_to(die, boat.swell) }
  }

  // A boat isn't left with a "?" once its turn is over, or once one of its buoys will be holding a
  // die that skips it.
  claim if result is :waiting { boat.swell > 3 * harbor.dice.size }
  claim if result is :waiting {
    every die in harbor.dice {
      if boat.bells.has(die.buoy) and die.placed <= boat.swell < die.placed + 12 {
        counts_to(die, boat.swell)
      }
    }
  }

  // Nor is one that needs more dice than there are turns in which to place them.
  spec needed = Buoy.all.count(buoy => boat.bells.has(buoy) and not harbor.rings(buoy, boat.swell))
  claim if result is :waiting { 3 * (harbor.dice.size + needed - 1) < boat.swell }

  if is_served(harbor, boat) { return :served(pay(harbor, boat)) }
  if boat.bells.any(buoy => is_off_beat(harbor, buoy, boat.swell)) { return :lost }
  if silent_bells(harbor, boat) > turns_left(harbor, boat) { :lost } else { :waiting }
}

// Whether the buoy will be holding a die on this swell that doesn't ring then.
fn is_off_beat(harbor: Harbor, buoy: Buoy, swell: Swell) -> Bool {
  harbor.die_on(buoy, swell) is some(die) and not die.rings_on(swell)
}

// Each of these needs a die of its own, and so a turn of its own.
fn silent_bells(harbor: Harbor, boat: Boat) -> Int {
  Buoy.all.count(buoy => boat.bells.has(buoy) and not harbor.rings(buoy, boat.swell))
}

fn turns_left(harbor: Harbor, boat: Boat) -> Int { turn_of(boat.swell) - harbor.dice.size }

// Whether playing on from `now` can give `later`.
pub spec fn leads_to(now: Harbor, later: Harbor) -> Bool {
  now.dice.size <= later.dice.size and every i, die in now.dice { later.dice[i] == die }
}

// A player who counts on a marked boat is never let down, whatever they play afterward.
pub proof fn a_marked_boat_pays(now: Harbor, later: Harbor, boat: Boat) {
  require leads_to(now, later)
  claim if outlook(now, boat) is :served(coins) {
    is_served(later, boat) and pay(later, boat) == coins
  }

  if is_served(now, boat) { later_dice_add_no_pips(now, later, boat) }
}

// A player who gives up on a lost boat never misses one that they could have served.
pub proof fn a_lost_boat_is_never_served(now: Harbor, later: Harbor, boat: Boat) {
  require leads_to(now, later)
  claim if outlook(now, boat) is :lost { not is_served(later, boat) }

  dice_stay(now, later, boat.swell)
  if is_served(later, boat) { each_new_bell_takes_a_turn(now, later, boat) }
}

// No move takes the cross off a boat again.
pub proof fn a_lost_boat_stays_lost(now: Harbor, next: Harbor, boat: Boat) {
  require leads_to(now, next) and next.dice.size == now.dice.size + 1
  claim if outlook(now, boat) is :lost { outlook(next, boat) is :lost }

  dice_stay(now, next, boat.swell)
  a_lost_boat_is_never_served(now, next, boat)
  prove every buoy: Buoy {
    buoy == next.dice[now.dice.size].buoy
      or next.rings(buoy, boat.swell) == now.rings(buoy, boat.swell)
  }

  prove silent_bells(next, boat) >= silent_bells(now, boat) - 1
}

proof fn dice_stay(now: Harbor, later: Harbor, swell: Swell) {
  require leads_to(now, later)
  claim every buoy: Buoy {
    if now.die_on(buoy, swell) is some(die) { later.die_on(buoy, swell) == die }
  }
}

// A served boat's buoys are all taken as it passes, so it hears none of the dice that come after.
proof fn later_dice_add_no_pips(now: Harbor, later: Harbor, boat: Boat) {
  require leads_to(now, later) and is_served(now, boat)
  claim pips_heard(later.dice, boat) == pips_heard(now.dice, boat)

  added = later.dice[now.dice.size..]
  prove pips_heard(added, boat) == 0
}

proof fn each_new_bell_takes_a_turn(now: Harbor, later: Harbor, boat: Boat) {
  require leads_to(now, later) and is_served(later, boat)
  claim silent_bells(now, boat) <= max(turns_left(now, boat), 0)

  prove every buoy: Buoy {
    if boat.bells.has(buoy) and not now.rings(buoy, boat.swell) {
      any i in now.dice.size..turn_of(boat.swell) {
        i < later.dice.size and later.dice[i].buoy == buoy
      }
    }
  }
}
