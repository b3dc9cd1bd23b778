// The page's sentences about boats and dice.
import ./rules/boat { Boat, is_served }
import ./rules/die { Die, Face }
import ./rules/evening { Kind }
import ./rules/game { Game }
import ./rules/preview { Outlook }
import ./rules/rank { rank_for }
import ./rules/review { Review }
import ./rules/swells { Swell, last_swell, last_turn }
import ./rules/trial { Trial }

pub fn listed(items: [Text]) -> Text {
  last = items.last() else return ""
  if items.size == 1 { last } else { "{items[..items.size - 1].join(", ")} and {last}" }
}

expect listed(["1"]) == "1"
expect listed(["1", "5", "9"]) == "1, 5 and 9"

pub fn about_boat(boat: Boat, outlook: Outlook, has_passed: Bool) -> Text {
  bells = listed(boat.buoys().map(buoy => "{buoy.title}"))
  fate = match outlook {
    :served(coins) => if has_passed { "It paid {coins}." } else { "It will pay {coins}." }
    :waiting => "It isn't served yet."
    :lost => if has_passed { "It was missed." } else { "It's out of reach." }
  }

  "The {boat.rig().name} on swell {boat.swell} listens for {bells}. {fate}"
}

pub fn rhythm(face: Face, placed: Swell) -> Text {
  // A die keeps the same rhythm on any buoy.
  rings = Die { buoy: :tern, face, placed }.rings().map(swell => "{swell}")
  if rings.size == 1 { return "on swell {placed}" }
  if face == 1 {
    return "on every swell from {placed} to {rings[rings.size - 1]}"
  }

  "on swells {listed(rings)}"
}

expect rhythm(1, 4) == "on every swell from 4 to 15"
expect rhythm(5, 34) == "on swell 34"

pub fn time_left(afloat: Die?, turn: Int) -> Text {
  die = afloat else return "free"
  if die.gone_by() > last_turn {
    "all night"
  } else {
    (die.gone_by() - turn).with_noun("turn", "turns")
  }
}

expect time_left(Die { buoy: :gull, face: 2, placed: 31 }, 12) == "all night"

pub fn about_expiry(die: Die) -> Text {
  if die.gone_by() > last_turn { return "That die stays for the rest of the evening." }
  "It will be free again in turn {die.gone_by()}."
}

expect about_expiry(Die { buoy: :gull, face: 2, placed: 22 }).ends_with("in turn 12.")
expect about_expiry(Die { buoy: :gull, face: 2, placed: 25 }).ends_with("rest of the evening.")

pub fn about_trial(tried: Trial) -> Text {
  var effects = List<Text>()
  if not tried.fares.is_empty() {
    coins = tried.fares.values().sum().with_noun("coin", "coins")
    effects.push("serves {boats(tried.fares.size)} for {coins}")
  }

  if not tried.helped.is_empty() { effects.push("helps {boats(tried.helped.size)}") }
  if not tried.lost.is_empty() { effects.push("loses {boats(tried.lost.size)}") }
  if effects.is_empty() {
    "This makes no difference to any boat."
  } else {
    "This {listed(effects)}."
  }
}

fn boats(count: Int) -> Text { count.with_noun("boat", "boats") }

pub fn about_result(kind: Kind, coins: Int, target: Int) -> Text {
  taken = "You took {coins.with_noun("coin", "coins")}"
  if kind is :regatta {
    return if coins == target {
      "{taken}, which is the target."
    } else {
      "{taken}, {target - coins} short of the target."
    }
  }

  if coins == target { return "{taken}, just as many as the harbormaster." }
  "{taken}, {(coins - target).abs()} {if coins > target { "more" } else { "fewer" }} than the harbormaster."
}

expect about_result(:evening, 103, 100) == "You took 103 coins, 3 more than the harbormaster."

pub fn about_review(review: Review) -> Text {
  most = "These rolls allowed {review.most.with_noun("coin", "coins")} at most"
  if review.costs.is_empty() { return "{most}, so your try was perfect." }
  turns = review.costs.map(cost => "{cost.turn}")
  lost = review.costs.sum(cost => cost.coins)
  "{most}. {if turns.size == 1 { "Turn" } else { "Turns" }} {listed(turns)} cost you {lost}, as the chart shows."
}

// A result to send to a friend. It has a sign for each boat, and gives no dice away.
pub fn postcard(finished: Game) -> Text {
  (coins, target) = (finished.takings_by(last_swell).coins, finished.evening.target().coins)
  signs =
    finished.evening.boats.map(boat => if is_served(finished.harbor, boat) { "🔔" } else { "🌊" })
  kind = finished.evening.kind
  against = if kind is :evening { "to the harbormaster's" } else { "of a possible" }
  """
    Dice for Bell Buoys, {kind.name} {finished.evening.number}
    {signs.join("")}
    {rank_for(kind, coins, target).title}: {coins.with_noun("coin", "coins")} {against} {target}
    """
}
