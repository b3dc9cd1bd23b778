import ./evening { Kind }

pub table Rank | title: Str {
  deckhand     | "Deckhand"
  bell_ringer  | "Bell Ringer"
  pilot        | "Pilot"
  lightkeeper  | "Lightkeeper"
  harbormaster | "Harbormaster"
  legend       | "Legend of the Sound"
}

// An evening's target is what the harbormaster takes, and a regatta's is the most that there is.
pub fn rank_for(kind: Kind, coins: Int, target: Int) -> Rank {
  // The logbook's scores are read from a save, so they could be any numbers.
  claim never panics

  // Each mark that's reached is one step up, and so is beating her.
  claim if target > 0 and kind is :evening {
    Int(result)
      == [35, 60, 85, 100].count(percent => 100 * coins >= percent * target)
        + (if coins > target { 1 } else { 0 })
  }

  claim if target > 0 and kind is :regatta {
    Int(result) == [35, 60, 85, 95, 100].count(percent => 100 * coins >= percent * target)
  }

  match kind {
    :evening => {
      if coins > target { return :legend }
      if coins == target { return :harbormaster }
    }
    :regatta => {
      if coins >= target { return :legend }
      if reaches(coins, 95, target) { return :harbormaster }
    }
  }

  if reaches(coins, 85, target) { return :lightkeeper }
  if reaches(coins, 60, target) { return :pilot }
  if reaches(coins, 35, target) { :bell_ringer } else { :deckhand }
}

fn reaches(coins: Int, percent: u8, target: Int) -> Bool {
  i128(coins) * 100 >= i128(target) * percent
}

expect rank_for(:evening, each(0, 69), 200) == :deckhand
expect rank_for(:evening, each(70, 119), 200) == :bell_ringer
expect rank_for(:evening, each(120, 169), 200) == :pilot
expect rank_for(:evening, each(170, 199), 200) == :lightkeeper
expect rank_for(:evening, 200, 200) == :harbormaster and rank_for(:evening, 201, 200) == :legend
expect rank_for(:evening, 79, 80) == :lightkeeper and rank_for(:evening, 80, 80) == :harbormaster

expect rank_for(:regatta, 27, 80) == :deckhand
expect rank_for(:regatta, 28, 80) == :bell_ringer
expect rank_for(:regatta, 48, 80) == :pilot
expect rank_for(:regatta, each(68, 75), 80) == :lightkeeper
expect rank_for(:regatta, each(76, 79), 80) == :harbormaster
expect rank_for(:regatta, 80, 80) == :legend
