pub table Rank | title: Str {
  deckhand     | "Deckhand"
  bell_ringer  | "Bell Ringer"
  pilot        | "Pilot"
  lightkeeper  | "Lightkeeper"
  harbormaster | "Harbormaster"
  legend       | "Legend of the Sound"
}

// The target is what the harbormaster takes.
pub fn rank_for(coins: Int, target: Int) -> Rank {
  // The logbook's scores are read from a save, so they could be any numbers.
  claim never panics

  // Each mark that's reached is one step up, and so is beating her.
  claim if target > 0 {
    Int(result)
      == [35, 60, 85, 100].count(percent => 100 * coins >= percent * target)
        + (if coins > target { 1 } else { 0 })
  }

  if coins > target { return :legend }
  if coins == target { return :harbormaster }
  if reaches(coins, 85, target) { return :lightkeeper }
  if reaches(coins, 60, target) { return :pilot }
  if reaches(coins, 35, target) { :bell_ringer } else { :deckhand }
}

fn reaches(coins: Int, percent: u8, target: Int) -> Bool {
  i128(coins) * 100 >= i128(target) * percent
}

expect rank_for(each(0, 69), 200) == :deckhand
expect rank_for(each(70, 119), 200) == :bell_ringer
expect rank_for(each(120, 169), 200) == :pilot
expect rank_for(each(170, 199), 200) == :lightkeeper
expect rank_for(200, 200) == :harbormaster and rank_for(201, 200) == :legend
