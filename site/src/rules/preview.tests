import ./die { Face }

fn harbor_after(moves: [(Face, Buoy)]) -> Harbor {
  var harbor = Harbor()
  for (face, buoy) in moves { expect harbor.place(face, buoy) }
  harbor
}

test "a boat pays the pips of its own bells, and ignores the others" {
  // The 6, the 3 and the 2 all ring on swell 7.
  harbor = harbor_after([(6, :tern), (3, :gull), (2, :seal)])
  expect outlook(harbor, Boat { swell: 7, bells: Set.of([:tern, :seal]) }) == :served(8)
  expect outlook(harbor, Boat { swell: 7, bells: Set.of([:tern, :gull, :seal]) }) == :served(11)
}

test "a boat that hears only some of its bells pays nothing" {
  harbor = harbor_after([(6, :tern)])
  boat = Boat { swell: 7, bells: Set.of([:tern, :seal]) }
  expect outlook(harbor, boat) == :waiting and pay(harbor, boat) == 0
}

test "a boat isn't marked if its die keeps the beat but expires first" {
  harbor = harbor_after([(1, :tern)])
  expect outlook(harbor, Boat { swell: 12, bells: Set.of([:tern]) }) == :served(1)
  expect outlook(harbor, Boat { swell: 13, bells: Set.of([:tern]) }) == :waiting
}

test "a boat pays for the die that's on the buoy as it passes, and not an earlier one" {
  harbor = harbor_after([(6, :tern), (1, :gull), (1, :seal), (1, :whale), (5, :tern)])
  expect outlook(harbor, Boat { swell: 7, bells: Set.of([:tern]) }) == :served(6)
  expect outlook(harbor, Boat { swell: 13, bells: Set.of([:tern]) }) == :served(5)
}

test "a boat is lost once one of its buoys is taken by a die that skips it" {
  expect outlook(harbor_after([(4, :tern)]), Boat { swell: 12, bells: Set.of([:tern]) }) == :lost
}

test "a boat is lost once it needs more dice than there are turns before it" {
  boat = Boat { swell: 6, bells: Set.of([:tern, :gull]) }
  expect outlook(Harbor(), boat) == :waiting
  expect outlook(harbor_after([(5, :tern)]), boat) == :waiting
  expect outlook(harbor_after([(5, :seal)]), boat) == :lost
}
