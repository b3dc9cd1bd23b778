import ./swells { last_swell }

fn rings_of(harbor: Harbor, buoy: Buoy) -> List<Int> {
  List.filled_by(last_swell, i => i + 1).filter(swell => harbor.rings(buoy, swell))
}

test "the harbor starts silent" { expect rings_of(Harbor(), each(Buoy.all)).is_empty() }

test "each buoy counts from the swell on which its die was placed" {
  var harbor = Harbor()
  expect harbor.place(4, :gull) and harbor.place(5, :seal)
  expect rings_of(harbor, :gull) == [1, 5, 9]
  expect rings_of(harbor, :seal) == [4, 9, 14]
  expect harbor.chord(9) == [:gull, :seal]
}

test "a die keeps its buoy for four turns" {
  var harbor = Harbor()
  expect harbor.place(6, :gull)
  for other in [Buoy.tern, Buoy.seal, Buoy.whale] {
    expect not harbor.place(1, :gull)
    expect harbor.place(1, other)
  }

  expect harbor.place(5, :gull)
  expect rings_of(harbor, :gull) == [1, 7, 13, 18, 23]
}

// A model that has no division in it. Each buoy counts down to its next ring, and to its expiry.
data Clockwork { face: Int = 0, until_ring: Int = 0, swells_left: Int = 0 }

fn Clockwork.tick(edit self) -> Bool {
  if @swells_left == 0 { return false }
  rings = @until_ring == 0
  if rings { @until_ring = @face }
  @until_ring -= 1
  @swells_left -= 1
  rings
}

test "the bells agree with a clockwork model" (moves: List<(Face, Buoy)>) {
  var harbor = Harbor(), clocks = List.filled(5, Clockwork {}), swell = 0
  for (face, buoy) in moves {
    is_allowed = swell < 36 and clocks[Int(buoy)].swells_left == 0
    expect harbor.place(face, buoy) == is_allowed
    if not is_allowed { continue }
    clocks[Int(buoy)] = Clockwork { face, swells_left: 12 }
    for _ in 0..3 {
      swell += 1
      for bell in Buoy.all { expect harbor.rings(bell, swell) == clocks[Int(bell)].tick() }
    }
  }
}
