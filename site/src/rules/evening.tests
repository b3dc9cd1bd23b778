import crc

test "a roll is three different dice, in order" (number: Number) {
  for roll in Evening(number).rolls { expect roll.size == 3 and roll[0] < roll[1] < roll[2] }
}

test "boats pass one at a time, in every turn, and each listens for something" (number: Number) {
  boats = Evening(number).boats
  for i in 1..boats.size { expect boats[i - 1].swell < boats[i].swell }
  for turn in 1..=12 {
    expect 1 <= boats.count(boat => turn_of(boat.swell) == turn) <= 2
  }

  expect boats.all(boat => 1 <= boat.bells.size <= 4)
}

// Saved games and links rely on this, and the other tests' answers were worked out from it by hand.
test "evening 1 is always the same" {
  evening = Evening(1)
  rolls = evening.rolls.map(roll => roll.map(face => "{face}").join(""))
  expect rolls.join(" ") == "145 135 136 246 256 246 124 345 134 156 146 135"
  expect evening.boats.map(boat => "{boat.swell} {boat.buoys().map(it => it.name).join(" ")}") == [
    "1 whale", "5 whale", "7 puffin seal", "10 gull puffin seal", "13 tern puffin seal",
    "16 gull seal whale", "19 tern puffin", "21 tern puffin", "22 gull puffin whale",
    "23 tern puffin", "25 puffin seal", "26 gull puffin", "28 puffin whale", "29 puffin seal",
    "33 seal", "34 tern whale",
  ]
  expect evening.target() == Takings { boats: 16, coins: 106 }
}

// All that's dealt: the rolls, the boats and the harbormaster's dice. A buoy goes by its initial.
fn written_out(evening: Evening) -> Text {
  rolls = evening.rolls.map(roll => roll.map(face => "{face}").join(""))
  boats = evening.boats.map(
    boat => "{boat.swell}{boat.buoys().map(it => "{it.title.first_bytes(1)}").join("")}"
  )
  dice = evening.harbormaster.dice.map(die => "{die.face}{die.buoy.title.first_bytes(1)}")
  [rolls.join(" "), boats.join(" "), dice.join(" ")].join("\n")
}

test "the last evening is always the same" {
  expect written_out(Evening(999_999)).lines() == [
    "126 125 135 135 123 246 126 246 126 146 124 123",
    "3G 5G 7GP 9TG 12P 15GS 17GP 19GW 20TS 24TP 25SW 26PS 28TPS 30PS 31SW 33SW 34GS 35SW",
    "2G 5T 5P 5S 2G 4T 6W 2P 1S 4T 2W 2G",
  ]
}

fn fingerprint(first: Number, step: Int, count: Size, kind: Kind = :evening) -> Text {
  evenings = List.filled_by(count, i => written_out(deal(kind, first + i * step)))
  crc.crc32(0, evenings.join("\n")).hex(8)
}

// These were taken from the first version of the game. If one changes, so have people's saved
// games and links, so mend the dealing and leave the fingerprint alone.
test "three years' evenings are always the same, and so are others all through the range" {
  set_time_limit(120s)
  expect fingerprint(1, 1, 1096) == "2f197fbf"
  expect fingerprint(2000, 997, 1000) == "07f15fe1"
}

test "regatta 1 is always the same" {
  regatta = Evening.regatta(1)
  expect written_out(regatta).lines() == [
    "146 125 145 136 246 356 145 156 234 134 136 134",
    "2P 4TW 6PS 7TPS 8TW 10TGW 12TPW 16TG 17TS 19TW 22TG 24TW"
      + " 25GP 27TG 28GS 29PSW 30GS 31GPS 32GW 33GPS 34PSW 35PSW 36SW",
    "1T 2W 5P 6G 2S 3T 5W 1G 2P 1S 1W 1T",
  ]
  expect regatta.target() == Takings { boats: 23, coins: 75 }
}

// These are from the first version that had regattas, and mustn't change either.
test "the first 200 regattas are always the same, and so are others all through the range" {
  set_time_limit(120s)
  expect fingerprint(1, 1, 200, kind: :regatta) == "7b646682"
  expect fingerprint(9999, 10_000, 100, kind: :regatta) == "e7b17ab0"
}

test "each of the first 200 regattas has its own rolls, and a best play that has to choose" {
  set_time_limit(120s)
  for number in 1..=200 {
    regatta = Evening.regatta(number)
    served = regatta.boats.count(boat => is_served(regatta.harbormaster, boat))
    expect 22 <= regatta.boats.size <= 28
    expect Set.of(regatta.boats.map(boat => boat.swell)).size == regatta.boats.size
    expect 50 * regatta.boats.size <= 100 * served <= 75 * regatta.boats.size
    expect regatta.rolls != Evening(number).rolls
  }
}
