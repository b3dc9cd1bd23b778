test "a roll is three different dice, in order" (number: Number) {
  for roll in Evening(number).rolls { expect roll.size == 3 and roll[0] < roll[1] < roll[2] }
}

test "boats pass one at a time, in every turn, and each listens for something" (number: Number) {
  boats = Evening(number).boats
  for i in 1..boats.size { expect boats[i - 1].swell < boats[i].swell }
  for turn in 1..=12 {
    expect 1 <= boats.count(boat => turn_of(boat.swell) == turn) <= 2
  }

  expect boats.all(boat => 1 <= boat.bells.size <= 4)
}

// Saved games and links rely on this, and the other tests' answers were worked out from it by hand.
test "evening 1 is always the same" {
  evening = Evening(1)
  rolls = evening.rolls.map(roll => roll.map(face => "{face}").join(""))
  expect rolls.join(" ") == "145 135 136 246 256 246 124 345 134 156 146 135"
  expect evening.boats.map(boat => "{boat.swell} {boat.buoys().map(it => it.name).join(" ")}") == [
    "1 whale", "5 whale", "7 puffin seal", "10 gull puffin seal", "13 tern puffin seal",
    "16 gull seal whale", "19 tern puffin", "21 tern puffin", "22 gull puffin whale",
    "23 tern puffin", "25 puffin seal", "26 gull puffin", "28 puffin whale", "29 puffin seal",
    "33 seal", "34 tern whale",
  ]
  expect evening.target() == Takings { boats: 16, coins: 106 }
}
