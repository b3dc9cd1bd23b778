import random
import test_tabs { BrowserTab, css, open_tab }
import ../audio/speaker { Speaker }
import ../rules/evening { Evening, Number }
import ../rules/game { Move }
import ../support/helpers { SilentSpeaker, place, prompt, score, swells_with }
import ../support/planting { Slot, logbook_with, open_with }

with test_tabs, Speaker = SilentSpeaker {}

test "the chart has every boat, and a hoop for each bell that it listens for" {
  tab = open_tab("/?evening=1")
  expect swells_with(tab, ".passage.waiting")
    == [1, 5, 7, 10, 13, 16, 19, 21, 22, 23, 25, 26, 28, 29, 33, 34]
  expect swells_with(tab, "#lane-gull .hoop") == [10, 16, 22, 26]
  expect swells_with(tab, "#lane-whale .hoop") == [1, 5, 16, 22, 28, 34]
  expect tab.name_of(css(".passage[data-swell='10']"))
    == "The trawler on swell 10 listens for Gull, Puffin and Seal. It isn't served yet."
}

test "a placed die shows its rings, and the boats that it serves" {
  tab = open_tab("/?evening=1")
  expect score(tab) == ["0", "0/16", "106"]
  tab.click("Pick up the 4")
  expect prompt(tab) == "Put the 4 on a free buoy. It will ring on swells 1, 5 and 9."
  place(tab, 4, "whale")
  expect swells_with(tab, "#lane-whale .dot") == [1, 5, 9]
  expect swells_with(tab, ".passage.served") == [1, 5]
  expect swells_with(tab, ".passage.passed") == [1]
  expect score(tab) == ["4", "1/16", "106"]

  place(tab, 3, "puffin")
  place(tab, 6, "seal")
  expect swells_with(tab, "#lane-puffin .dot") == [4, 7, 10, 13]
  expect swells_with(tab, "#lane-seal .dot") == [7, 13]
  expect tab.texts(css(".served .fare")) == ["4", "4", "9"]
  expect swells_with(tab, ".passage.lost") == [10, 16]
  expect score(tab) == ["17", "3/16", "106"]
  expect tab.texts(css(".lane small")) == ["free", "free", "2 turns", "3 turns", "1 turn"]
}

// The swells whose numbers on the ruler are under one of these marks, as they're really laid out.
fn swells_under(tab: BrowserTab, mark: Str) -> List<Int> {
  marks = tab.bounding_boxes(css(mark))
  var found = List<Int>()
  for i, label in tab.bounding_boxes(css(".ruler .chart-track span")) {
    middle = label.x + label.width / 2.0
    if marks.any(box => box.x <= middle <= box.x + box.width) { found.push(i + 1) }
  }

  found
}

test "every mark is drawn above its own swell" {
  set_time_limit(120s)
  tab = open_tab("/?evening=1")
  place(tab, 4, "whale")
  tab.click("Pick up the 5")
  expect swells_under(tab, "#lane-whale .dot") == [1, 5, 9]
  expect swells_under(tab, "#lane-whale .stay") == List.filled_by(12, i => i + 1)
  expect swells_under(tab, "#lane-gull .hoop") == [10, 16, 22, 26]
  expect swells_under(tab, "#lane-gull .ghost-dot") == [4, 9, 14]
  expect swells_under(tab, "#lane-gull .ghost-stay") == List.filled_by(12, i => i + 4)
  expect swells_under(tab, ".this-turn") == [4, 5, 6]
  expect swells_under(tab, ".passage.served") == [1, 5]
  expect swells_under(tab, ".line.served") == [1, 5]

  lines = tab.bounding_boxes(css(".line"))
  for hoop in tab.bounding_boxes(css(".hoop")) { expect lines.any(line => line.overlaps(hoop)) }
}

fn fate(tab: BrowserTab, swell: Int) -> Text {
  label = tab.name_of(css(".passage[data-swell='{swell}']"))
  label.cut_text(". ").1 else ""
}

test "each boat says what has become of it, and a lost one's hoops are grayed" {
  tab = open_tab("/?evening=1")
  place(tab, 4, "whale")
  expect fate(tab, 1) == "It paid 4." and fate(tab, 5) == "It will pay 4."
  place(tab, 5, "puffin")
  place(tab, 3, "seal")
  expect fate(tab, 7) == "It was missed." and fate(tab, 10) == "It's out of reach."
  expect swells_with(tab, "#lane-seal .hoop.lost") == [7, 10, 13]
}

fn random_moves(dealt: Evening, turns: Turn, seed: Int) -> List<Move> {
  var rng = random.new(seed), moves = List<Move>()
  for turn, roll in dealt.rolls[..turns] {
    free = Buoy.all.filter(buoy => moves[max(turn - 3, 0)..].all(move => move.buoy != buoy))

    // Moves that are all random would serve few boats.
    hers = dealt.harbormaster.dice[turn]
    if free.has(hers.buoy) and rng.below(4) > 0 {
      moves.push(Move { face: hers.face, buoy: hers.buoy })
    } else {
      moves.push(Move { face: roll[rng.below(3)], buoy: free[rng.below(free.size)] })
    }
  }

  moves
}

// The pips that ring on each buoy and swell, worked out from README.md without the game's code.
fn rings_by_hand(moves: [Move]) -> Map<(Buoy, Int), Int> {
  var rings = Map<(Buoy, Int), Int>()
  for turn, move in moves {
    var swell = 3 * turn + 1
    while swell <= min(3 * turn + 12, 36) {
      rings[(move.buoy, swell)] = move.face
      swell += move.face
    }
  }

  rings
}

test "the chart and the score agree with a plain model, in any turn of any evening" (
  number: Number,
  turns: Turn,
  seed: Int,
  is_old_save: Bool,
) {
  set_time_limit(3m)
  dealt = Evening(number)
  moves = random_moves(dealt, turns, seed)
  slot = if is_old_save { Slot.old_version } else { :evenings }
  tab = open_with(logbook_with(moves, number: number), slot: slot, number: number)

  rings = rings_by_hand(moves)
  expect tab.count(css(".dot")) == rings.size
  for (buoy, swell), pips in rings {
    expect tab.texts(css("#lane-{buoy.name} .dot[data-swell='{swell}']")) == ["{pips}"]
  }

  served = dealt.boats.filter(boat => boat.bells.all(buoy => rings.has((buoy, boat.swell))))
  expect tab.count(css(".passage.served")) == served.size
  var paid = List<Int>()
  for boat in served {
    var fare = 0
    for buoy in boat.bells {
      fare += rings.get((buoy, boat.swell)) else panic("it's served")
    }

    expect tab.texts(css(".served[data-swell='{boat.swell}'] .fare")) == ["{fare}"]
    if boat.swell <= 3 * turns { paid.push(fare) }
  }

  expect score(tab)[..2] == ["{paid.sum()}", "{paid.size}/{dealt.boats.size}"]
}
