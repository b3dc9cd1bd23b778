import test_tabs { BrowserTab, css, open_tab, wait }
import ../audio/speaker { Speaker }
import ../rules/buoy { Buoy }
import ../rules/game { Move }
import ../support/helpers {
  SilentSpeaker, costs, heading, open_at_last_turn, place, play, prompt, score, swells_with,
}
import ../support/planting { logbook_with, open_with }
import ../support/tries { moves_of, regatta_try_of_73, regatta_try_of_75, try_of_108 }

with test_tabs, Speaker = SilentSpeaker {}

test "the harbormaster's dice can be compared with the player's" {
  tab = open_at_last_turn()
  place(tab, 5, "gull")
  tab.click("Harbormaster's dice")
  expect swells_with(tab, "#lane-tern .dot").last() == 34 and score(tab)[0] == "106"
  expect prompt(tab) == "Lightkeeper You took 95 coins, 11 fewer than the harbormaster."
  tab.click("Harbormaster's dice")
  expect swells_with(tab, "#lane-tern .dot").last() == 23 and score(tab)[0] == "95"
}

test "the copied result is the player's own, even while the harbormaster's dice are showing" {
  tab = open_at_last_turn()
  place(tab, 5, "gull")
  tab.click("Harbormaster's dice")
  tab.click("Copy result")
  wait(100ms)
  copied = tab.copied() else ""
  lines = copied.lines()
  expect lines[..3] == [
    "Dice for Bell Buoys, evening 1",
    "🔔".repeat(15) + "🌊",
    "Lightkeeper: 95 coins to the harbormaster's 106",
  ]
  expect lines[3].starts_with("http") and lines[3].ends_with("/?evening=1")
}

test "a try that beats the harbormaster says so, and its result has a wave for each missed boat" {
  tab = open_tab("/?evening=1")
  play(tab, try_of_108)
  expect prompt(tab) == "Legend of the Sound You took 108 coins, 2 more than the harbormaster."
  tab.click("Copy result")
  wait(100ms)
  copied = tab.copied() else ""
  expect copied.lines()[1..3] == [
    "🔔".repeat(7) + "🌊🔔🌊" + "🔔".repeat(6),
    "Legend of the Sound: 108 coins to the harbormaster's 106",
  ]
}

test "a regatta that's just short of the target makes the player Harbormaster" {
  set_time_limit(120s)
  tab = open_tab("/?regatta=1")
  play(tab, regatta_try_of_73)
  expect prompt(tab) == "Harbormaster You took 73 coins, 2 short of the target."
  expect costs(tab) == ["Turn 11 cost 2"]
  tab.click("Logbook")
  expect tab.texts(css("tbody td")) == ["Regatta 1", "Harbormaster", "15/23", "73", "75", ""]
}

test "a regatta's result names it and links to it, and its ending offers another" {
  tab = open_with(logbook_with(regatta_try_of_75), slot: :regattas)
  tab.click("Copy result")
  wait(100ms)
  copied = tab.copied() else ""
  lines = copied.lines()
  expect lines[0] == "Dice for Bell Buoys, regatta 1" and lines[1].char_count() == 23
  expect lines[2] == "Legend of the Sound: 75 coins of a possible 75"
  expect lines[3].starts_with("http") and lines[3].ends_with("/?regatta=1")
  tab.click("Another regatta")
  expect tab.address().starts_with("/?regatta=") and heading(tab) != "Regatta 1"
  expect tab.is_visible("Turn 1 of 12")
}

// The moves that the chart shows, by the dot that each die has on the swell when it's placed.
fn moves_shown(tab: BrowserTab) -> List<Move> {
  var moves = List<Move>()
  for turn in 0..12 {
    for buoy in Buoy.all {
      if moves[max(turn - 3, 0)..].any(move => move.buoy == buoy) { continue }
      for pips in tab.texts(css("#lane-{buoy.name} .dot[data-swell='{3 * turn + 1}']")) {
        moves += moves_of("{pips} {buoy.name}")
      }
    }
  }

  moves
}

test "the best dice, played by hand, take the target and are perfect, but miss some boats" {
  set_time_limit(120s)
  poor_try = moves_of(
    "4 seal, 5 gull, 4 tern, 3 whale, 6 puffin, 5 seal, 4 gull, 6 tern, 3 whale, 3 puffin, 6 seal, 4 gull"
  )
  tab = open_with(logbook_with(poor_try), slot: :regattas)
  expect tab.count(css(".cost")) > 0 and not tab.is_visible("Harbormaster's dice")
  tab.click("Best dice")
  expect tab.is_visible("Best") and score(tab)[0] == "75" and tab.count(css(".cost")) == 0
  moves = moves_shown(tab)
  tab.click("Try again")
  play(tab, moves)
  expect score(tab) == ["75", "16/23", "75"]
  expect prompt(tab) == "Legend of the Sound You took 75 coins, which is the target."
  expect tab.has_text(css("#review"), "75 coins at most, so your try was perfect.")
}
