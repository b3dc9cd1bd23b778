// Opening, playing and saving a regatta.
import test_tabs { BrowserTab, css, open_blank_tab, open_tab, role, wait }
import ./audio/speaker { Speaker }
import ./rules/buoy { Buoy }
import ./rules/evening { Evening }
import ./rules/game { Move }
import ./support/helpers { SilentSpeaker, begin_turn, costs, heading, open_at_last_turn, place, play, prompt, score, swells_with }
import ./support/planting { logbook_with, open_with, plant, saved_in }
import ./support/tries { moves_of, regatta_try_of_52, regatta_try_of_73, regatta_try_of_75, try_of_37 }

with test_tabs, Speaker = SilentSpeaker {}

test "one control goes between an evening and its regatta, and only the regatta shows its rolls" {
  tab = open_tab("/?evening=1")
  place(tab, 4, "whale")
  expect tab.count(css(".roll")) == 0
  tab.click("Go to regatta 1")
  expect tab.address() == "/?regatta=1" and heading(tab) == "Regatta 1"
  expect tab.is_visible("Turn 1 of 12") and tab.count(css(".roll")) == 12
  tab.click("Go to evening 1")
  expect tab.address() == "/?evening=1" and heading(tab) == "Evening 1"
  expect tab.is_visible("Turn 2 of 12") and tab.count(css(".roll")) == 0
}

test "neither the swells nor a die in hand follow the player to the other kind of game" {
  tab = open_tab("/?evening=1")
  if each(true, false) { begin_turn(tab, 4, "whale") } else { tab.click("Pick up the 4") }
  tab.click("Go to regatta 1")
  played = Speaker.play.calls.size
  wait(100ms)
  expect tab.screen() == open_tab("/?regatta=1").screen()
  wait(3s)
  expect Speaker.play.calls.size == played
}

test "an address opens a regatta only if it has a good number for one, and no evening" {
  set_time_limit(120s)
  tonight = heading(open_tab("/"))
  (query, expected) = each([
    ("regatta=999999", "Regatta 999999"),
    ("regatta=0", "{tonight}, since the link's regatta doesn't exist"),
    ("regatta=1000000", "{tonight}, since the link's regatta doesn't exist"),
    ("regatta=x", "{tonight}, since the link's regatta doesn't exist"),
    ("evening=2&regatta=3", "Evening 2"),
    ("regatta=x&evening=2", "Evening 2"),
    ("evening=x&regatta=3", "{tonight}, since the link's evening doesn't exist"),
  ])
  tab = open_blank_tab()
  tab.visit(Href.on_this_site("/?{query}") else panic("it's a path"))
  expect heading(tab) == expected
  expect tab.count(css(".roll")) == if expected.starts_with("Regatta") { 12 } else { 0 }
}

test "playing either kind of game leaves what's saved for the other as it was" {
  set_time_limit(120s)
  (evening, regatta) = (open_at_last_turn(), open_tab("/?regatta=1"))
  place(evening, 5, "tern")
  evenings = saved_in(evening)
  place(regatta, 1, "tern")
  place(regatta, 2, "whale")
  expect saved_in(evening) == evenings and evening.is_visible("Stop the chimes")

  regattas = saved_in(regatta, slot: :regattas)
  regatta.click("Pick up the 5")
  evening.click("Go back to turn 5")
  wait(100ms)
  expect saved_in(regatta, slot: :regattas) == regattas and prompt(regatta).starts_with("Put the 5")
  for tab in [evening, regatta] { tab.reload() }
  expect evening.is_visible("Turn 5 of 12") and regatta.is_visible("Turn 3 of 12")
}

test "two tabs play one regatta, and a die held in one is dropped when the other moves" {
  (first, second) = (open_tab("/?regatta=1"), open_tab("/?regatta=1"))
  second.click("Pick up the 1")
  place(first, 4, "whale")
  expect second.is_visible("Turn 2 of 12") and prompt(second).starts_with("Pick a die. It sets")
  place(second, 2, "gull")
  expect swells_with(first, "#lane-gull .dot") == [4, 6, 8, 10, 12, 14]
}

test "a tab that slept through another's moves in a regatta catches up" {
  tab = open_tab("/?regatta=1")
  missed = logbook_with(moves_of("1 tern, 2 whale"))
  plant(tab, missed, slot: :regattas, is_heard: false)
  place(tab, 4, "gull")
  expect tab.is_visible("Turn 3 of 12") and saved_in(tab, slot: :regattas) == missed
}

test "damage to the saved regattas is reported, and costs no evening" {
  tab = open_at_last_turn()
  plant(tab, "]", slot: :regattas)
  tab.reload()
  expect tab.is_visible("Some of your saved regattas couldn't be read.")
  expect tab.is_visible("Turn 12 of 12")
}

// The moves that the chart shows, by the dot that each die has on the swell when it's placed.
fn moves_shown(tab: BrowserTab) -> List<Move> {
  var moves = List<Move>()
  for turn in 0..12 {
    for buoy in Buoy.all {
      if moves[max(turn - 3, 0)..].any(move => move.buoy == buoy) { continue }
      for pips in tab.texts(css("#lane-{buoy.name} .dot[data-swell='{3 * turn + 1}']")) {
        moves += moves_of("{pips} {buoy.name}")
      }
    }
  }

  moves
}

test "the best dice, played by hand, take the target and are perfect, but miss some boats" {
  set_time_limit(120s)
  poor_try = moves_of(
    "4 seal, 5 gull, 4 tern, 3 whale, 6 puffin, 5 seal, 4 gull, 6 tern, 3 whale, 3 puffin, 6 seal, 4 gull"
  )
  tab = open_with(logbook_with(poor_try), slot: :regattas)
  expect tab.count(css(".cost")) > 0 and not tab.is_visible("Harbormaster's dice")
  tab.click("Best dice")
  expect tab.is_visible("Best") and score(tab)[0] == "75" and tab.count(css(".cost")) == 0
  moves = moves_shown(tab)
  tab.click("Try again")
  play(tab, moves)
  expect score(tab) == ["75", "16/23", "75"]
  expect prompt(tab) == "Legend of the Sound You took 75 coins, which is the target."
  expect tab.has_text(css("#review"), "75 coins at most, so your try was perfect.")
}

test "a regatta's result names it and links to it, and its ending offers another" {
  tab = open_with(logbook_with(regatta_try_of_75), slot: :regattas)
  tab.click("Copy result")
  wait(100ms)
  copied = tab.copied() else ""
  lines = copied.lines()
  expect lines[0] == "Dice for Bell Buoys, regatta 1" and lines[1].char_count() == 23
  expect lines[2] == "Legend of the Sound: 75 coins of a possible 75"
  expect lines[3].starts_with("http") and lines[3].ends_with("/?regatta=1")
  tab.click("Another regatta")
  expect tab.address().starts_with("/?regatta=") and heading(tab) != "Regatta 1"
  expect tab.is_visible("Turn 1 of 12")
}

test "a regatta has its own line in the logbook, and the kind that's showing comes first" {
  tab = open_at_last_turn()
  place(tab, 5, "tern")
  tab.click("Go to regatta 1")
  place(tab, 1, "tern")
  place(tab, 2, "whale")
  evening: List<Text> = ["No. 1", "Harbormaster", "16/16", "106", "106", ""]
  regatta: List<Text> = ["Regatta 1", "Still on turn 3", "", "", "", ""]
  tab.click("Logbook")
  expect tab.texts(css("tbody td")) == regatta + evening
  tab.click("No. 1")
  expect heading(tab) == "Evening 1"
  tab.click("Logbook")
  expect tab.texts(css("tbody td")) == evening + regatta
  tab.click(role(:link, "Regatta 1"))
  expect heading(tab) == "Regatta 1" and tab.is_visible("Turn 3 of 12")
}

test "the logbook ranks a regatta by a regatta's marks" {
  tab = open_with(logbook_with(regatta_try_of_75[..11]), slot: :regattas)
  place(tab, 1, "tern")
  tab.click("Logbook")
  expect tab.texts(css("tbody td")) == ["Regatta 1", "Legend of the Sound", "16/23", "75", "75", ""]
}

test "a regatta survives being used at random" {
  set_time_limit(3m)
  open_with(logbook_with(regatta_try_of_52), slot: :regattas).run_random_steps(40)
}

test "a regatta's logbook offers a new evening, and tonight's" {
  tab = open_tab("/?regatta=1")
  tab.click("Logbook")
  if each(true, false) {
    tab.click("Play a new one")
    expect tab.address().starts_with("/?evening=") and heading(tab).starts_with("Evening ")
  } else {
    // A test starts on March 1, 2027, which is the 60th day of the year.
    tab.click("Play tonight's")
    expect tab.address() == "/?evening=60" and heading(tab) == "Evening 60 · tonight's harbor"
  }

  expect tab.count(css(".roll")) == 0
}

test "a regatta that's just short of the target makes the player Harbormaster" {
  set_time_limit(120s)
  tab = open_tab("/?regatta=1")
  play(tab, regatta_try_of_73)
  expect prompt(tab) == "Harbormaster You took 73 coins, 2 short of the target."
  expect costs(tab) == ["Turn 11 cost 2"]
  tab.click("Logbook")
  expect tab.texts(css("tbody td")) == ["Regatta 1", "Harbormaster", "15/23", "73", "75", ""]
}

test "sorting by coins puts evenings and regattas in one order" {
  set_time_limit(120s)
  tab = open_tab("/?regatta=1")
  play(tab, regatta_try_of_73)
  tab.click("Go to evening 1")
  play(tab, try_of_37)
  evening: List<Text> = ["No. 1", "Deckhand", "7/16", "37", "106", ""]
  regatta: List<Text> = ["Regatta 1", "Harbormaster", "15/23", "73", "75", ""]
  tab.click("Logbook")
  expect tab.texts(css("tbody td")) == evening + regatta
  tab.click(role(:button, "Coins"))
  expect tab.texts(css("tbody td")) == evening + regatta
  tab.click(role(:button, "Coins"))
  expect tab.texts(css("tbody td")) == regatta + evening
}
