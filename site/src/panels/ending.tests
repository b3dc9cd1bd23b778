import test_tabs { open_tab, wait }
import ../audio/speaker { Speaker }
import ../support/helpers {
  SilentSpeaker, open_at_last_turn, place, play, prompt, score, swells_with,
}
import ../support/tries { try_of_108 }

with test_tabs, Speaker = SilentSpeaker {}

test "the harbormaster's dice can be compared with the player's" {
  tab = open_at_last_turn()
  place(tab, 5, "gull")
  tab.click("Harbormaster's dice")
  expect swells_with(tab, "#lane-tern .dot").last() == 34 and score(tab)[0] == "106"
  expect prompt(tab) == "Lightkeeper You took 95 coins, 11 fewer than the harbormaster."
  tab.click("Harbormaster's dice")
  expect swells_with(tab, "#lane-tern .dot").last() == 23 and score(tab)[0] == "95"
}

test "the copied result is the player's own, even while the harbormaster's dice are showing" {
  tab = open_at_last_turn()
  place(tab, 5, "gull")
  tab.click("Harbormaster's dice")
  tab.click("Copy result")
  wait(100ms)
  copied = tab.copied() else ""
  lines = copied.lines()
  expect lines[..3] == [
    "Dice for Bell Buoys, evening 1",
    "🔔".repeat(15) + "🌊",
    "Lightkeeper: 95 coins to the harbormaster's 106",
  ]
  expect lines[3].starts_with("http") and lines[3].ends_with("/?evening=1")
}

test "a try that beats the harbormaster says so, and its result has a wave for each missed boat" {
  tab = open_tab("/?evening=1")
  play(tab, try_of_108)
  expect prompt(tab) == "Legend of the Sound You took 108 coins, 2 more than the harbormaster."
  tab.click("Copy result")
  wait(100ms)
  copied = tab.copied() else ""
  expect copied.lines()[1..3] == [
    "🔔".repeat(7) + "🌊🔔🌊" + "🔔".repeat(6),
    "Legend of the Sound: 108 coins to the harbormaster's 106",
  ]
}
