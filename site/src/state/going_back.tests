import test_tabs { BrowserTab, css, open_tab, wait }
import ../audio/speaker { Speaker }
import ../rules/evening { Kind, deal }
import ../rules/game { Move }
import ../support/helpers {
  SilentSpeaker, costs, dice_in_tray, expect_turn_5, heading, open_after_95, open_after_95_and_37,
  open_at_last_turn, place, play, play_best, prompt, review, score, shows_no_review, swells_with,
  tab_to,
}
import ../support/planting {
  logbook_after, logbook_with, old_logbook, open_with, plant, saved_in, slot_for,
}
import ../support/tries {
  eleven_moves, moves_of, regatta_try_of_24, regatta_try_of_52, try_of_100, try_of_106, try_of_108,
  try_of_37, try_of_95,
}

with test_tabs, Speaker = SilentSpeaker {}

// From an ending.

test "going back opens that turn and keeps the best try, which the new one may then beat" {
  set_time_limit(120s)
  tab = open_after_95()
  tab.click("Go back to turn 5")
  expect_turn_5(tab)
  tab.reload()
  expect_turn_5(tab)
  tab.click("Logbook")
  expect tab.texts(css("tbody td")) == ["No. 1", "Lightkeeper", "15/16", "95", "106", ""]
  tab.click("Play your best try at evening 1")
  expect prompt(tab) == "Your best try It took 95 coins from 15/16 boats."
  tab.click("Back to your latest try")

  play(tab, try_of_108[4..])

  expect prompt(tab).starts_with("Legend of the Sound") and score(tab) == ["108", "14/16", "106"]
  expect review(tab) == "These rolls allowed 108 coins at most, so your try was perfect."
  expect not tab.has_text(css("main"), "Go back")
  for label in ["Logbook", "Play your best try at evening 1"] { tab.click(label) }
  expect prompt(tab) == "Your best try It took 108 coins from 14/16 boats."
}

test "going back to turn 1 gives an empty harbor" {
  tab = open_with(logbook_with(try_of_100))
  tab.click("Go back to turn 1")
  expect tab.is_visible("Turn 1 of 12") and tab.count(css(".dot")) == 0
  expect score(tab) == ["0", "0/16", "106"]
}

test "going back is silent, whether the chimes are about to play or are playing" {
  tab = open_after_95()
  wait(each(0s, 5s))
  expect tab.is_visible("Stop the chimes")
  (played, turn) = (Speaker.play.calls.size, each(5, 12))
  tab.click("Go back to turn {turn}")
  wait(20s)
  expect Speaker.play.calls.size == played and tab.is_visible("Turn {turn} of 12")
}

test "a regatta's costs lead back to its own turns" {
  tab = open_with(logbook_with(regatta_try_of_52), slot: :regattas)
  expect prompt(tab) == "Pilot You took 52 coins, 23 short of the target."
  expect costs(tab) == ["Turn 1 cost 23"]
  tab.click("Go back to turn 1")
  expect heading(tab) == "Regatta 1" and tab.is_visible("Turn 1 of 12")
}

test "trying again in the middle of the chimes gives a silent harbor and the same dice" {
  tab = open_at_last_turn()
  place(tab, 5, "gull")
  tab.click("Harbormaster's dice")
  wait(5s)
  tab.click("Try again")
  played = Speaker.play.calls.size
  wait(20s)
  expect Speaker.play.calls.size == played and swells_with(tab, ".dot").is_empty()
  play(tab, eleven_moves)
  place(tab, 3, "tern")
  expect score(tab) == ["104", "16/16", "106"]
}

// From a best try.

test "going back from the best try silently opens its turn, and can lead to a perfect best" {
  set_time_limit(120s)
  tab = open_after_95_and_37()
  play_best(tab)
  wait(3s)
  expect tab.is_visible("Stop the chimes")
  played = Speaker.play.calls.size
  tab.click("Go back to turn 5")
  wait(20s)
  expect Speaker.play.calls.size == played and tab.address() == "/?evening=1"
  expect_turn_5(tab)
  tab.reload()
  expect_turn_5(tab)
  tab.click("Logbook")
  expect tab.texts(css("tbody td")) == ["No. 1", "Lightkeeper", "15/16", "95", "106", ""]
  tab.click("Close")

  play(tab, try_of_108[4..])
  play_best(tab)
  expect prompt(tab) == "Your best try It took 108 coins from 14/16 boats."
  expect review(tab) == "These rolls allowed 108 coins at most, so your try was perfect."
  expect not tab.has_text(css("main"), "Go back")
}

test "the best try can be gone back into, however little of the latest has been played" {
  tab = open_with(logbook_after([try_of_95]))
  tab.click("Try again")
  is_under_way = each(false, true)
  if is_under_way { place(tab, 1, "gull") }
  play_best(tab)
  tab.click("Go back to turn 12")
  if is_under_way { tab.click("Go back anyway") }
  expect score(tab) == ["95", "15/16", "106"] and dice_in_tray(tab) == [1, 3, 5]
  expect saved_in(tab) == logbook_after([try_of_95, eleven_moves])
  place(tab, 5, "tern")
  play_best(tab)
  expect prompt(tab) == "Your best try It took 106 coins from 16/16 boats."
  expect costs(tab) == ["Turn 5 cost 2"]
}

test "a regatta's best try leads back to its own turn from an evening, which is left alone" {
  set_time_limit(120s)
  tab = open_after_95_and_37()
  evenings = saved_in(tab)
  tab.click("Go to regatta 1")
  play(tab, regatta_try_of_24)
  for label in ["Try again", "Go to evening 1"] { tab.click(label) }
  play_best(tab, game: "regatta 1")
  expect prompt(tab).starts_with("Your best try It took 24 coins")
  expect review(tab).starts_with("These rolls allowed 75 coins at most.")
  expect costs(tab) == [(1, 6), (2, 7), (3, 3), (4, 6), (6, 4), (7, 13), (8, 5), (10, 7)].map(
    ((turn, coins)) => "Turn {turn} cost {coins}"
  )
  tab.click("Go back to turn 7")
  expect tab.address() == "/?regatta=1" and tab.is_visible("Turn 7 of 12")
  expect score(tab) == ["11", "3/23", "75"] and dice_in_tray(tab) == [1, 4, 5]
  expect saved_in(tab) == evenings
}

test "going back from an old save's only finished game keeps it as the best try" {
  tab = open_with(old_logbook(try_of_95, 15, 95), slot: :old_version)
  play_best(tab)
  tab.click("Go back to turn 5")
  expect_turn_5(tab)
  play_best(tab)
  expect costs(tab) == ["Turn 5 cost 2", "Turn 12 cost 11"]
}

// README.md gives this as a limit.
test "a best try whose address is entered again takes a second press to leave" {
  tab = open_after_95_and_37()
  play_best(tab)
  tab.visit("/?evening=1#best")
  tab.click("Go back to turn 5")
  wait(100ms)
  expect tab.is_visible("Your best try")
  expect saved_in(tab) == logbook_after([try_of_95, try_of_95[..4]])
  tab.click("Back to your latest try")
  expect_turn_5(tab)
}

// A try that's under way loses a die only if the player agrees to that.

const agree = "Go back anyway"

// The turn that the page's question says the latest try is on, if it's asking.
fn turn_asked_about(tab: BrowserTab) -> Int? {
  wait(100ms)
  if tab.count(css("dialog")) == 0 { return none }
  List.filled_by(12, i => i + 1).first_where(turn => tab.has_text(css("dialog"), "on turn {turn}."))
    else panic("the question names no turn")
}

fn is_on(tab: BrowserTab, turn: Int, coins: Int) -> Bool {
  wait(100ms)
  tab.is_visible("Turn {turn} of 12") and score(tab)[0] == "{coins}"
}

test "starting over asks first, and then clears the harbor and the hand" {
  tab = open_tab("/?evening=1")
  expect not tab.is_visible("Start over")
  place(tab, 4, "whale")
  tab.click("Pick up the 3")
  tab.click("Start over")
  tab.click("Cancel")
  expect swells_with(tab, ".dot") == [1, 5, 9]
  tab.click("Start over")
  tab.click("Clear the harbor")
  expect swells_with(tab, ".dot").is_empty() and prompt(tab).starts_with("Pick a die.")
}

test "starting a regatta over asks about the regatta" {
  tab = open_tab("/?regatta=1")
  place(tab, 1, "tern")
  tab.click("Start over")
  expect tab.is_visible("Start this regatta over?")
  tab.click("Cancel")
  expect tab.is_visible("Turn 2 of 12")
  for label in ["Start over", "Clear the harbor"] { tab.click(label) }
  expect heading(tab) == "Regatta 1" and tab.is_visible("Turn 1 of 12")
}

test "going back from the best try asks before it replaces a try that's under way" {
  set_time_limit(120s)
  tab = open_with(logbook_after([try_of_95]))
  tab.click("Try again")
  play(tab, try_of_108[..11])
  saved = saved_in(tab)
  play_best(tab)
  tab.click("Go back to turn 5")
  expect turn_asked_about(tab) == 12
  if each(true, false) { tab.click("Cancel") } else { tab.press("escape") }
  expect turn_asked_about(tab) is none and tab.is_visible("Your best try")
  expect tab.is_visible("Stop the chimes") and saved_in(tab) == saved
  tab.click("Back to your latest try")
  expect is_on(tab, 12, 97)
  tab.reload()
  expect is_on(tab, 12, 97)

  play_best(tab)
  for label in ["Go back to turn 5", agree] { tab.click(label) }
  played = Speaker.play.calls.size
  wait(2s)
  expect Speaker.play.calls.size == played
  expect_turn_5(tab)
  tab.reload()
  expect_turn_5(tab)
  tab.click("Logbook")
  expect tab.texts(css("tbody td")) == ["No. 1", "Lightkeeper", "15/16", "95", "106", ""]
}

test "it asks about the best try's own first dice only if some of them would come off" {
  tab = open_with(logbook_after([try_of_95, try_of_95[..6]]))
  play_best(tab)
  tab.click("Go back to turn 5")
  expect turn_asked_about(tab) == 7
  for label in ["Cancel", "Go back to turn 12"] { tab.click(label) }
  expect turn_asked_about(tab) is none and is_on(tab, 12, 95)
}

test "the browser's Back declines" {
  tab = open_with(logbook_after([try_of_95, try_of_108[..11]]))
  play_best(tab)
  tab.click("Go back to turn 5")
  tab.back()
  expect turn_asked_about(tab) is none and is_on(tab, 12, 97)
}

test "a question about starting over can't be answered from the best try" {
  tab = open_with(logbook_after([try_of_95, eleven_moves[..4]]))
  saved = saved_in(tab)
  play_best(tab)
  tab.back()
  tab.click("Start over")
  expect tab.is_visible("Clear the harbor")
  tab.forward()
  expect not tab.is_visible("Clear the harbor")
  expect tab.is_visible("Your best try") and saved_in(tab) == saved
}

test "a try that there's no room to save is asked about too, and outlasts declining" {
  tab = open_with(logbook_after([try_of_95, []]))
  tab.set_storage_full(true)
  play(tab, try_of_108[..5])
  play_best(tab)
  tab.click("Go back to turn 5")
  expect turn_asked_about(tab) == 6
  for label in ["Cancel", "Back to your latest try"] { tab.click(label) }
  expect tab.is_visible("Turn 6 of 12")
  play_best(tab)
  for label in ["Go back to turn 5", agree] { tab.click(label) }
  expect_turn_5(tab)
}

// The latest try has `placed` dice. They're the best try's, but for the one after the first
// `alike`.
test "whatever the latest try is, it's asked about just if it's at stake, and goes only on a yes" {
  set_time_limit(120s)
  (kind, was_missed, kept) = (each(Kind.all), each(false, true), 3)
  (placed, alike) = each((0, 12), (2, 2), (3, 3), (12, 0), (1, 0), (3, 2), (4, 4), (11, 11))
  (slot, best) = (slot_for(kind), if kind is :evening { try_of_37 } else { regatta_try_of_24 })
  saved = logbook_after([best], kind: kind)
  var moves = copy best
  if alike < 12 {
    moves[alike].face = deal(kind, 1).rolls[alike].filter(face => face != moves[alike].face)[0]
  }

  tab = open_with(logbook_with([], over: saved), slot: slot)
  play_best(tab, game: "{kind.name} 1")
  var latest: List<Move> = moves[..placed]
  plant(tab, logbook_with(latest, over: saved), slot: slot, is_heard: not was_missed)
  tab.click("Go back to turn {kept + 1}")

  is_at_stake = 1 <= placed <= 11 and (placed > kept or alike < placed)
  expect turn_asked_about(tab) == if is_at_stake { some(placed + 1) } else { none }
  (agrees, moves_on) = if is_at_stake {
    each((false, false), (true, false), (true, true))
  } else {
    (false, false)
  }

  if is_at_stake {
    if moves_on {
      latest = moves[..placed + 1]
      plant(tab, logbook_with(latest, over: saved), slot: slot, is_heard: not was_missed)
    }

    tab.click(if agrees { agree } else { "Cancel" })
  }

  wait(100ms)
  goes_back = if is_at_stake { agrees and not moves_on } else { not was_missed or placed == 0 }
  if goes_back { latest = best[..kept] }
  expect saved_in(tab, slot: slot) == logbook_with(latest, over: saved)
  expect tab.is_visible("Your best try") == (is_at_stake and not agrees)
  if not tab.is_visible("Your best try") {
    expect tab.is_visible(
      if latest.size < 12 { "Turn {latest.size + 1} of 12" } else { "Try again" }
    )
  }
}

// With other tabs.

test "another tab with the same ending goes back too, and falls silent" {
  (tab, other) = (open_after_95(), open_tab("/?evening=1"))
  wait(3s)
  other.click("Go back to turn 5")
  wait(100ms)
  played = Speaker.play.calls.size
  wait(5s)
  expect Speaker.play.calls.size == played
  expect_turn_5(tab)
}

test "a tab that has missed another's moves catches up, and doesn't go back over them" {
  tab = open_after_95()
  missed = logbook_with(moves_of("1 gull"))
  plant(tab, missed, is_heard: false)
  tab.click("Go back to turn 5")
  expect tab.is_visible("Turn 2 of 12") and saved_in(tab) == missed
}

test "a tab with the latest try's ending follows another that goes back from the best" {
  (tab, other) = (open_after_95_and_37(), open_tab("/?evening=1"))
  play_best(other)
  other.click("Go back to turn 12")
  wait(100ms)
  for each_tab in [tab, other] {
    expect each_tab.is_visible("Turn 12 of 12") and score(each_tab) == ["95", "15/16", "106"]
    expect shows_no_review(each_tab)
  }
}

test "when two tabs go back from the best try, each keeps showing it until its own press" {
  (tab, other) = (open_after_95_and_37(), open_tab("/?evening=1"))
  for each_tab in [tab, other] { play_best(each_tab) }
  other.click("Go back to turn 12")
  wait(100ms)
  expect tab.is_visible("Stop the chimes") and costs(tab).size == 2
  for label in ["Go back to turn 5", "Go back anyway"] { tab.click(label) }
  wait(100ms)
  for each_tab in [tab, other] { expect_turn_5(each_tab) }
}

test "a best try's tab that has missed another's moves saves nothing, and shows what it missed" {
  tab = open_after_95_and_37()
  play_best(tab)
  has_new_best = each(false, true)
  missed = logbook_after([try_of_95, if has_new_best { try_of_106 } else { moves_of("4 whale") }])
  plant(tab, missed, is_heard: false)
  tab.click("Go back to turn 5")
  expect saved_in(tab) == missed
  if has_new_best {
    expect prompt(tab) == "Your best try It took 106 coins from 16/16 boats."
  } else {
    expect tab.is_visible("Turn 2 of 12")
  }
}

test "a tab that has missed a new best try shows it silently, and doesn't ask about the latest" {
  tab = open_after_95_and_37()
  play_best(tab)
  missed = logbook_after([try_of_95, try_of_106, moves_of("1 gull")])
  plant(tab, missed, is_heard: false)
  tab.click("Go back to turn 5")
  played = Speaker.play.calls.size
  wait(2s)
  expect tab.count(css("dialog")) == 0 and Speaker.play.calls.size == played
  expect prompt(tab) == "Your best try It took 106 coins from 16/16 boats."
  expect saved_in(tab) == missed
}

test "it asks about another tab's try, and agreeing saves nothing once that has moved on" {
  set_time_limit(120s)
  (first, second) = (open_with(logbook_after([try_of_95])), open_tab("/?evening=1"))
  first.click("Try again")
  play_best(first)
  play(second, try_of_108[..8])
  expect is_on(second, 9, 71)
  first.click("Go back to turn 5")
  expect turn_asked_about(first) == 9
  place(second, 4, "seal")
  first.click(agree)
  for tab in [first, second] { expect is_on(tab, 10, 81) }
}

test "agreeing to start over doesn't take a die that another tab placed since it was asked" {
  (first, second) = (open_with(logbook_after([try_of_108[..8]])), open_tab("/?evening=1"))
  first.click("Start over")
  place(second, 4, "seal")
  first.click("Clear the harbor")
  for tab in [first, second] { expect is_on(tab, 10, 81) }
}

test "agreeing saves nothing once another tab has finished a better try, which then shows" {
  tab = open_with(logbook_after([try_of_95, eleven_moves]))
  play_best(tab)
  tab.click("Go back to turn 5")
  better = logbook_after([try_of_95, try_of_106])
  plant(tab, better, is_heard: each(true, false))
  tab.click(agree)
  expect tab.is_visible("It took 106 coins from 16/16 boats.") and saved_in(tab) == better
}

// By keys and by finger.

test "the keys alone can go back, and then play on" {
  tab = open_after_95()
  tab_to(tab, "Go back to turn 5")
  tab.press("enter")
  expect_turn_5(tab)
  for key in ["6", "down", "enter"] { tab.press(key) }
  expect swells_with(tab, "#lane-tern .dot") == [13, 19]
}

test "on a phone that's 360 wide, a finger can go back to either of two turns in a row" {
  set_time_limit(120s)
  tab = open_with(logbook_with(try_of_37))
  tab.set_reduced_motion(true)
  tab.resize(360, 740)
  expect not tab.overflows_horizontally(css("html"))
  turn = each(3, 4)
  box = tab.bounding_box("Go back to turn {turn}")
  expect min(box.width, box.height) >= 32.0
    and not tab.overflows_horizontally("Go back to turn {turn}")
  tab.tap("Go back to turn {turn}")
  expect tab.is_visible("Turn {turn} of 12")
}

test "the keys alone can go back from the best try, and then play on" {
  tab = open_after_95_and_37()
  for label in ["Logbook", "Play your best try at evening 1", "Go back to turn 5"] {
    tab_to(tab, label)
    tab.press("enter")
    wait(100ms)
  }

  expect_turn_5(tab)
  for key in ["6", "down", "enter"] { tab.press(key) }
  expect swells_with(tab, "#lane-tern .dot") == [13, 19]
}

test "on a phone, upright or on its side, a finger can go back from the best try" {
  set_time_limit(120s)
  tab = open_after_95_and_37()
  tab.set_reduced_motion(true)
  (width, height) = each((360, 740), (844, 390))
  tab.resize(width, height)
  play_best(tab)
  expect not tab.overflows_horizontally(css("html"))
  tab.tap("Stop the chimes")
  tab.tap("Go back to turn 5")
  wait(100ms)
  expect_turn_5(tab)
}
