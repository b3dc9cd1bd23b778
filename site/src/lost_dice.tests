// A try that's under way loses a die only if the player agrees to that.
import test_tabs { BrowserTab, css, open_tab, wait }
import ./audio/speaker { Speaker }
import ./rules/evening { Kind, deal }
import ./rules/game { Move }
import ./rules/logbook { Logbook }
import ./support/helpers { SilentSpeaker, expect_turn_5, place, play, play_best, score }
import ./support/planting { logbook_after, logbook_with, open_with, plant, saved_in, slot_for }
import ./support/tries {
  eleven_moves, regatta_try_of_24, try_of_106, try_of_108, try_of_37, try_of_95,
}

with test_tabs, Speaker = SilentSpeaker {}

const agree = "Go back anyway"

// The turn that the page's question says the latest try is on, if it's asking.
fn turn_asked_about(tab: BrowserTab) -> Int? {
  wait(100ms)
  if tab.count(css("dialog")) == 0 { return none }
  List.filled_by(12, i => i + 1).first_where(turn => tab.has_text(css("dialog"), "on turn {turn}."))
    else panic("the question names no turn")
}

fn is_on(tab: BrowserTab, turn: Int, coins: Int) -> Bool {
  wait(100ms)
  tab.is_visible("Turn {turn} of 12") and score(tab)[0] == "{coins}"
}

test "going back from the best try asks before it replaces a try that's under way" {
  set_time_limit(120s)
  tab = open_with(logbook_after([try_of_95]))
  tab.click("Try again")
  play(tab, try_of_108[..11])
  saved = saved_in(tab)
  play_best(tab)
  tab.click("Go back to turn 5")
  expect turn_asked_about(tab) == 12
  if each(true, false) { tab.click("Cancel") } else { tab.press("escape") }
  expect turn_asked_about(tab) is none and tab.is_visible("Your best try")
  expect tab.is_visible("Stop the chimes") and saved_in(tab) == saved
  tab.click("Back to your latest try")
  expect is_on(tab, 12, 97)
  tab.reload()
  expect is_on(tab, 12, 97)

  play_best(tab)
  for label in ["Go back to turn 5", agree] { tab.click(label) }
  played = Speaker.play.calls.size
  wait(2s)
  expect Speaker.play.calls.size == played
  expect_turn_5(tab)
  tab.reload()
  expect_turn_5(tab)
  tab.click("Logbook")
  expect tab.texts(css("tbody td")) == ["No. 1", "Lightkeeper", "15/16", "95", "106", ""]
}

test "it asks about the best try's own first dice only if some of them would come off" {
  tab = open_with(logbook_after([try_of_95, try_of_95[..6]]))
  play_best(tab)
  tab.click("Go back to turn 5")
  expect turn_asked_about(tab) == 7
  for label in ["Cancel", "Go back to turn 12"] { tab.click(label) }
  expect turn_asked_about(tab) is none and is_on(tab, 12, 95)
}

test "it asks about another tab's try, and agreeing saves nothing once that has moved on" {
  set_time_limit(120s)
  (first, second) = (open_with(logbook_after([try_of_95])), open_tab("/?evening=1"))
  first.click("Try again")
  play_best(first)
  play(second, try_of_108[..8])
  expect is_on(second, 9, 71)
  first.click("Go back to turn 5")
  expect turn_asked_about(first) == 9
  place(second, 4, "seal")
  first.click(agree)
  for tab in [first, second] { expect is_on(tab, 10, 81) }
}

test "agreeing to start over doesn't take a die that another tab placed since it was asked" {
  (first, second) = (open_with(logbook_after([try_of_108[..8]])), open_tab("/?evening=1"))
  first.click("Start over")
  place(second, 4, "seal")
  first.click("Clear the harbor")
  for tab in [first, second] { expect is_on(tab, 10, 81) }
}

test "agreeing saves nothing once another tab has finished a better try, which then shows" {
  tab = open_with(logbook_after([try_of_95, eleven_moves]))
  play_best(tab)
  tab.click("Go back to turn 5")
  better = logbook_after([try_of_95, try_of_106])
  plant(tab, better, is_heard: each(true, false))
  tab.click(agree)
  expect tab.is_visible("It took 106 coins from 16/16 boats.") and saved_in(tab) == better
}

test "the browser's Back declines" {
  tab = open_with(logbook_after([try_of_95, try_of_108[..11]]))
  play_best(tab)
  tab.click("Go back to turn 5")
  tab.back()
  expect turn_asked_about(tab) is none and is_on(tab, 12, 97)
}

test "a try that there's no room to save is asked about too, and outlasts declining" {
  tab = open_with(logbook_after([try_of_95, []]))
  tab.set_storage_full(true)
  play(tab, try_of_108[..5])
  play_best(tab)
  tab.click("Go back to turn 5")
  expect turn_asked_about(tab) == 6
  for label in ["Cancel", "Back to your latest try"] { tab.click(label) }
  expect tab.is_visible("Turn 6 of 12")
  play_best(tab)
  for label in ["Go back to turn 5", agree] { tab.click(label) }
  expect_turn_5(tab)
}

// The latest try has `placed` dice. They're the best try's, but for the one after the first
// `alike`.
test "whatever the latest try is, it's asked about just if it's at stake, and goes only on a yes" {
  set_time_limit(120s)
  (kind, was_missed, kept) = (each(Kind.all), each(false, true), 3)
  (placed, alike) = each((0, 12), (2, 2), (3, 3), (12, 0), (1, 0), (3, 2), (4, 4), (11, 11))
  (slot, best) = (slot_for(kind), if kind is :evening { try_of_37 } else { regatta_try_of_24 })
  saved = logbook_after([best], kind: kind)
  var moves = copy best
  if alike < 12 {
    moves[alike].face = deal(kind, 1).rolls[alike].filter(face => face != moves[alike].face)[0]
  }

  tab = open_with(logbook_with([], over: saved), slot: slot)
  play_best(tab, game: "{kind.name} 1")
  var latest: List<Move> = moves[..placed]
  plant(tab, logbook_with(latest, over: saved), slot: slot, is_heard: not was_missed)
  tab.click("Go back to turn {kept + 1}")

  is_at_stake = 1 <= placed <= 11 and (placed > kept or alike < placed)
  expect turn_asked_about(tab) == if is_at_stake { some(placed + 1) } else { none }
  (agrees, moves_on) = if is_at_stake {
    each((false, false), (true, false), (true, true))
  } else {
    (false, false)
  }

  if is_at_stake {
    if moves_on {
      latest = moves[..placed + 1]
      plant(tab, logbook_with(latest, over: saved), slot: slot, is_heard: not was_missed)
    }

    tab.click(if agrees { agree } else { "Cancel" })
  }

  wait(100ms)
  goes_back = if is_at_stake { agrees and not moves_on } else { not was_missed or placed == 0 }
  if goes_back { latest = best[..kept] }
  expect saved_in(tab, slot: slot) == logbook_with(latest, over: saved)
  expect tab.is_visible("Your best try") == (is_at_stake and not agrees)
  if not tab.is_visible("Your best try") {
    expect tab.is_visible(
      if latest.size < 12 { "Turn {latest.size + 1} of 12" } else { "Try again" }
    )
  }
}
