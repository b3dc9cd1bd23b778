// Where a best try's coins went, and working on from one of its turns.
import test_tabs { BoundingBox, BrowserTab, css, open_tab, wait }
import ./audio/speaker { Speaker }
import ./rules/logbook { Logbook }
import ./support/helpers {
  SilentSpeaker, costs, dice_in_tray, expect_turn_5, place, play, play_best, prompt, review, score,
  shows_no_review, swells_with, tab_to,
}
import ./support/planting { logbook_after, old_logbook, open_with, plant, saved_in }
import ./support/tries {
  eleven_moves, moves_of, regatta_try_of_24, try_of_106, try_of_108, try_of_37, try_of_95,
}

with test_tabs, Speaker = SilentSpeaker {}

fn open_after_95_and_37() -> BrowserTab { open_with(logbook_after([try_of_95, try_of_37])) }

test "the best try and the latest each show their own costs" {
  set_time_limit(120s)
  tab = open_tab("/?evening=1")
  play(tab, try_of_95)
  tab.click("Try again")
  play(tab, try_of_37)
  if each(false, true) { tab.click("Harbormaster's dice") }
  play_best(tab)
  expect prompt(tab) == "Your best try It took 95 coins from 15/16 boats."
  expect review(tab)
    == "These rolls allowed 108 coins at most. Turns 5 and 12 cost you 13, as the chart shows."
  expect costs(tab) == ["Turn 5 cost 2", "Turn 12 cost 11"] and tab.count(css(".costly-turn")) == 2
  tab.click("Back to your latest try")
  expect score(tab)[0] == "37"
  expect costs(tab)
    == ["Turn 3 cost 21", "Turn 4 cost 35", "Turn 5 cost 3", "Turn 8 cost 8", "Turn 11 cost 4"]
}

test "going back from the best try silently opens its turn, and can lead to a perfect best" {
  set_time_limit(120s)
  tab = open_after_95_and_37()
  play_best(tab)
  wait(3s)
  expect tab.is_visible("Stop the chimes")
  played = Speaker.play.calls.size
  tab.click("Go back to turn 5")
  wait(20s)
  expect Speaker.play.calls.size == played and tab.address() == "/?evening=1"
  expect_turn_5(tab)
  tab.reload()
  expect_turn_5(tab)
  tab.click("Logbook")
  expect tab.texts(css("tbody td")) == ["No. 1", "Lightkeeper", "15/16", "95", "106", ""]
  tab.click("Close")

  play(tab, try_of_108[4..])
  play_best(tab)
  expect prompt(tab) == "Your best try It took 108 coins from 14/16 boats."
  expect review(tab) == "These rolls allowed 108 coins at most, so your try was perfect."
  expect not tab.has_text(css("main"), "Go back")
}

test "the best try can be gone back into, however little of the latest has been played" {
  tab = open_with(logbook_after([try_of_95]))
  tab.click("Try again")
  is_under_way = each(false, true)
  if is_under_way { place(tab, 1, "gull") }
  play_best(tab)
  tab.click("Go back to turn 12")
  if is_under_way { tab.click("Go back anyway") }
  expect score(tab) == ["95", "15/16", "106"] and dice_in_tray(tab) == [1, 3, 5]
  expect saved_in(tab) == logbook_after([try_of_95, eleven_moves])
  place(tab, 5, "tern")
  play_best(tab)
  expect prompt(tab) == "Your best try It took 106 coins from 16/16 boats."
  expect costs(tab) == ["Turn 5 cost 2"]
}

test "a regatta's best try leads back to its own turn from an evening, which is left alone" {
  set_time_limit(120s)
  tab = open_after_95_and_37()
  evenings = saved_in(tab)
  tab.click("Go to regatta 1")
  play(tab, regatta_try_of_24)
  for label in ["Try again", "Go to evening 1"] { tab.click(label) }
  play_best(tab, game: "regatta 1")
  expect prompt(tab).starts_with("Your best try It took 24 coins")
  expect review(tab).starts_with("These rolls allowed 75 coins at most.")
  expect costs(tab) == [(1, 6), (2, 7), (3, 3), (4, 6), (6, 4), (7, 13), (8, 5), (10, 7)].map(
    ((turn, coins)) => "Turn {turn} cost {coins}"
  )
  tab.click("Go back to turn 7")
  expect tab.address() == "/?regatta=1" and tab.is_visible("Turn 7 of 12")
  expect score(tab) == ["11", "3/23", "75"] and dice_in_tray(tab) == [1, 4, 5]
  expect saved_in(tab) == evenings
}

test "a regatta's best try leads to the regatta, even from an evening's address that names it" {
  set_time_limit(120s)
  tab = open_tab("/?regatta=1")
  play(tab, regatta_try_of_24)
  tab.visit(each("/?evening=1&regatta=1", "/?evening=x&regatta=1"))
  play_best(tab, game: "regatta 1")
  tab.click(each("Go back to turn 7", "Back to your latest try"))
  expect tab.address() == "/?regatta=1"
}

test "a tab with the latest try's ending follows another that goes back from the best" {
  (tab, other) = (open_after_95_and_37(), open_tab("/?evening=1"))
  play_best(other)
  other.click("Go back to turn 12")
  wait(100ms)
  for each_tab in [tab, other] {
    expect each_tab.is_visible("Turn 12 of 12") and score(each_tab) == ["95", "15/16", "106"]
    expect shows_no_review(each_tab)
  }
}

test "when two tabs go back from the best try, each keeps showing it until its own press" {
  (tab, other) = (open_after_95_and_37(), open_tab("/?evening=1"))
  for each_tab in [tab, other] { play_best(each_tab) }
  other.click("Go back to turn 12")
  wait(100ms)
  expect tab.is_visible("Stop the chimes") and costs(tab).size == 2
  for label in ["Go back to turn 5", "Go back anyway"] { tab.click(label) }
  wait(100ms)
  for each_tab in [tab, other] { expect_turn_5(each_tab) }
}

test "a best try's tab that has missed another's moves saves nothing, and shows what it missed" {
  tab = open_after_95_and_37()
  play_best(tab)
  has_new_best = each(false, true)
  missed = logbook_after([try_of_95, if has_new_best { try_of_106 } else { moves_of("4 whale") }])
  plant(tab, missed, is_heard: false)
  tab.click("Go back to turn 5")
  expect saved_in(tab) == missed
  if has_new_best {
    expect prompt(tab) == "Your best try It took 106 coins from 16/16 boats."
  } else {
    expect tab.is_visible("Turn 2 of 12")
  }
}

test "going back from an old save's only finished game keeps it as the best try" {
  tab = open_with(old_logbook(try_of_95, 15, 95), slot: :old_version)
  play_best(tab)
  tab.click("Go back to turn 5")
  expect_turn_5(tab)
  play_best(tab)
  expect costs(tab) == ["Turn 5 cost 2", "Turn 12 cost 11"]
}

test "an old best score with no dice has no costs, even at the best try's address" {
  tab = open_with(old_logbook(eleven_moves[..4], 15, 95), slot: :old_version)
  tab.visit("/?evening=1#best")
  expect_turn_5(tab)
}

test "a question about starting over can't be answered from the best try" {
  tab = open_with(logbook_after([try_of_95, eleven_moves[..4]]))
  saved = saved_in(tab)
  play_best(tab)
  tab.back()
  tab.click("Start over")
  expect tab.is_visible("Clear the harbor")
  tab.forward()
  expect not tab.is_visible("Clear the harbor")
  expect tab.is_visible("Your best try") and saved_in(tab) == saved
}

test "the keys alone can go back from the best try, and then play on" {
  tab = open_after_95_and_37()
  for label in ["Logbook", "Play your best try at evening 1", "Go back to turn 5"] {
    tab_to(tab, label)
    tab.press("enter")
    wait(100ms)
  }

  expect_turn_5(tab)
  for key in ["6", "down", "enter"] { tab.press(key) }
  expect swells_with(tab, "#lane-tern .dot") == [13, 19]
}

test "on a phone, upright or on its side, a finger can go back from the best try" {
  set_time_limit(120s)
  tab = open_after_95_and_37()
  tab.set_reduced_motion(true)
  (width, height) = each((360, 740), (844, 390))
  tab.resize(width, height)
  play_best(tab)
  expect not tab.overflows_horizontally(css("html"))
  tab.tap("Stop the chimes")
  tab.tap("Go back to turn 5")
  wait(100ms)
  expect_turn_5(tab)
}

// Whether a mark lies wholly in the part of the chart that shows, clear of the rows' heads.
fn is_in_view(tab: BrowserTab, mark: BoundingBox) -> Bool {
  (chart, head) = (tab.bounding_box(css("#chart")), tab.bounding_box(css(".ruler .chart-head")))
  mark.x >= head.x + head.width - 0.5 and mark.x + mark.width <= chart.x + chart.width
}

fn shows_cost_of(tab: BrowserTab, turn: Int) -> Bool {
  wait(100ms)
  at = costs(tab).find_where(cost => cost.starts_with("Turn {turn} ")) else panic("it isn't marked")
  is_in_view(tab, tab.bounding_boxes(css(".cost b"))[at])
    and is_in_view(tab, tab.bounding_box("Go back to turn {turn}"))
}

fn narrow(tab: BrowserTab) {
  tab.set_reduced_motion(true)
  tab.resize(360, 740)
  wait(100ms)
}

fn scroll_away(tab: BrowserTab, pixels: F64) {
  tab.scroll_by(css("#chart"), pixels, 0)
  wait(100ms)
}

test "on a phone, the chart follows the chimes and then rests on the costliest turn" {
  set_time_limit(120s)
  tab = open_with(logbook_after([try_of_95, try_of_37[..11]]))
  narrow(tab)
  place(tab, 3, "seal")
  expect shows_cost_of(tab, 4)
  wait(14s)
  expect is_in_view(tab, tab.bounding_box(css(".playhead"))) and not shows_cost_of(tab, 4)
  wait(5s)
  expect tab.is_visible("Play the chimes") and shows_cost_of(tab, 4)
  tab.reload()
  expect shows_cost_of(tab, 4)

  scroll_away(tab, 400.0)
  for label in ["Play the chimes", "Stop the chimes"] { tab.click(label) }
  expect shows_cost_of(tab, 4)
  play_best(tab)
  tab.click("Stop the chimes")
  expect shows_cost_of(tab, 12) and not shows_cost_of(tab, 5)
  tab.click("Back to your latest try")
  expect shows_cost_of(tab, 4)
}

test "chimes that are stopped before they begin also bring the costliest turn back" {
  set_time_limit(120s)
  tab = open_with(logbook_after([try_of_37[..11]]))
  narrow(tab)
  place(tab, 3, "seal")
  scroll_away(tab, 400.0)
  expect not shows_cost_of(tab, 4)
  tab.click("Stop the chimes")
  expect shows_cost_of(tab, 4)
}

test "the player can scroll away from the costliest turn, until the costs next appear" {
  set_time_limit(120s)
  tab = open_after_95_and_37()
  narrow(tab)
  expect shows_cost_of(tab, 4)
  scroll_away(tab, 200.0)
  left = tab.bounding_box(css(".sheet")).x
  tab.resize(360, 700)
  for label in ["Mute", "Logbook", "Close", "Harbormaster's dice"] { tab.click(label) }
  wait(5s)
  expect tab.bounding_box(css(".sheet")).x == left
  tab.click("Harbormaster's dice")
  expect shows_cost_of(tab, 4)
}

test "another tab's moves don't move the chart of a best try, and the way out shows the open turn" {
  set_time_limit(120s)
  tab = open_with(logbook_after([try_of_37]))
  narrow(tab)
  play_best(tab)
  tab.click("Stop the chimes")
  expect shows_cost_of(tab, 4)
  scroll_away(tab, -200.0)
  left = tab.bounding_box(css(".sheet")).x
  plant(tab, logbook_after([try_of_37, eleven_moves]))
  wait(100ms)
  expect tab.bounding_box(css(".sheet")).x == left
  if each(true, false) {
    tab.click("Back to your latest try")
  } else {
    for label in ["Go back to turn 11", "Go back anyway"] { tab.click(label) }
  }

  wait(100ms)
  expect is_in_view(tab, tab.bounding_box(css(".this-turn")))
}

test "the rules say that a best try shows its costs" {
  tab = open_tab("/?evening=1")
  tab.click("How to play")
  expect tab.has_text(css("dialog"), "the same when you play your best try from the logbook.")
}

test "a tab that has missed a new best try shows it silently, and doesn't ask about the latest" {
  tab = open_after_95_and_37()
  play_best(tab)
  missed = logbook_after([try_of_95, try_of_106, moves_of("1 gull")])
  plant(tab, missed, is_heard: false)
  tab.click("Go back to turn 5")
  played = Speaker.play.calls.size
  wait(2s)
  expect tab.count(css("dialog")) == 0 and Speaker.play.calls.size == played
  expect prompt(tab) == "Your best try It took 106 coins from 16/16 boats."
  expect saved_in(tab) == missed
}

// README.md gives this as a limit.
test "a best try whose address is entered again takes a second press to leave" {
  tab = open_after_95_and_37()
  play_best(tab)
  tab.visit("/?evening=1#best")
  tab.click("Go back to turn 5")
  wait(100ms)
  expect tab.is_visible("Your best try")
  expect saved_in(tab) == logbook_after([try_of_95, try_of_95[..4]])
  tab.click("Back to your latest try")
  expect_turn_5(tab)
}
