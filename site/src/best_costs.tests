// Where a best try's coins went, and working on from one of its turns.
import test_tabs { BoundingBox, BrowserTab, css, open_tab, wait }
import ./audio/speaker { Speaker }
import ./support/helpers {
  SilentSpeaker, costs, expect_turn_5, open_after_95_and_37, place, play, play_best, prompt, review,
  score,
}
import ./support/planting { logbook_after, old_logbook, open_with, plant }
import ./support/tries { eleven_moves, regatta_try_of_24, try_of_37, try_of_95 }

with test_tabs, Speaker = SilentSpeaker {}

test "the best try and the latest each show their own costs" {
  set_time_limit(120s)
  tab = open_tab("/?evening=1")
  play(tab, try_of_95)
  tab.click("Try again")
  play(tab, try_of_37)
  if each(false, true) { tab.click("Harbormaster's dice") }
  play_best(tab)
  expect prompt(tab) == "Your best try It took 95 coins from 15/16 boats."
  expect review(tab)
    == "These rolls allowed 108 coins at most. Turns 5 and 12 cost you 13, as the chart shows."
  expect costs(tab) == ["Turn 5 cost 2", "Turn 12 cost 11"] and tab.count(css(".costly-turn")) == 2
  tab.click("Back to your latest try")
  expect score(tab)[0] == "37"
  expect costs(tab)
    == ["Turn 3 cost 21", "Turn 4 cost 35", "Turn 5 cost 3", "Turn 8 cost 8", "Turn 11 cost 4"]
}

test "a regatta's best try leads to the regatta, even from an evening's address that names it" {
  set_time_limit(120s)
  tab = open_tab("/?regatta=1")
  play(tab, regatta_try_of_24)
  tab.visit(each("/?evening=1&regatta=1", "/?evening=x&regatta=1"))
  play_best(tab, game: "regatta 1")
  tab.click(each("Go back to turn 7", "Back to your latest try"))
  expect tab.address() == "/?regatta=1"
}

test "an old best score with no dice has no costs, even at the best try's address" {
  tab = open_with(old_logbook(eleven_moves[..4], 15, 95), slot: :old_version)
  tab.visit("/?evening=1#best")
  expect_turn_5(tab)
}

// Whether a mark lies wholly in the part of the chart that shows, clear of the rows' heads.
fn is_in_view(tab: BrowserTab, mark: BoundingBox) -> Bool {
  (chart, head) = (tab.bounding_box(css("#chart")), tab.bounding_box(css(".ruler .chart-head")))
  mark.x >= head.x + head.width - 0.5 and mark.x + mark.width <= chart.x + chart.width
}

fn shows_cost_of(tab: BrowserTab, turn: Int) -> Bool {
  wait(100ms)
  at = costs(tab).find_where(cost => cost.starts_with("Turn {turn} ")) else panic("it isn't marked")
  is_in_view(tab, tab.bounding_boxes(css(".cost b"))[at])
    and is_in_view(tab, tab.bounding_box("Go back to turn {turn}"))
}

fn narrow(tab: BrowserTab) {
  tab.set_reduced_motion(true)
  tab.resize(360, 740)
  wait(100ms)
}

fn scroll_away(tab: BrowserTab, pixels: F64) {
  tab.scroll_by(css("#chart"), pixels, 0)
  wait(100ms)
}

test "on a phone, the chart follows the chimes and then rests on the costliest turn" {
  set_time_limit(120s)
  tab = open_with(logbook_after([try_of_95, try_of_37[..11]]))
  narrow(tab)
  place(tab, 3, "seal")
  expect shows_cost_of(tab, 4)
  wait(14s)
  expect is_in_view(tab, tab.bounding_box(css(".playhead"))) and not shows_cost_of(tab, 4)
  wait(5s)
  expect tab.is_visible("Play the chimes") and shows_cost_of(tab, 4)
  tab.reload()
  expect shows_cost_of(tab, 4)

  scroll_away(tab, 400.0)
  for label in ["Play the chimes", "Stop the chimes"] { tab.click(label) }
  expect shows_cost_of(tab, 4)
  play_best(tab)
  tab.click("Stop the chimes")
  expect shows_cost_of(tab, 12) and not shows_cost_of(tab, 5)
  tab.click("Back to your latest try")
  expect shows_cost_of(tab, 4)
}

test "chimes that are stopped before they begin also bring the costliest turn back" {
  set_time_limit(120s)
  tab = open_with(logbook_after([try_of_37[..11]]))
  narrow(tab)
  place(tab, 3, "seal")
  scroll_away(tab, 400.0)
  expect not shows_cost_of(tab, 4)
  tab.click("Stop the chimes")
  expect shows_cost_of(tab, 4)
}

test "the player can scroll away from the costliest turn, until the costs next appear" {
  set_time_limit(120s)
  tab = open_after_95_and_37()
  narrow(tab)
  expect shows_cost_of(tab, 4)
  scroll_away(tab, 200.0)
  left = tab.bounding_box(css(".sheet")).x
  tab.resize(360, 700)
  for label in ["Mute", "Logbook", "Close", "Harbormaster's dice"] { tab.click(label) }
  wait(5s)
  expect tab.bounding_box(css(".sheet")).x == left
  tab.click("Harbormaster's dice")
  expect shows_cost_of(tab, 4)
}

test "another tab's moves don't move the chart of a best try, and the way out shows the open turn" {
  set_time_limit(120s)
  tab = open_with(logbook_after([try_of_37]))
  narrow(tab)
  play_best(tab)
  tab.click("Stop the chimes")
  expect shows_cost_of(tab, 4)
  scroll_away(tab, -200.0)
  left = tab.bounding_box(css(".sheet")).x
  plant(tab, logbook_after([try_of_37, eleven_moves]))
  wait(100ms)
  expect tab.bounding_box(css(".sheet")).x == left
  if each(true, false) {
    tab.click("Back to your latest try")
  } else {
    for label in ["Go back to turn 11", "Go back anyway"] { tab.click(label) }
  }

  wait(100ms)
  expect is_in_view(tab, tab.bounding_box(css(".this-turn")))
}

test "the rules say that a best try shows its costs" {
  tab = open_tab("/?evening=1")
  tab.click("How to play")
  expect tab.has_text(css("dialog"), "the same when you play your best try from the logbook.")
}
