// Where a finished try's coins went.
import test_tabs { BrowserTab, css, open_tab, wait }
import ./audio/speaker { Speaker }
import ./rules/logbook { Logbook }
import ./rules/swells { Turn }
import ./support/helpers {
  SilentSpeaker, begin_turn, costs, expect_turn_5, open_at_last_turn, place, play, prompt, review,
  score, shows_no_review, swells_with, tab_to,
}
import ./support/planting { logbook_with, open_with, plant, saved_in }
import ./support/tries { moves_of, try_of_100, try_of_108, try_of_37 }

with test_tabs, Speaker = SilentSpeaker {}

fn open_after_95() -> BrowserTab {
  tab = open_at_last_turn()
  place(tab, 5, "gull")
  tab
}

test "the ending gives the most, and the chart marks the turns that cost some" {
  tab = open_after_95()
  expect prompt(tab).starts_with("Lightkeeper") and score(tab) == ["95", "15/16", "106"]
  expect review(tab)
    == "These rolls allowed 108 coins at most. Turns 5 and 12 cost you 13, as the chart shows."
  expect costs(tab) == ["Turn 5 cost 2", "Turn 12 cost 11"]
}

test "a try that takes the target may still have cost some" {
  tab = open_at_last_turn()
  place(tab, 5, "tern")
  expect prompt(tab).starts_with("Harbormaster") and score(tab) == ["106", "16/16", "106"]
  expect review(tab)
    == "These rolls allowed 108 coins at most. Turn 5 cost you 2, as the chart shows."
  expect costs(tab) == ["Turn 5 cost 2"]
}

test "a turn is charged for what it ruled out, even if those boats pass much later" {
  tab = open_with(logbook_with(try_of_37))
  expect score(tab)[0] == "37"
  expect costs(tab)
    == ["Turn 3 cost 21", "Turn 4 cost 35", "Turn 5 cost 3", "Turn 8 cost 8", "Turn 11 cost 4"]
}

test "a try that serves every boat may have cost some too" {
  tab = open_with(logbook_with(try_of_100))
  expect score(tab)[..2] == ["100", "16/16"] and costs(tab) == ["Turn 1 cost 6", "Turn 5 cost 2"]
}

test "the costs don't show during a try, or over the harbormaster's dice" {
  tab = open_at_last_turn()
  expect shows_no_review(tab)
  begin_turn(tab, 5, "gull")
  wait(1s)
  expect shows_no_review(tab)
  wait(1s)
  expect costs(tab).size == 2
  tab.click("Harbormaster's dice")
  expect shows_no_review(tab)
  tab.click("Harbormaster's dice")
  expect costs(tab).size == 2
  tab.click("Try again")
  expect shows_no_review(tab)
}

test "each cost is drawn under its own turn" {
  set_time_limit(120s)
  tab = open_after_95()
  swells = tab.bounding_boxes(css(".ruler .chart-track span"))
  for mark in [".cost", ".costly-turn"] {
    boxes = tab.bounding_boxes(css(mark))
    expect boxes.size == 2
    for i, first in [13, 34] {
      expect (boxes[i].x + boxes[i].width / 2.0 - swells[first].x - swells[first].width / 2.0).abs()
        < 1.0
    }
  }
}

test "going back opens that turn and keeps the best try, which the new one may then beat" {
  set_time_limit(120s)
  tab = open_after_95()
  tab.click("Go back to turn 5")
  expect_turn_5(tab)
  tab.reload()
  expect_turn_5(tab)
  tab.click("Logbook")
  expect tab.texts(css("tbody td")) == ["No. 1", "Lightkeeper", "15/16", "95", "106", ""]
  tab.click("Play your best try at evening 1")
  expect prompt(tab) == "Your best try It took 95 coins from 15/16 boats."
  tab.click("Back to your latest try")

  play(tab, try_of_108[4..])

  expect prompt(tab).starts_with("Legend of the Sound") and score(tab) == ["108", "14/16", "106"]
  expect review(tab) == "These rolls allowed 108 coins at most, so your try was perfect."
  expect not tab.has_text(css("main"), "Go back")
  for label in ["Logbook", "Play your best try at evening 1"] { tab.click(label) }
  expect prompt(tab) == "Your best try It took 108 coins from 14/16 boats."
}

test "going back to turn 1 gives an empty harbor" {
  tab = open_with(logbook_with(try_of_100))
  tab.click("Go back to turn 1")
  expect tab.is_visible("Turn 1 of 12") and tab.count(css(".dot")) == 0
  expect score(tab) == ["0", "0/16", "106"]
}

test "going back is silent, whether the chimes are about to play or are playing" {
  tab = open_after_95()
  wait(each(0s, 5s))
  expect tab.is_visible("Stop the chimes")
  (played, turn) = (Speaker.play.calls.size, each(5, 12))
  tab.click("Go back to turn {turn}")
  wait(20s)
  expect Speaker.play.calls.size == played and tab.is_visible("Turn {turn} of 12")
}

test "another tab with the same ending goes back too, and falls silent" {
  (tab, other) = (open_after_95(), open_tab("/?evening=1"))
  wait(3s)
  other.click("Go back to turn 5")
  wait(100ms)
  played = Speaker.play.calls.size
  wait(5s)
  expect Speaker.play.calls.size == played
  expect_turn_5(tab)
}

test "a tab that has missed another's moves catches up, and doesn't go back over them" {
  tab = open_after_95()
  missed = logbook_with(moves_of("1 gull"))
  plant(tab, missed, is_heard: false)
  tab.click("Go back to turn 5")
  expect tab.is_visible("Turn 2 of 12") and saved_in(tab) == missed
}

test "the keys alone can go back, and then play on" {
  tab = open_after_95()
  tab_to(tab, "Go back to turn 5")
  tab.press("enter")
  expect_turn_5(tab)
  for key in ["6", "down", "enter"] { tab.press(key) }
  expect swells_with(tab, "#lane-tern .dot") == [13, 19]
}

test "on a phone that's 360 wide, a finger can go back to either of two turns in a row" {
  set_time_limit(120s)
  tab = open_with(logbook_with(try_of_37))
  tab.set_reduced_motion(true)
  tab.resize(360, 740)
  expect not tab.overflows_horizontally(css("html"))
  turn = each(3, 4)
  box = tab.bounding_box("Go back to turn {turn}")
  expect min(box.width, box.height) >= 32.0
    and not tab.overflows_horizontally("Go back to turn {turn}")
  tab.tap("Go back to turn {turn}")
  expect tab.is_visible("Turn {turn} of 12")
}
