// Where a finished try's coins went.
import test_tabs { css, open_tab, wait }
import ../audio/speaker { Speaker }
import ../support/helpers {
  SilentSpeaker, begin_turn, costs, expect_turn_5, open_after_95, open_at_last_turn, place, play,
  play_best, prompt, review, score, shows_no_review,
}
import ../support/planting { logbook_with, old_logbook, open_with }
import ../support/tries { eleven_moves, try_of_100, try_of_37, try_of_95 }

with test_tabs, Speaker = SilentSpeaker {}

test "the ending gives the most, and the chart marks the turns that cost some" {
  tab = open_after_95()
  expect prompt(tab).starts_with("Lightkeeper") and score(tab) == ["95", "15/16", "106"]
  expect review(tab)
    == "These rolls allowed 108 coins at most. Turns 5 and 12 cost you 13, as the chart shows."
  expect costs(tab) == ["Turn 5 cost 2", "Turn 12 cost 11"]
}

test "a try that takes the target may still have cost some" {
  tab = open_at_last_turn()
  place(tab, 5, "tern")
  expect prompt(tab).starts_with("Harbormaster") and score(tab) == ["106", "16/16", "106"]
  expect review(tab)
    == "These rolls allowed 108 coins at most. Turn 5 cost you 2, as the chart shows."
  expect costs(tab) == ["Turn 5 cost 2"]
}

test "a turn is charged for what it ruled out, even if those boats pass much later" {
  tab = open_with(logbook_with(try_of_37))
  expect score(tab)[0] == "37"
  expect costs(tab)
    == ["Turn 3 cost 21", "Turn 4 cost 35", "Turn 5 cost 3", "Turn 8 cost 8", "Turn 11 cost 4"]
}

test "a try that serves every boat may have cost some too" {
  tab = open_with(logbook_with(try_of_100))
  expect score(tab)[..2] == ["100", "16/16"] and costs(tab) == ["Turn 1 cost 6", "Turn 5 cost 2"]
}

test "the costs don't show during a try, or over the harbormaster's dice" {
  tab = open_at_last_turn()
  expect shows_no_review(tab)
  begin_turn(tab, 5, "gull")
  wait(1s)
  expect shows_no_review(tab)
  wait(1s)
  expect costs(tab).size == 2
  tab.click("Harbormaster's dice")
  expect shows_no_review(tab)
  tab.click("Harbormaster's dice")
  expect costs(tab).size == 2
  tab.click("Try again")
  expect shows_no_review(tab)
}

test "each cost is drawn under its own turn" {
  set_time_limit(120s)
  tab = open_after_95()
  swells = tab.bounding_boxes(css(".ruler .chart-track span"))
  for mark in [".cost", ".costly-turn"] {
    boxes = tab.bounding_boxes(css(mark))
    expect boxes.size == 2
    for i, first in [13, 34] {
      expect (boxes[i].x + boxes[i].width / 2.0 - swells[first].x - swells[first].width / 2.0).abs()
        < 1.0
    }
  }
}

test "the best try and the latest each show their own costs" {
  set_time_limit(120s)
  tab = open_tab("/?evening=1")
  play(tab, try_of_95)
  tab.click("Try again")
  play(tab, try_of_37)
  if each(false, true) { tab.click("Harbormaster's dice") }
  play_best(tab)
  expect prompt(tab) == "Your best try It took 95 coins from 15/16 boats."
  expect review(tab)
    == "These rolls allowed 108 coins at most. Turns 5 and 12 cost you 13, as the chart shows."
  expect costs(tab) == ["Turn 5 cost 2", "Turn 12 cost 11"] and tab.count(css(".costly-turn")) == 2
  tab.click("Back to your latest try")
  expect score(tab)[0] == "37"
  expect costs(tab)
    == ["Turn 3 cost 21", "Turn 4 cost 35", "Turn 5 cost 3", "Turn 8 cost 8", "Turn 11 cost 4"]
}

test "an old best score with no dice has no costs, even at the best try's address" {
  tab = open_with(old_logbook(eleven_moves[..4], 15, 95), slot: :old_version)
  tab.visit("/?evening=1#best")
  expect_turn_5(tab)
}
