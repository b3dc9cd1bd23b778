// Where a finished try's coins went.
import test_tabs { BrowserTab, css, open_tab, wait }
import ./audio/speaker { Speaker }
import ./helpers {
  Ear, begin_turn, eleven_moves, moves_of, open_after, open_at_last_turn, place, prompt, score,
}

with test_tabs, Speaker = Ear {}

fn costs(tab: BrowserTab) -> List<Text> { tab.texts(css(".cost b")) }

fn review(tab: BrowserTab) -> Text { tab.texts(css("#review")).join("") }

fn shows_no_review(tab: BrowserTab) -> Bool {
  review(tab) == "" and tab.count(css(".cost, .costly-turn")) == 0
}

fn open_after_95() -> BrowserTab {
  tab = open_at_last_turn()
  place(tab, 5, "gull")
  tab
}

const try_of_37 = "4 whale, 3 puffin, 6 seal, 6 tern, 2 gull, 6 whale, 1 puffin, 3 seal, 1 gull, 6 whale, 1 tern, 3 seal"

test "the ending gives the most, and the chart marks the turns that cost some" {
  tab = open_after_95()
  expect prompt(tab).starts_with("Lightkeeper") and score(tab) == ["95", "15/16", "106"]
  expect review(tab)
    == "These rolls allowed 108 coins at most. Turns 5 and 12 cost you 13, as the chart shows."
  expect costs(tab) == ["Turn 5 cost 2", "Turn 12 cost 11"]
}

test "a try that takes the target may still have cost some" {
  tab = open_at_last_turn()
  place(tab, 5, "tern")
  expect prompt(tab).starts_with("Harbormaster") and score(tab) == ["106", "16/16", "106"]
  expect review(tab)
    == "These rolls allowed 108 coins at most. Turn 5 cost you 2, as the chart shows."
  expect costs(tab) == ["Turn 5 cost 2"]
}

test "a turn is charged for what it ruled out, even if those boats pass much later" {
  tab = open_after(moves_of(try_of_37))
  expect score(tab)[0] == "37"
  expect costs(tab)
    == ["Turn 3 cost 21", "Turn 4 cost 35", "Turn 5 cost 3", "Turn 8 cost 8", "Turn 11 cost 4"]
}

test "a try that serves every boat may have cost some too" {
  tab = open_after(moves_of("1 whale") + eleven_moves[1..] + moves_of("5 tern"))
  expect score(tab)[..2] == ["100", "16/16"] and costs(tab) == ["Turn 1 cost 6", "Turn 5 cost 2"]
}

test "the costs show only with the latest try's ending" {
  tab = open_at_last_turn()
  expect shows_no_review(tab)
  begin_turn(tab, 5, "gull")
  wait(1s)
  expect shows_no_review(tab)
  wait(1s)
  for (there, back) in [
    (["Harbormaster's dice"][..], "Harbormaster's dice"),
    (["Logbook", "Play your best try at evening 1"][..], "Back to your latest try"),
  ] {
    expect costs(tab).size == 2
    for label in there { tab.click(label) }
    expect shows_no_review(tab)
    tab.click(back)
  }

  expect costs(tab).size == 2
  tab.click("Try again")
  expect shows_no_review(tab)
}

test "each cost is drawn under its own turn" {
  set_time_limit(120s)
  tab = open_after_95()
  swells = tab.bounding_boxes(css(".ruler .chart-track span"))
  for mark in [".cost", ".costly-turn"] {
    boxes = tab.bounding_boxes(css(mark))
    expect boxes.size == 2
    for i, first in [13, 34] {
      expect (boxes[i].x + boxes[i].width / 2.0 - swells[first].x - swells[first].width / 2.0).abs()
        < 1.0
    }
  }
}
