import test_tabs { BrowserTab, css, open_tab }
import ../audio/speaker { Speaker }
import ../support/helpers { SilentSpeaker, dice_in_tray, heading, place, prompt, score }

with test_tabs, Speaker = SilentSpeaker {}

// The pips on the three dice that the chart shows for a turn.
fn roll_shown(tab: BrowserTab, turn: Int) -> List<Int> {
  [1, 2, 3].map(die => tab.count(css(".roll:nth-child({turn}) > :nth-child({die}) .pip")))
}

test "all twelve rolls show from the start, and each turn offers the one that was shown" {
  set_time_limit(120s)
  tab = open_tab("/?regatta=1")
  expect heading(tab) == "Regatta 1" and score(tab) == ["0", "0/23", "75"]
  expect tab.count(css(".passage.waiting")) + tab.count(css(".passage.lost")) == 23
  expect tab.name_of(css(".roll:nth-child(2)")) == "Turn 2 rolls 1, 2 and 5."
  shown = List.filled_by(12, i => roll_shown(tab, i + 1))
  for i, roll in shown {
    expect dice_in_tray(tab) == roll
    place(tab, roll[0], ["tern", "gull", "puffin", "seal"][i % 4])
  }

  expect tab.is_visible("Try again")
}

test "each roll is drawn over its own turn, and each line still reaches its hoops" {
  set_time_limit(120s)
  tab = open_tab("/?regatta=1")
  tab.resize(each(360, 1366), 768)
  swells = tab.bounding_boxes(css(".ruler .chart-track span"))
  for i, roll in tab.bounding_boxes(css(".roll")) {
    middle = swells[3 * i + 1]
    expect (roll.x + roll.width / 2.0 - middle.x - middle.width / 2.0).abs() < 1.0
  }

  lines = tab.bounding_boxes(css(".line"))
  for hoop in tab.bounding_boxes(css(".hoop")) { expect lines.any(line => line.overlaps(hoop)) }
}

test "a regatta's marks, and a trial's lost boats, take no account of the rolls to come" {
  tab = open_tab("/?regatta=8")
  tab.click("Pick up the 3")
  tab.hover(css("#lane-seal"))
  expect prompt(tab).starts_with("This helps 1 boat and loses 1 boat.")
  place(tab, 3, "seal")

  // This boat now needs a 1 in turn 2.
  expect tab.name_of(css(".passage[data-swell='5']")).starts_with("The skiff on swell 5 ")
  expect tab.texts(css(".passage[data-swell='5'] .fare")) == ["?"]
  expect tab.is_visible("Turn 2 of 12") and roll_shown(tab, 2) == [2, 3, 6]
}
