import test_tabs { css, open_tab, wait }
import ./support/helpers { SilentSpeaker, begin_turn, place, prompt, score, swells_with }

with test_tabs, Speaker = SilentSpeaker {}

test "the chart has every boat, and a hoop for each bell that it listens for" {
  tab = open_tab("/?evening=1")
  expect swells_with(tab, ".passage.waiting")
    == [1, 5, 7, 10, 13, 16, 19, 21, 22, 23, 25, 26, 28, 29, 33, 34]
  expect swells_with(tab, "#lane-gull .hoop") == [10, 16, 22, 26]
  expect swells_with(tab, "#lane-whale .hoop") == [1, 5, 16, 22, 28, 34]
  expect tab.name_of(css(".passage[data-swell='10']"))
    == "The trawler on swell 10 listens for Gull, Puffin and Seal. It isn't served yet."
}

test "a placed die shows its rings, and the boats that it serves" {
  tab = open_tab("/?evening=1")
  expect score(tab) == ["0", "0/16", "106"]
  tab.click("Pick up the 4")
  expect prompt(tab) == "Put the 4 on a free buoy. It will ring on swells 1, 5 and 9."
  place(tab, 4, "whale")
  expect swells_with(tab, "#lane-whale .dot") == [1, 5, 9]
  expect swells_with(tab, ".passage.served") == [1, 5]
  expect swells_with(tab, ".passage.passed") == [1]
  expect score(tab) == ["4", "1/16", "106"]

  place(tab, 3, "puffin")
  place(tab, 6, "seal")
  expect swells_with(tab, "#lane-puffin .dot") == [4, 7, 10, 13]
  expect swells_with(tab, "#lane-seal .dot") == [7, 13]
  expect tab.texts(css(".served .fare")) == ["4", "4", "9"]
  expect swells_with(tab, ".passage.lost") == [10, 16]
  expect score(tab) == ["17", "3/16", "106"]
  expect tab.texts(css(".lane small")) == ["free", "free", "2 turns", "3 turns", "1 turn"]
}

test "each die in the tray has as many pips as it says" {
  tab = open_tab("/?evening=1")
  for face in [1, 4, 5] {
    expect tab.count(css("[aria-label='Pick up the {face}'] .pip")) == face
  }
}

test "the rules can be read with a die in hand, and keys don't play behind them" {
  tab = open_tab("/?evening=1")
  tab.click("Pick up the 5")
  tab.click("How to play")
  expect tab.is_visible("Ring the boats home")
  tab.press("4")
  tab.click("To the harbor")
  expect prompt(tab).starts_with("Put the 5 on a free buoy.")
}

test "the rules say that a waiting boat may never get its die" {
  tab = open_tab("/?evening=1")
  tab.click("How to play")
  expect tab.has_text(css("dialog"), `A "?" is no promise that the right die will be rolled.`)
}

test "on a phone, the page fits and the chart shows all of the next die's stay" {
  set_time_limit(120s)
  tab = open_tab("/?evening=1")
  tab.set_reduced_motion(true)
  tab.resize(390, 800)
  place(tab, 4, "whale")
  place(tab, 3, "puffin")
  tab.click("Pick up the 3")
  (head, stay) = (
    tab.bounding_box(css("#lane-seal .chart-head")),
    tab.bounding_box(css("#lane-seal .ghost-stay")),
  )
  expect head.x + head.width <= stay.x and stay.x + stay.width <= 380.0
  expect not tab.overflows_horizontally(css("html"))
}

test "the chart follows the turn as the window narrows, but not as its height changes" {
  set_time_limit(120s)
  tab = open_tab("/?evening=1")
  tab.set_reduced_motion(true)
  tab.resize(1366, 768)
  place(tab, 4, "whale")
  place(tab, 3, "puffin")
  tab.click("Pick up the 3")
  tab.resize(390, 800)
  wait(100ms)
  stay = css("#lane-seal .ghost-stay")
  (head, box) = (tab.bounding_box(css("#lane-seal .chart-head")), tab.bounding_box(stay))
  expect head.x + head.width <= box.x and box.x + box.width <= 380.0

  tab.scroll_by(css("#chart"), 100, 0)
  tab.resize(390, 740)
  wait(100ms)
  expect tab.bounding_box(stay).x == box.x - 100.0
}

test "on a phone on its side, the dice and all five lanes show together, and take a finger" {
  set_time_limit(120s)
  tab = open_tab(if each(true, false) { "/?evening=1" } else { "/?regatta=1" })
  tab.set_reduced_motion(true)
  tab.resize(844, 390)
  tab.tap("Pick up the 4")
  tab.tap(css("#lane-whale .chart-head"))
  chart = tab.bounding_box(css("#chart"))
  expect chart.y >= 0.0 and chart.y + chart.height <= 390.0 and chart.x + chart.width <= 844.0
  for box in tab.bounding_boxes(css(".die, .prompt, #coins")) {
    expect box.y >= 0.0 and box.y + box.height <= 390.0 and not box.overlaps(chart)
  }

  expect tab.bounding_boxes(css(".lane")).count(lane => lane.height >= 40.0) == 5
  tab.tap(css("#lane-whale .chart-head"))
  expect swells_with(tab, "#lane-whale .dot") == [1, 5, 9]
  expect not tab.overflows_horizontally(css("html"))
}

test "the chart stays still as the words above it change" {
  set_time_limit(120s)
  tab = open_tab("/?evening=1")
  tab.resize(each(360, 720, 920, 1200), 900)
  top = tab.bounding_box(css("#chart")).y
  place(tab, 4, "whale")
  begin_turn(tab, 3, "puffin")
  expect tab.bounding_box(css("#chart")).y == top
  wait(2s)
  for key in ["6", "up"] { tab.press(key) }
  expect prompt(tab).contains("helps 1 boat and loses 2 boats")
  expect tab.bounding_box(css("#chart")).y == top
}

test "the page survives being used at random" {
  set_time_limit(3m)
  open_tab("/?evening=1").run_random_steps(60)
}
