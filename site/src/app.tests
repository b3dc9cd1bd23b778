import test_tabs { css, open_tab, wait }
import ./support/helpers { SilentSpeaker, begin_turn, place, prompt, swells_with }
import ./support/planting { logbook_with, open_with }
import ./support/tries { regatta_try_of_52 }

with test_tabs, Speaker = SilentSpeaker {}

test "on a phone on its side, the dice and all five lanes show together, and take a finger" {
  set_time_limit(120s)
  tab = open_tab(if each(true, false) { "/?evening=1" } else { "/?regatta=1" })
  tab.set_reduced_motion(true)
  tab.resize(844, 390)
  tab.tap("Pick up the 4")
  tab.tap(css("#lane-whale .chart-head"))
  chart = tab.bounding_box(css("#chart"))
  expect chart.y >= 0.0 and chart.y + chart.height <= 390.0 and chart.x + chart.width <= 844.0
  for box in tab.bounding_boxes(css(".die, .prompt, #coins")) {
    expect box.y >= 0.0 and box.y + box.height <= 390.0 and not box.overlaps(chart)
  }

  expect tab.bounding_boxes(css(".lane")).count(lane => lane.height >= 40.0) == 5
  tab.tap(css("#lane-whale .chart-head"))
  expect swells_with(tab, "#lane-whale .dot") == [1, 5, 9]
  expect not tab.overflows_horizontally(css("html"))
}

test "the chart stays still as the words above it change" {
  set_time_limit(120s)
  tab = open_tab("/?evening=1")
  tab.resize(each(360, 720, 920, 1200), 900)
  top = tab.bounding_box(css("#chart")).y
  place(tab, 4, "whale")
  begin_turn(tab, 3, "puffin")
  expect tab.bounding_box(css("#chart")).y == top
  wait(2s)
  for key in ["6", "up"] { tab.press(key) }
  expect prompt(tab).contains("helps 1 boat and loses 2 boats")
  expect tab.bounding_box(css("#chart")).y == top
}

test "the page survives being used at random" {
  set_time_limit(3m)
  open_tab("/?evening=1").run_random_steps(60)
}

test "a regatta survives being used at random" {
  set_time_limit(3m)
  open_with(logbook_with(regatta_try_of_52), slot: :regattas).run_random_steps(40)
}
