// Where a chart that's too wide for the window scrolls to.
import test_tabs { BoundingBox, BrowserTab, css, open_tab, wait }
import ../audio/speaker { Speaker }
import ../support/helpers { SilentSpeaker, costs, open_after_95_and_37, place, play_best }
import ../support/planting { logbook_after, open_with, plant }
import ../support/tries { eleven_moves, try_of_37, try_of_95 }

with test_tabs, Speaker = SilentSpeaker {}

test "on a phone, the page fits and the chart shows all of the next die's stay" {
  set_time_limit(120s)
  tab = open_tab("/?evening=1")
  tab.set_reduced_motion(true)
  tab.resize(390, 800)
  place(tab, 4, "whale")
  place(tab, 3, "puffin")
  tab.click("Pick up the 3")
  (head, stay) = (
    tab.bounding_box(css("#lane-seal .chart-head")),
    tab.bounding_box(css("#lane-seal .ghost-stay")),
  )
  expect head.x + head.width <= stay.x and stay.x + stay.width <= 380.0
  expect not tab.overflows_horizontally(css("html"))
}

test "the chart follows the turn as the window narrows, but not as its height changes" {
  set_time_limit(120s)
  tab = open_tab("/?evening=1")
  tab.set_reduced_motion(true)
  tab.resize(1366, 768)
  place(tab, 4, "whale")
  place(tab, 3, "puffin")
  tab.click("Pick up the 3")
  tab.resize(390, 800)
  wait(100ms)
  stay = css("#lane-seal .ghost-stay")
  (head, box) = (tab.bounding_box(css("#lane-seal .chart-head")), tab.bounding_box(stay))
  expect head.x + head.width <= box.x and box.x + box.width <= 380.0

  tab.scroll_by(css("#chart"), 100, 0)
  tab.resize(390, 740)
  wait(100ms)
  expect tab.bounding_box(stay).x == box.x - 100.0
}

// Whether a mark lies wholly in the part of the chart that shows, clear of the rows' heads.
fn is_in_view(tab: BrowserTab, mark: BoundingBox) -> Bool {
  (chart, head) = (tab.bounding_box(css("#chart")), tab.bounding_box(css(".ruler .chart-head")))
  mark.x >= head.x + head.width - 0.5 and mark.x + mark.width <= chart.x + chart.width
}

fn shows_cost_of(tab: BrowserTab, turn: Int) -> Bool {
  wait(100ms)
  at = costs(tab).find_where(cost => cost.starts_with("Turn {turn} ")) else panic("it isn't marked")
  is_in_view(tab, tab.bounding_boxes(css(".cost b"))[at])
    and is_in_view(tab, tab.bounding_box("Go back to turn {turn}"))
}

fn narrow(tab: BrowserTab) {
  tab.set_reduced_motion(true)
  tab.resize(360, 740)
  wait(100ms)
}

fn scroll_away(tab: BrowserTab, pixels: F64) {
  tab.scroll_by(css("#chart"), pixels, 0)
  wait(100ms)
}

test "on a phone, the chart follows the chimes and then rests on the costliest turn" {
  set_time_limit(120s)
  tab = open_with(logbook_after([try_of_95, try_of_37[..11]]))
  narrow(tab)
  place(tab, 3, "seal")
  expect shows_cost_of(tab, 4)
  wait(14s)
  expect is_in_view(tab, tab.bounding_box(css(".playhead"))) and not shows_cost_of(tab, 4)
  wait(5s)
  expect tab.is_visible("Play the chimes") and shows_cost_of(tab, 4)
  tab.reload()
  expect shows_cost_of(tab, 4)

  scroll_away(tab, 400.0)
  for label in ["Play the chimes", "Stop the chimes"] { tab.click(label) }
  expect shows_cost_of(tab, 4)
  play_best(tab)
  tab.click("Stop the chimes")
  expect shows_cost_of(tab, 12) and not shows_cost_of(tab, 5)
  tab.click("Back to your latest try")
  expect shows_cost_of(tab, 4)
}

test "chimes that are stopped before they begin also bring the costliest turn back" {
  set_time_limit(120s)
  tab = open_with(logbook_after([try_of_37[..11]]))
  narrow(tab)
  place(tab, 3, "seal")
  scroll_away(tab, 400.0)
  expect not shows_cost_of(tab, 4)
  tab.click("Stop the chimes")
  expect shows_cost_of(tab, 4)
}

test "the player can scroll away from the costliest turn, until the costs next appear" {
  set_time_limit(120s)
  tab = open_after_95_and_37()
  narrow(tab)
  expect shows_cost_of(tab, 4)
  scroll_away(tab, 200.0)
  left = tab.bounding_box(css(".sheet")).x
  tab.resize(360, 700)
  for label in ["Mute", "Logbook", "Close", "Harbormaster's dice"] { tab.click(label) }
  wait(5s)
  expect tab.bounding_box(css(".sheet")).x == left
  tab.click("Harbormaster's dice")
  expect shows_cost_of(tab, 4)
}

test "another tab's moves don't move the chart of a best try, and the way out shows the open turn" {
  set_time_limit(120s)
  tab = open_with(logbook_after([try_of_37]))
  narrow(tab)
  play_best(tab)
  tab.click("Stop the chimes")
  expect shows_cost_of(tab, 4)
  scroll_away(tab, -200.0)
  left = tab.bounding_box(css(".sheet")).x
  plant(tab, logbook_after([try_of_37, eleven_moves]))
  wait(100ms)
  expect tab.bounding_box(css(".sheet")).x == left
  if each(true, false) {
    tab.click("Back to your latest try")
  } else {
    for label in ["Go back to turn 11", "Go back anyway"] { tab.click(label) }
  }

  wait(100ms)
  expect is_in_view(tab, tab.bounding_box(css(".this-turn")))
}
