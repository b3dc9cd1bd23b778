import test_tabs { BrowserTab, css, open_tab }
import ../audio/speaker { Speaker }
import ../helpers { Ear, place, swells_with }

with test_tabs, Speaker = Ear {}

// The swells whose numbers on the ruler are under one of these marks, as they're really laid out.
fn swells_under(tab: BrowserTab, mark: Str) -> List<Int> {
  marks = tab.bounding_boxes(css(mark))
  var found = List<Int>()
  for i, label in tab.bounding_boxes(css(".ruler .chart-track span")) {
    middle = label.x + label.width / 2.0
    if marks.any(box => box.x <= middle <= box.x + box.width) { found.push(i + 1) }
  }

  found
}

test "every mark is drawn above its own swell" {
  set_time_limit(120s)
  tab = open_tab("/?evening=1")
  place(tab, 4, "whale")
  tab.click("Pick up the 5")
  expect swells_under(tab, "#lane-whale .dot") == [1, 5, 9]
  expect swells_under(tab, "#lane-whale .stay") == List.filled_by(12, i => i + 1)
  expect swells_under(tab, "#lane-gull .hoop") == [10, 16, 22, 26]
  expect swells_under(tab, "#lane-gull .ghost-dot") == [4, 9, 14]
  expect swells_under(tab, "#lane-gull .ghost-stay") == List.filled_by(12, i => i + 4)
  expect swells_under(tab, ".this-turn") == [4, 5, 6]
  expect swells_under(tab, ".passage.served") == [1, 5]
  expect swells_under(tab, ".line.served") == [1, 5]

  lines = tab.bounding_boxes(css(".line"))
  for hoop in tab.bounding_boxes(css(".hoop")) { expect lines.any(line => line.overlaps(hoop)) }
}

fn fate(tab: BrowserTab, swell: Int) -> Text {
  label = tab.name_of(css(".passage[data-swell='{swell}']"))
  label.cut_text(". ").1 else ""
}

test "each boat says what has become of it, and a lost one's hoops are grayed" {
  tab = open_tab("/?evening=1")
  place(tab, 4, "whale")
  expect fate(tab, 1) == "It paid 4." and fate(tab, 5) == "It will pay 4."
  place(tab, 5, "puffin")
  place(tab, 3, "seal")
  expect fate(tab, 7) == "It was missed." and fate(tab, 10) == "It's out of reach."
  expect swells_with(tab, "#lane-seal .hoop.lost") == [7, 10, 13]
}
