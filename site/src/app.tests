import test_tabs { css, open_tab }
import ./helpers { swells_with }

with test_tabs

test "the chart has every boat, and a hoop for each bell that it listens for" {
  tab = open_tab("/?evening=1")
  expect swells_with(tab, ".passage.waiting")
    == [1, 5, 7, 10, 13, 16, 19, 21, 22, 23, 25, 26, 28, 29, 33, 34]
  expect swells_with(tab, "#lane-gull .hoop") == [10, 16, 22, 26]
  expect swells_with(tab, "#lane-whale .hoop") == [1, 5, 16, 22, 28, 34]
  expect tab.name_of(css(".passage[data-swell='10']"))
    == "The trawler on swell 10 listens for Gull, Puffin and Seal. It isn't served yet."
}
