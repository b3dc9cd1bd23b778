import test_tabs { css, open_tab }
import ../audio/speaker { Speaker }
import ../helpers { Ear, open_at_last_turn, place }

with test_tabs, Speaker = Ear {}

test "the logbook starts empty, and then leads back to an unfinished evening" {
  tab = open_tab("/?evening=1")
  tab.click("Logbook")
  expect tab.has_text(css("dialog"), "Nothing is written here yet.")
  tab.click("Close")
  place(tab, 4, "whale")
  tab.click("Logbook")
  tab.click(each("Play a new one", "Play tonight's"))
  expect tab.is_visible("Turn 1 of 12")
  tab.click("Logbook")
  expect tab.is_visible("Still on turn 2")
  tab.click("No. 1")
  expect tab.is_visible("Turn 2 of 12") and tab.count(css("dialog")) == 0
}

test "the logbook shows a finished evening, even once it's been begun again" {
  tab = open_at_last_turn()
  place(tab, 5, "gull")
  tab.click("Try again")
  tab.click("Logbook")
  expect tab.texts(css("tbody td")) == ["No. 1", "Lightkeeper", "15/16", "95", "106"]
}
