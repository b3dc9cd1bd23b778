import test_tabs { css, open_tab }
import ../audio/speaker { Speaker }
import ../helpers { Ear, place, play_eleven_turns }

with test_tabs, Speaker = Ear {}

test "the logbook starts empty, and then leads back to an unfinished evening" {
  tab = open_tab("/?evening=1")
  tab.click("Logbook")
  expect tab.has_text(css("dialog"), "Nothing is written here yet.")
  tab.click("Close")
  place(tab, 4, "whale")
  tab.click("Logbook")
  tab.click(each("Play a new one", "Play tonight's"))
  expect tab.is_visible("Turn 1 of 12")
  tab.click("Logbook")
  expect tab.is_visible("Still on turn 2")
  tab.click("No. 1")
  expect tab.is_visible("Turn 2 of 12") and tab.count(css("dialog")) == 0
}

test "the logbook has the best try, which needn't be the first or the last" {
  set_time_limit(120s)
  tab = open_tab("/?evening=1")
  for last_face in [1, 3, 1] {
    play_eleven_turns(tab)
    place(tab, last_face, "tern")
    tab.click("Try again")
  }

  tab.click("Logbook")
  expect tab.texts(css("tbody td")) == ["No. 1", "Lightkeeper", "16/16", "104", "106"]
}
