import test_tabs { css, open_tab }
import ../audio/speaker { Speaker }
import ../support/helpers { SilentSpeaker, prompt }

with test_tabs, Speaker = SilentSpeaker {}

test "the rules can be read with a die in hand, and keys don't play behind them" {
  tab = open_tab("/?evening=1")
  tab.click("Pick up the 5")
  tab.click("How to play")
  expect tab.is_visible("Ring the boats home")
  tab.press("4")
  tab.click("To the harbor")
  expect prompt(tab).starts_with("Put the 5 on a free buoy.")
}

test "the rules say that a waiting boat may never get its die" {
  tab = open_tab("/?evening=1")
  tab.click("How to play")
  expect tab.has_text(css("dialog"), `A "?" is no promise that the right die will be rolled.`)
}

test "the rules explain regattas" {
  tab = open_tab("/?evening=1")
  tab.click("How to play")
  expect tab.has_text(css("dialog"), "also has a regatta, with more boats than anyone can serve.")
}

test "the rules say that a best try shows its costs" {
  tab = open_tab("/?evening=1")
  tab.click("How to play")
  expect tab.has_text(css("dialog"), "the same when you play your best try from the logbook.")
}
