import test_tabs { css, open_blank_tab, open_tab, wait }
import ../audio/speaker { Speaker }
import ../support/helpers { SilentSpeaker, place, play, prompt, swells_with }
import ../support/tries { eleven_moves }

with test_tabs, Speaker = SilentSpeaker {}

test "each die in the tray has as many pips as it says" {
  tab = open_tab("/?evening=1")
  for face in [1, 4, 5] {
    expect tab.count(css("[aria-label='Pick up the {face}'] .pip")) == face
  }
}

test "a buoy that's pressed with no die in hand asks for one" {
  tab = open_tab("/?evening=1")
  tab.click(css("#lane-gull"))
  expect prompt(tab) == "Pick a die first. Then put it on Gull."
  expect tab.is_visible("Turn 1 of 12")
}

test "a buoy that has a die refuses another, and says when it will be free" {
  tab = open_tab("/?evening=1")
  place(tab, 4, "whale")
  place(tab, 3, "whale")
  expect prompt(tab) == "Whale is still ringing its 4. It will be free again in turn 5."
  expect tab.is_visible("Turn 2 of 12")
}

test "trying a die shows what it would do, and marks no boat as served" {
  tab = open_tab("/?evening=1")
  tab.click("Pick up the 4")
  tab.hover(css("#lane-whale"))
  expect prompt(tab)
    == "This serves 2 boats for 8 coins. Whale would ring on swells 1, 5 and 9. Click to place the 4."
  expect swells_with(tab, "#lane-whale .ghost-dot") == [1, 5, 9]
  expect tab.texts(css(".would-pay")) == ["+4", "+4"]
  expect swells_with(tab, ".passage.served").is_empty()

  tab.hover(css("#lane-seal"))
  expect prompt(tab).starts_with("This loses 3 boats.")
  expect swells_with(tab, ".passage:has(.would-lose)") == [1, 7, 10]

  tab.hover(css("h1"))
  expect prompt(tab).starts_with("Put the 4 on a free buoy.")
  expect tab.count(css(".would-lose")) == 0
}

test "a trial counts only the boats that the new die changes" {
  tab = open_tab("/?evening=1")
  place(tab, 4, "whale")
  place(tab, 3, "puffin")
  tab.click("Pick up the 6")
  tab.hover(css("#lane-seal"))
  expect prompt(tab).starts_with("This serves 1 boat for 9 coins, helps 1 boat and loses 2 boats.")
  expect swells_with(tab, "#lane-puffin .ghost-dot").is_empty()
}

test "a finger tries a die with one tap, and places it with a second" {
  set_time_limit(120s)
  tab = open_blank_tab()
  tab.add_touch_screen()
  tab.visit("/?evening=1")
  tab.tap("Pick up the 4")
  tab.tap(css("#lane-seal"))
  tab.tap(css("#lane-whale"))
  expect prompt(tab).ends_with("Tap again or press Enter to place the 4.")
  expect swells_with(tab, ".dot").is_empty()
  tab.tap(css("#lane-whale"))
  expect swells_with(tab, "#lane-whale .dot") == [1, 5, 9]
}

test "a double click places one die, and leaves the next turn untouched" {
  set_time_limit(120s)
  tab = open_tab("/?evening=1")
  tab.click("Pick up the 1")
  tab.double_click(css("#lane-whale"))
  tab.click(css("#lane-gull"))
  wait(5s)
  expect tab.is_visible("Turn 2 of 12") and prompt(tab).starts_with("Pick a die. It sets")
}

test "late in the evening, a die stays all night, and another may make no difference" {
  tab = open_tab("/?evening=1")
  play(tab, eleven_moves[..10])
  expect tab.texts(css(".lane small")) == ["free", "1 turn", "free", "all night", "all night"]
  tab.click(css("#lane-seal"))
  expect prompt(tab) == "Seal is still ringing its 4. That die stays for the rest of the evening."
  tab.click("Pick up the 6")
  tab.hover(css("#lane-puffin"))
  expect prompt(tab)
    == "This makes no difference to any boat. Puffin would ring on swell 31. Click to place the 6."
}
