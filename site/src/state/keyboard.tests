import test_tabs { css, open_tab, wait }
import ../audio/speaker { Speaker }
import ../support/helpers { SilentSpeaker, prompt, swells_with }

with test_tabs, Speaker = SilentSpeaker {}

test "turns can be played by keys alone, and the arrows skip buoys that are taken" {
  tab = open_tab("/?evening=1")
  for key in ["4", "up", "enter"] { tab.press(key) }
  wait(2s)
  for key in ["3", "down", "up", "up", "enter"] { tab.press(key) }
  expect swells_with(tab, "#lane-whale .dot") == [1, 5, 9]
  expect swells_with(tab, "#lane-puffin .dot") == [4, 7, 10, 13]
}

test "a key picks up only a die that's in the tray" {
  tab = open_tab("/?evening=1")
  tab.press("6")
  expect prompt(tab).starts_with("Pick a die.")

  // The 3 is in the next roll, which isn't in the tray until the swells have passed.
  for key in ["4", "up", "enter", "3", "enter"] { tab.press(key) }
  wait(2s)
  expect prompt(tab).starts_with("Pick a die.") and tab.is_visible("Turn 2 of 12")
}

test "Escape puts the die down, and M mutes" {
  tab = open_tab("/?evening=1")
  for key in ["5", "down", "escape", "m"] { tab.press(key) }
  expect prompt(tab).starts_with("Pick a die.") and tab.attribute("Mute", "aria-pressed") == "true"
}

test "the prompt doesn't say that Enter places a die while the focus is in the tray" {
  tab = open_tab("/?evening=1")
  tab.press_in(css("#lane-whale"), "enter")
  tab.press_in("Pick up the 4", "enter")
  expect prompt(tab).ends_with("Choose Whale again to place the 4.")
  tab.press_in(css("#lane-whale"), "enter")
  expect swells_with(tab, "#lane-whale .dot") == [1, 5, 9]
}

type Gesture = digit | arrow | tab_key | click_die | enter_in_lane | click_picture

test "the prompt offers Enter exactly when that would place the die that's being tried" {
  set_time_limit(5m)
  tab = open_tab("/?evening=1")
  for gesture in [each(Gesture.all), each(Gesture.all), each(Gesture.digit, Gesture.tab_key)] {
    if not tab.is_visible("Turn 1 of 12") { return }
    match gesture {
      :digit => tab.press("4")
      :arrow => tab.press("down")
      :tab_key => tab.press("tab")
      :click_die => tab.click("Pick up the 5")
      :enter_in_lane => tab.press_in(css("#lane-seal"), "enter")
      :click_picture => tab.click(css("#buoy-whale .reach"))
    }
  }

  if tab.count(css(".lane.aimed")) == 0 { return }
  lane = tab.attribute(css(".lane.aimed"), "id") else panic("each lane has an id")
  (tried, offers_enter) = (tab.texts(css(".aimed .ghost-dot")), prompt(tab).contains("Enter"))
  tab.press("enter")
  expect offers_enter == (tab.texts(css("#{lane} .dot")) == tried)
}
