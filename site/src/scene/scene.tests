import test_tabs { css, open_tab, wait }
import ../audio/speaker { Speaker }
import ../support/helpers { SilentSpeaker, open_at_last_turn, place, swells_with }

with test_tabs, Speaker = SilentSpeaker {}

test "a house lights up as each boat is served" {
  tab = open_tab("/?evening=1")
  expect tab.count(css(".house")) == 16 and tab.count(css(".house.lit")) == 0
  place(tab, 4, "whale")
  expect tab.count(css(".house.lit")) == 1
  place(tab, 3, "tern")
  place(tab, 3, "gull")
  expect tab.count(css(".house.lit")) == 2
}

test "a die can be put on a buoy in the picture, which holds it until it expires" {
  tab = open_tab("/?evening=1")
  tab.click("Pick up the 4")
  tab.click(css("#buoy-whale .reach"))
  expect tab.texts(css(".payment")) == ["+4"]
  expect swells_with(tab, ".vessel:has(.lantern.lit)") == [1, 5]
  wait(2s)
  place(tab, 3, "puffin")
  place(tab, 3, "seal")
  expect swells_with(tab, "#buoy-whale .ripple") == [5, 9]
  expect swells_with(tab, ".vessel.paid") == [1, 5, 7]
  expect tab.count(css("#buoy-whale .pip")) == 4
  place(tab, 6, "gull")
  expect tab.count(css("#buoy-whale .pip")) == 0
}

test "a boat that the player missed shows no payment, even just after it paid the harbormaster" {
  tab = open_at_last_turn()
  place(tab, 5, "gull")
  tab.click("Harbormaster's dice")
  wait(15200ms)
  payment = css(".vessel[data-swell='34'] .payment")
  expect tab.texts(payment) == ["+11"]
  tab.click("Harbormaster's dice")
  expect tab.texts(payment) == []
}

test "at the end of an evening, the moon is clear of the masthead's buttons" {
  set_time_limit(120s)
  tab = open_at_last_turn()
  place(tab, 5, "tern")
  for (width, height) in [
    (360, 740), (390, 844), (500, 900), (720, 600), (844, 390), (920, 600), (1366, 768),
  ] {
    tab.resize(width, height)
    moon = tab.bounding_box(css(".moon"))
    expect moon.x + moon.width <= F64(width)
    for button in tab.bounding_boxes(css(".tools button, .ways a")) {
      expect not moon.overlaps(button)
    }
  }
}
