import test_tabs { css, open_tab, wait }
import ../audio/speaker { Speaker }
import ../support/helpers { SilentSpeaker, begin_turn, prompt }
import ../support/tries { moves_of }

with test_tabs, Speaker = SilentSpeaker {}

test "no boat is announced once the last has passed" {
  tab = open_tab("/?regatta=73")
  var said = Map<Int, Text>()
  for move in moves_of(
    "1 seal, 1 whale, 1 puffin, 3 gull, 1 tern, 5 seal, 6 puffin, 5 whale, 4 tern, 5 gull, 4 puffin, 2 seal"
  ) {
    begin_turn(tab, move.face, move.buoy.name)
    wait(100ms)
    for _ in 0..3 {
      swell = said.size + 1
      expect tab.texts(css(".lookout .eyebrow")) == ["Swell {swell}"]
      said[swell] = prompt(tab)
      wait(600ms)
    }
  }

  expect said.get(27) == "The skiff sails on without paying."
  for swell in [28, 31] { expect said.get(swell) == "A boat is drawing near…" }
  expect said.get(33) == "The sloop pays 9 coins."
  for swell in 34..=36 { expect said.get(swell) == "The last boat has passed." }
  expect prompt(tab) == "Legend of the Sound You took 69 coins, which is the target."
}
