import test_tabs { open_tab, role }
import ../support/helpers { place, score }

// The other page tests fake the speaker. Here, a mistake that made Web Audio throw would panic.
test "the real synthesizer plays, and starts again after being muted" with test_tabs {
  set_time_limit(120s)
  tab = open_tab("/?evening=1")
  place(tab, 4, "whale")
  tab.click("Mute")
  tab.click("Mute")
  place(tab, 3, "puffin")
  expect tab.count(role(:alert)) == 0 and score(tab) == ["8", "2/16", "106"]
}
