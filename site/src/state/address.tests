import test_tabs { css, open_blank_tab, open_tab }
import ../audio/speaker { Speaker }
import ../support/helpers { SilentSpeaker, heading, place }

with test_tabs, Speaker = SilentSpeaker {}

test "an address opens a regatta only if it has a good number for one, and no evening" {
  set_time_limit(120s)
  tonight = heading(open_tab("/"))
  (query, expected) = each([
    ("regatta=999999", "Regatta 999999"),
    ("regatta=0", "{tonight}, since the link's regatta doesn't exist"),
    ("regatta=1000000", "{tonight}, since the link's regatta doesn't exist"),
    ("regatta=x", "{tonight}, since the link's regatta doesn't exist"),
    ("evening=2&regatta=3", "Evening 2"),
    ("regatta=x&evening=2", "Evening 2"),
    ("evening=x&regatta=3", "{tonight}, since the link's evening doesn't exist"),
  ])
  tab = open_blank_tab()
  tab.visit(Href.on_this_site("/?{query}") else panic("it's a path"))
  expect heading(tab) == expected
  expect tab.count(css(".roll")) == if expected.starts_with("Regatta") { 12 } else { 0 }
}

test "one control goes between an evening and its regatta, and only the regatta shows its rolls" {
  tab = open_tab("/?evening=1")
  place(tab, 4, "whale")
  expect tab.count(css(".roll")) == 0
  tab.click("Go to regatta 1")
  expect tab.address() == "/?regatta=1" and heading(tab) == "Regatta 1"
  expect tab.is_visible("Turn 1 of 12") and tab.count(css(".roll")) == 12
  tab.click("Go to evening 1")
  expect tab.address() == "/?evening=1" and heading(tab) == "Evening 1"
  expect tab.is_visible("Turn 2 of 12") and tab.count(css(".roll")) == 0
}
