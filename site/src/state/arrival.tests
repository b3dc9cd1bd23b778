import clock { FakeClock }
import test_tabs { BrowserTab, css, open_blank_tab, open_tab, wait }
import ../audio/speaker { Speaker }
import ../support/helpers { SilentSpeaker, heading, place, score }
import ../support/planting { logbook_after, plant }
import ../support/tries { target_moves }

// 23:58 UTC on January 8, 2027.
const two_minutes_to_midnight = 1_799_452_680_000

with Clock = FakeClock { ms: two_minutes_to_midnight }, test_tabs, Speaker = SilentSpeaker {}

fn open_at(address: Str, zone: Str = "UTC") -> BrowserTab {
  tab = open_blank_tab()
  tab.set_time_zone(zone)
  tab.visit(address)
  tab
}

fn begin_evening_8() -> BrowserTab {
  tab = open_at("/")
  expect heading(tab) == "Evening 8 · tonight's harbor"
  place(tab, 5, "puffin")
  place(tab, 3, "tern")
  tab
}

fn expect_evening_9(tab: BrowserTab) {
  expect heading(tab) == "Evening 9 · tonight's harbor" and tab.is_visible("Turn 1 of 12")
}

test "a reload returns to a game that's under way, however much later" {
  set_time_limit(3m)
  tab = begin_evening_8()
  for pause in [7m, 1s, 240h] {
    wait(pause)
    tab.reload()
    expect heading(tab) == "Evening 8" and tab.is_visible("Turn 3 of 12") and score(tab)[0] == "10"
  }
}

test "a new tab and the logbook lead to tonight's, and the game under way isn't lost" {
  tab = begin_evening_8()
  wait(7m)
  expect_evening_9(open_at("/"))
  tab.reload()
  expect heading(tab) == "Evening 8"
  for label in ["Logbook", "Play tonight's"] { tab.click(label) }
  expect_evening_9(tab)
  tab.reload()
  expect_evening_9(tab)
  tab.back()
  expect heading(tab) == "Evening 8"
}

test "a reload returns just if a die is placed and the game isn't finished, whoever played it" {
  tab = open_at("/")
  turns = each(0, 1, 11, 12)
  plant(tab, logbook_after([target_moves(8)[..turns]], number: 8), is_heard: each(true, false))
  wait(7m)
  tab.reload()
  if turns is 0 | 12 {
    expect_evening_9(tab)
  } else {
    expect heading(tab) == "Evening 8" and tab.is_visible("Turn {turns + 1} of 12")
  }
}

test "a game that was returned to gives way once it's finished or cleared" {
  tab = open_at("/")
  plant(tab, logbook_after([target_moves(8)[..11]], number: 8))
  wait(7m)
  tab.reload()
  if each(true, false) {
    last = target_moves(8)[11]
    place(tab, last.face, last.buoy.name)
  } else {
    for label in ["Start over", "Clear the harbor"] { tab.click(label) }
  }

  expect heading(tab) == "Evening 8"
  tab.reload()
  expect_evening_9(tab)
}

test "looking at the best try doesn't tie a finished evening to the tab" {
  tab = open_at("/")
  plant(tab, logbook_after([target_moves(8)], number: 8))
  for label in ["Logbook", "Play your best try at evening 8"] { tab.click(label) }
  if each(true, false) { tab.click("Back to your latest try") }
  wait(7m)
  tab.reload()
  expect_evening_9(tab)
  expect tab.address() == "/"
}

test "a tab that showed only a linked evening doesn't take up another tab's game" {
  _ = begin_evening_8()
  tab = open_at("/?evening=1")
  wait(7m)
  tab.visit("/")
  expect_evening_9(tab)
}

test "a tab that's left open keeps its game, but within a minute it's no longer tonight's" {
  tab = open_at("/")
  turn = each(1, 2)
  if turn == 2 { place(tab, 5, "puffin") }
  wait(3m - 2s)
  expect heading(tab) == "Evening 8" and tab.is_visible("Turn {turn} of 12")
}

test "under any address, just the date's own evening is called tonight's, before midnight and after" {
  tab = open_at(
    each("/", "/?evening=7", "/?evening=8", "/?evening=9", "/?regatta=8", "/?regatta=9")
  )
  game = heading(tab).replace(" · tonight's harbor", "")
  for (pause, date) in [(119s, 8), (61s, 9), (24h, 10)] {
    wait(pause)
    expect heading(tab) == if game == "Evening {date}" { "{game} · tonight's harbor" } else { game }
  }
}

test "each day has the next evening, which also stands in for a broken link" {
  tab = open_tab("/")
  today = heading(tab).words().list()[1].to_int() else panic("no number")
  expect heading(tab) == "Evening {today} · tonight's harbor"
  wait(24h)
  tab.visit("/?evening={each("0", "1000000", "gull")}")
  expect heading(tab)
    == "Evening {today + 1} · tonight's harbor, since the link's evening doesn't exist"
}

// At 09:00 UTC on January 9, it's 23:00 in these two places, on January 8 and on January 9.
const late_evenings: List<(Text, Int)> = [("Pacific/Honolulu", 8), ("Pacific/Kiritimati", 9)]

fn open_late_in(zone: Str) -> BrowserTab {
  tab = open_at("/", zone: zone)
  wait(9h + 2m)
  tab.reload()
  tab
}

test "tonight's evening follows the player's own date, and changes at their midnight" {
  (zone, today) = each(late_evenings)
  tab = open_late_in(zone)
  wait(58m)
  tab.reload()
  expect heading(tab) == "Evening {today} · tonight's harbor"
  wait(3m)
  tab.reload()
  expect heading(tab) == "Evening {today + 1} · tonight's harbor"
}

test "midnight doesn't interrupt a game, and the logbook then leads to the new evening" {
  (zone, today) = each(late_evenings)
  tab = open_late_in(zone)
  rolls = Evening(today).rolls
  place(tab, rolls[0][0], "gull")
  wait(61m)
  place(tab, rolls[1][0], "seal")
  expect tab.is_visible("Turn 3 of 12") and tab.has_text(css("#evening"), "Evening {today}")
  tab.click("Logbook")
  tab.click("Play tonight's")
  expect heading(tab) == "Evening {today + 1} · tonight's harbor"
  expect tab.is_visible("Turn 1 of 12")
}
