import test_tabs { BrowserTab, css, open_blank_tab, open_tab, wait }
import ../audio/speaker { Speaker }
import ../support/helpers {
  SilentSpeaker, begin_turn, dice_in_tray, open_at_last_turn, place, prompt, score, swells_with,
}
import ../support/planting { evening_slots, logbook_of, open_with, plant, saved_in }

with test_tabs, Speaker = SilentSpeaker {}

test "a reload in the middle of a turn keeps the die that was placed" {
  tab = open_tab("/?evening=1")
  place(tab, 4, "whale")
  begin_turn(tab, 3, "puffin")
  tab.reload()
  expect tab.is_visible("Turn 3 of 12") and score(tab) == ["8", "2/16", "106"]
  expect swells_with(tab, "#lane-puffin .dot") == [4, 7, 10, 13]
}

test "the game goes on when it can't be saved" {
  tab = open_tab("/?evening=1")
  tab.set_storage_full(true)
  place(tab, 4, "whale")
  place(tab, 3, "puffin")
  expect score(tab) == ["8", "2/16", "106"]
}

test "playing either kind of game leaves what's saved for the other as it was" {
  set_time_limit(120s)
  (evening, regatta) = (open_at_last_turn(), open_tab("/?regatta=1"))
  place(evening, 5, "tern")
  saved_evenings = saved_in(evening)
  place(regatta, 1, "tern")
  place(regatta, 2, "whale")
  expect saved_in(evening) == saved_evenings and evening.is_visible("Stop the chimes")

  saved_regattas = saved_in(regatta, slot: :regattas)
  regatta.click("Pick up the 5")
  evening.click("Go back to turn 5")
  wait(100ms)
  expect saved_in(regatta, slot: :regattas) == saved_regattas
    and prompt(regatta).starts_with("Put the 5")
  for tab in [evening, regatta] { tab.reload() }
  expect evening.is_visible("Turn 5 of 12") and regatta.is_visible("Turn 3 of 12")
}

// Damaged saves.

test "a damaged save, or one with a die that wasn't rolled, gives a fresh game" {
  tab = open_tab("/?evening=1")
  place(tab, 4, "whale")
  text = saved_in(tab) else panic("nothing was saved")
  plant(tab, text.replace(`"face":4`, each(`"face":6`, `"face":0`, "]")))
  tab.reload()
  expect tab.is_visible("Turn 1 of 12")
}

test "damage to the saved regattas is reported, and costs no evening" {
  tab = open_at_last_turn()
  plant(tab, "]", slot: :regattas)
  tab.reload()
  expect tab.is_visible("Some of your saved regattas couldn't be read.")
  expect tab.is_visible("Turn 12 of 12")
}

const sound_entry = `{"moves":[{"face":4,"buoy":"whale"}],"best":{"taken":{"boats":9,"coins":70},"target":{"boats":16,"coins":106}}}`

fn expect_evening_1_is_kept(tab: BrowserTab) {
  expect tab.is_visible("Turn 2 of 12")
  place(tab, 3, "puffin")
  tab.reload()
  expect tab.is_visible("Turn 3 of 12")
  tab.click("Logbook")
  expect tab.texts(css("tbody td"))[..5] == ["No. 1", "Pilot", "9/16", "70", "106"]
}

test "an impossible die or score in one evening doesn't cost the others" {
  (sound, damaged) = each((`"face":4`, `"face":0`), ("106", "900000000000000000"))
  logbook = logbook_of([sound_entry, sound_entry.replace(sound, damaged)])
  expect_evening_1_is_kept(open_with(logbook, slot: each(evening_slots)))
}

test "the player is told if any of the logbook can't be read" {
  entry = each(sound_entry, `{"moves":7}`, "]")
  tab = open_with(logbook_of([sound_entry, entry]), slot: each(evening_slots))
  expect tab.is_visible("Some of your saved evenings couldn't be read.") == (entry != sound_entry)
}

test "whichever part of other evenings is damaged, and however, a sound one is kept" {
  parts = [
    sound_entry, `[{"face":4,"buoy":"whale"}]`, `{"face":4,"buoy":"whale"}`, "4", `"whale"`,
    `{"boats":9,"coins":70}`, "9", "70", `{"boats":16,"coins":106}`, "16", "106",
  ]
  junk =
    each("null", "0", "-9223372036854775808", "9223372036854775807", "1.5", `"eel"`, "[]", `{}`)
  damaged = parts.map(part => sound_entry.replace(part, junk))
  logbook = logbook_of([sound_entry] + damaged)
  expect_evening_1_is_kept(open_with(logbook, slot: each(evening_slots)))
}

// An old version's saves.

// The rules' tests run as native code, so this also shows that the page deals as they do.
test "a save from the first version, and a link to the last evening, still mean the same" {
  moves = `[{"face":2,"buoy":"gull"},{"face":5,"buoy":"tern"},{"face":5,"buoy":"puffin"}]`
  best = `{"taken":{"boats":9,"coins":60},"target":{"boats":18,"coins":100}}`
  text = `{"entries":[[999999,{"moves":` + moves + `,"best":` + best + "}]]}"
  tab = open_with(text, slot: :old_version, number: 999_999)
  expect swells_with(tab, ".passage")
    == [3, 5, 7, 9, 12, 15, 17, 19, 20, 24, 25, 26, 28, 30, 31, 33, 34, 35]
  expect tab.is_visible("Turn 4 of 12") and score(tab)[..2] == ["18", "4/18"]
  expect dice_in_tray(tab) == [1, 3, 5]
  tab.click("Logbook")
  expect tab.texts(css("tbody td")) == ["No. 999999", "Pilot", "9/18", "60", "100", ""]
}

const old_save = `{"entries":[[1,{"moves":[{"face":4,"buoy":"whale"}]}]]}`

test "an old logbook is carried over whole, and is left as it was" (book: Logbook) {
  set_time_limit(3m)
  text = json.encode(book)
  tab = open_with(text, slot: :old_version)
  expect saved_in(tab) == text and saved_in(tab, slot: :old_version) == text
}

test "an old logbook doesn't replace newer play, even if an older build saves again" {
  tab = open_with(old_save, slot: :old_version)
  place(tab, 3, "puffin")
  plant(tab, each(old_save, old_save.replace("whale", "gull"), "]"), slot: :old_version)
  tab.reload()
  expect tab.is_visible("Turn 3 of 12") and score(tab) == ["8", "2/16", "106"]
  expect not tab.is_visible("Some of your saved evenings couldn't be read.")
}

test "damage to the new logbook is reported, and doesn't bring the old one back" {
  tab = open_with(old_save, slot: :old_version)
  plant(tab, each(old_save.replace("whale", "eel"), "]"))
  tab.reload()
  expect tab.is_visible("Some of your saved evenings couldn't be read.")
  expect tab.is_visible("Turn 1 of 12")
}

test "an old logbook that there's no room to carry over is played on, and saved later" {
  tab = open_blank_tab()
  plant(tab, old_save, slot: :old_version)
  tab.set_storage_full(true)
  tab.visit("/?evening=1")
  place(tab, 3, "puffin")
  tab.set_storage_full(false)
  place(tab, 3, "seal")
  tab.reload()
  expect tab.is_visible("Turn 4 of 12")
}
