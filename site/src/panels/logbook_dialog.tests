import json
import test_tabs { BrowserTab, css, in_row, open_tab, wait }
import ../audio/speaker { Speaker }
import ../rules/evening { Evening }
import ../rules/game { Game, Move }
import ../rules/logbook { Logbook }
import ../support/helpers { SilentSpeaker, open_at_last_turn, place, tab_to }
import ../support/planting { evening_slots, logbook_with, open_with }
import ../support/tries { moves_of }

with test_tabs, Speaker = SilentSpeaker {}

test "the logbook starts empty, and then leads back to an unfinished evening" {
  tab = open_tab("/?evening=1")
  tab.click("Logbook")
  expect tab.has_text(css("dialog"), "Nothing is written here yet.")
  tab.click("Close")
  place(tab, 4, "whale")
  tab.click("Logbook")
  tab.click(each("Play a new one", "Play tonight's"))
  expect tab.is_visible("Turn 1 of 12")
  tab.click("Logbook")
  expect tab.is_visible("Still on turn 2")
  tab.click("No. 1")
  expect tab.is_visible("Turn 2 of 12") and tab.count(css("dialog")) == 0
}

test "an empty logbook offers the regatta that's showing as its first line" {
  tab = open_tab("/?regatta=1")
  tab.click("Logbook")
  expect tab.texts(css("dialog p"))
    == ["Nothing is written here yet. Place a die, and this regatta will be the first."]
}

test "the logbook shows a finished evening, even once it's been begun again" {
  tab = open_at_last_turn()
  place(tab, 5, "gull")
  tab.click("Try again")
  tab.click("Logbook")
  expect tab.texts(css("tbody td")) == ["No. 1", "Lightkeeper", "15/16", "95", "106", ""]
}

const sound_entry = `{"moves":[{"face":4,"buoy":"whale"}],"best":{"taken":{"boats":9,"coins":70},"target":{"boats":16,"coins":106}}}`

// A logbook's text with these entries, for the evenings from 1 on.
fn logbook_of(entries: [Text]) -> Text {
  pairs = List.filled_by(entries.size, i => "[{i + 1},{entries[i]}]")
  `{"entries":[` + pairs.reversed().join(",") + "]}"
}

fn expect_evening_1_is_kept(tab: BrowserTab) {
  expect tab.is_visible("Turn 2 of 12")
  place(tab, 3, "puffin")
  tab.reload()
  expect tab.is_visible("Turn 3 of 12")
  tab.click("Logbook")
  expect tab.texts(css("tbody td"))[..5] == ["No. 1", "Pilot", "9/16", "70", "106"]
}

test "an impossible die or score in one evening doesn't cost the others" {
  (sound, damaged) = each((`"face":4`, `"face":0`), ("106", "900000000000000000"))
  logbook = logbook_of([sound_entry, sound_entry.replace(sound, damaged)])
  expect_evening_1_is_kept(open_with(logbook, slot: each(evening_slots)))
}

test "the player is told if any of the logbook can't be read" {
  entry = each(sound_entry, `{"moves":7}`, "]")
  tab = open_with(logbook_of([sound_entry, entry]), slot: each(evening_slots))
  expect tab.is_visible("Some of your saved evenings couldn't be read.") == (entry != sound_entry)
}

test "whichever part of other evenings is damaged, and however, a sound one is kept" {
  parts = [
    sound_entry, `[{"face":4,"buoy":"whale"}]`, `{"face":4,"buoy":"whale"}`, "4", `"whale"`,
    `{"boats":9,"coins":70}`, "9", "70", `{"boats":16,"coins":106}`, "16", "106",
  ]
  junk =
    each("null", "0", "-9223372036854775808", "9223372036854775807", "1.5", `"eel"`, "[]", `{}`)
  damaged = parts.map(part => sound_entry.replace(part, junk))
  logbook = logbook_of([sound_entry] + damaged)
  expect_evening_1_is_kept(open_with(logbook, slot: each(evening_slots)))
}

test "a saved move that isn't allowed doesn't count as a turn" {
  tab = open_with(logbook_with(moves_of("4 whale, 3 whale")), slot: each(evening_slots))
  expect tab.is_visible("Turn 2 of 12")
  tab.visit("/?evening={each(1, 2)}")
  tab.click("Logbook")
  expect tab.texts(css("tbody td"))[..2] == ["No. 1", "Still on turn 2"]
}

type Flaw = no_flaw | die_not_rolled | buoy_not_free

// The harbormaster's first moves, with a flaw halfway through them. After twelve they start again.
fn moves_with(flaw: Flaw, dealt: Evening, count: Int) -> List<Move> {
  hers = Game.of_harbormaster(dealt).moves()
  var moves = List.filled_by(count, i => hers[i % 12])
  at = count / 2
  match flaw {
    :no_flaw => {}
    :die_not_rolled => while dealt.rolls[at].has(moves[at].face) {
      moves[at].face = moves[at].face % 6 + 1
    }
    :buoy_not_free => moves[at].buoy = moves[at - 1].buoy
  }

  moves
}

test "whatever moves are saved, the logbook names the turn on which the evening opens" {
  set_time_limit(120s)
  (flaw, counts) = (each(Flaw.all), [2, 11, 12, 13])
  entries = List.filled_by(counts.size, i => {
    json.encode(Entry { moves: moves_with(flaw, Evening(i + 1), counts[i]) })
  })

  tab = open_with(logbook_of(entries), slot: each(evening_slots))

  for number in 1..=counts.size {
    tab.click("Logbook")
    said = tab.texts(in_row("No. {number}", css("td")))[1]
    tab.click("No. {number}")
    opened = tab.texts(css(".tray .eyebrow")).first()
    expect said == (opened.map(it => "Still on turn {it.words().list()[1]}") else "Finished")
  }
}

// Opens a window of this size, with the evenings from 1 to `count` finished in order.
fn open_after_finishing(count: Number, width: Int, height: Int) -> BrowserTab {
  var book = Logbook {}
  for number in 1..=count {
    expect book.record(Game.of_harbormaster(Evening(number)), [])
  }

  tab = open_with(json.encode(book))
  tab.set_reduced_motion(true)
  tab.resize(width, height)
  tab
}

fn is_in_dialogs_view(tab: BrowserTab, target: Str) -> Bool {
  wait(100ms)
  (frame, box) = (tab.bounding_box(css("dialog")), tab.bounding_box(target))
  box.y >= max(frame.y, 0.0) and box.y + box.height <= frame.y + frame.height
}

test "a long logbook opens at its top, even if it was last closed at its foot" {
  set_time_limit(120s)
  (count, width, height) = each((10, 390, 800), (30, 1280, 900))
  tab = open_after_finishing(count, width, height)
  for _ in 0..2 {
    tab.click("Logbook")
    expect is_in_dialogs_view(tab, css("dialog h2")) and is_in_dialogs_view(tab, "No. {count}")
    tab.scroll_by(css("dialog"), 0, 5000)
    expect is_in_dialogs_view(tab, "Close") and not is_in_dialogs_view(tab, css("dialog h2"))
    tab.press("escape")
    expect tab.count(css("dialog")) == 0
  }
}

test "the keys reach each of a long logbook's buttons, and bring it into view" {
  set_time_limit(120s)
  tab = open_after_finishing(10, 390, 800)
  tab.press_in("Logbook", "enter")
  lines = List.filled_by(10, i => "Play your best try at evening {10 - i}")
  for label in lines + ["Play tonight's", "Play a new one", "Close"] {
    tab_to(tab, label, most_presses: 10)
    expect is_in_dialogs_view(tab, label)
  }

  tab.press("enter")
  expect tab.count(css("dialog")) == 0 and tab.is_focused("Logbook")
}

type Input = mouse | finger | keys

test "every dialog opens at its heading, in any window, by mouse, finger or keys" {
  set_time_limit(120s)
  (width, height) = each((320, 568), (568, 320), (768, 1024), (1920, 1080))
  tab = open_after_finishing(30, width, height)
  tab.click("Try again")
  place(tab, 1, "gull")
  for opener in ["How to play", "Logbook", "Start over", "Go back to turn 5"] {
    if opener.starts_with("Go back") {
      tab.visit("/?evening=1#best")
      wait(100ms)
    }

    for input in Input.all {
      match input {
        :mouse => tab.click(opener)
        :finger => tab.tap(opener)
        :keys => tab.press_in(opener, "enter")
      }

      expect is_in_dialogs_view(tab, css("dialog h2"))
      if opener == "Logbook" { expect is_in_dialogs_view(tab, "No. 30") }
      tab.press("escape")
      expect tab.count(css("dialog")) == 0
    }
  }
}
