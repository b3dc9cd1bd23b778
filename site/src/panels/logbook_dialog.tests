import json
import test_tabs { BrowserTab, css, in_row, open_tab, role, wait }
import ../audio/speaker { Speaker }
import ../rules/evening { Evening }
import ../rules/game { Game, Move }
import ../rules/logbook { Logbook }
import ../support/helpers { SilentSpeaker, heading, open_at_last_turn, place, play, tab_to }
import ../support/planting { evening_slots, logbook_of, logbook_with, open_with }
import ../support/tries { moves_of, regatta_try_of_73, regatta_try_of_75, try_of_37 }

with test_tabs, Speaker = SilentSpeaker {}

test "the logbook starts empty, and then leads back to an unfinished evening" {
  tab = open_tab("/?evening=1")
  tab.click("Logbook")
  expect tab.has_text(css("dialog"), "Nothing is written here yet.")
  tab.click("Close")
  place(tab, 4, "whale")
  tab.click("Logbook")
  tab.click(each("Play a new one", "Play tonight's"))
  expect tab.is_visible("Turn 1 of 12")
  tab.click("Logbook")
  expect tab.is_visible("Still on turn 2")
  tab.click("No. 1")
  expect tab.is_visible("Turn 2 of 12") and tab.count(css("dialog")) == 0
}

test "an empty logbook offers the regatta that's showing as its first line" {
  tab = open_tab("/?regatta=1")
  tab.click("Logbook")
  expect tab.texts(css("dialog p"))
    == ["Nothing is written here yet. Place a die, and this regatta will be the first."]
}

test "the logbook shows a finished evening, even once it's been begun again" {
  tab = open_at_last_turn()
  place(tab, 5, "gull")
  tab.click("Try again")
  tab.click("Logbook")
  expect tab.texts(css("tbody td")) == ["No. 1", "Lightkeeper", "15/16", "95", "106", ""]
}

test "a regatta has its own line in the logbook, and the kind that's showing comes first" {
  tab = open_at_last_turn()
  place(tab, 5, "tern")
  tab.click("Go to regatta 1")
  place(tab, 1, "tern")
  place(tab, 2, "whale")
  evening: List<Text> = ["No. 1", "Harbormaster", "16/16", "106", "106", ""]
  regatta: List<Text> = ["Regatta 1", "Still on turn 3", "", "", "", ""]
  tab.click("Logbook")
  expect tab.texts(css("tbody td")) == regatta + evening
  tab.click("No. 1")
  expect heading(tab) == "Evening 1"
  tab.click("Logbook")
  expect tab.texts(css("tbody td")) == evening + regatta
  tab.click(role(:link, "Regatta 1"))
  expect heading(tab) == "Regatta 1" and tab.is_visible("Turn 3 of 12")
}

test "the logbook ranks a regatta by a regatta's marks" {
  tab = open_with(logbook_with(regatta_try_of_75[..11]), slot: :regattas)
  place(tab, 1, "tern")
  tab.click("Logbook")
  expect tab.texts(css("tbody td")) == ["Regatta 1", "Legend of the Sound", "16/23", "75", "75", ""]
}

test "sorting by coins puts evenings and regattas in one order" {
  set_time_limit(120s)
  tab = open_tab("/?regatta=1")
  play(tab, regatta_try_of_73)
  tab.click("Go to evening 1")
  play(tab, try_of_37)
  evening: List<Text> = ["No. 1", "Deckhand", "7/16", "37", "106", ""]
  regatta: List<Text> = ["Regatta 1", "Harbormaster", "15/23", "73", "75", ""]
  tab.click("Logbook")
  expect tab.texts(css("tbody td")) == evening + regatta
  tab.click(role(:button, "Coins"))
  expect tab.texts(css("tbody td")) == evening + regatta
  tab.click(role(:button, "Coins"))
  expect tab.texts(css("tbody td")) == regatta + evening
}

test "a regatta's logbook offers a new evening, and tonight's" {
  tab = open_tab("/?regatta=1")
  tab.click("Logbook")
  if each(true, false) {
    tab.click("Play a new one")
    expect tab.address().starts_with("/?evening=") and heading(tab).starts_with("Evening ")
  } else {
    // A test starts on March 1, 2027, which is the 60th day of the year.
    tab.click("Play tonight's")
    expect tab.address() == "/?evening=60" and heading(tab) == "Evening 60 · tonight's harbor"
  }

  expect tab.count(css(".roll")) == 0
}

test "a saved move that isn't allowed doesn't count as a turn" {
  tab = open_with(logbook_with(moves_of("4 whale, 3 whale")), slot: each(evening_slots))
  expect tab.is_visible("Turn 2 of 12")
  tab.visit("/?evening={each(1, 2)}")
  tab.click("Logbook")
  expect tab.texts(css("tbody td"))[..2] == ["No. 1", "Still on turn 2"]
}

type Flaw = no_flaw | die_not_rolled | buoy_not_free

// The harbormaster's first moves, with a flaw halfway through them. After twelve they start again.
fn moves_with(flaw: Flaw, dealt: Evening, count: Int) -> List<Move> {
  hers = Game.of_harbormaster(dealt).moves()
  var moves = List.filled_by(count, i => hers[i % 12])
  at = count / 2
  match flaw {
    :no_flaw => {}
    :die_not_rolled => while dealt.rolls[at].has(moves[at].face) {
      moves[at].face = moves[at].face % 6 + 1
    }
    :buoy_not_free => moves[at].buoy = moves[at - 1].buoy
  }

  moves
}

test "whatever moves are saved, the logbook names the turn on which the evening opens" {
  set_time_limit(120s)
  (flaw, counts) = (each(Flaw.all), [2, 11, 12, 13])
  entries = List.filled_by(counts.size, i => {
    json.encode(Entry { moves: moves_with(flaw, Evening(i + 1), counts[i]) })
  })

  tab = open_with(logbook_of(entries), slot: each(evening_slots))

  for number in 1..=counts.size {
    tab.click("Logbook")
    said = tab.texts(in_row("No. {number}", css("td")))[1]
    tab.click("No. {number}")
    opened = tab.texts(css(".tray .eyebrow")).first()
    expect said == (opened.map(it => "Still on turn {it.words().list()[1]}") else "Finished")
  }
}

// Opens a window of this size, with the evenings from 1 to `count` finished in order.
fn open_after_finishing(count: Number, width: Int, height: Int) -> BrowserTab {
  var book = Logbook {}
  for number in 1..=count {
    expect book.record(Game.of_harbormaster(Evening(number)), [])
  }

  tab = open_with(json.encode(book))
  tab.set_reduced_motion(true)
  tab.resize(width, height)
  tab
}

fn is_in_dialogs_view(tab: BrowserTab, target: Str) -> Bool {
  wait(100ms)
  (frame, box) = (tab.bounding_box(css("dialog")), tab.bounding_box(target))
  box.y >= max(frame.y, 0.0) and box.y + box.height <= frame.y + frame.height
}

test "a long logbook opens at its top, even if it was last closed at its foot" {
  set_time_limit(120s)
  (count, width, height) = each((10, 390, 800), (30, 1280, 900))
  tab = open_after_finishing(count, width, height)
  for _ in 0..2 {
    tab.click("Logbook")
    expect is_in_dialogs_view(tab, css("dialog h2")) and is_in_dialogs_view(tab, "No. {count}")
    tab.scroll_by(css("dialog"), 0, 5000)
    expect is_in_dialogs_view(tab, "Close") and not is_in_dialogs_view(tab, css("dialog h2"))
    tab.press("escape")
    expect tab.count(css("dialog")) == 0
  }
}

test "the keys reach each of a long logbook's buttons, and bring it into view" {
  set_time_limit(120s)
  tab = open_after_finishing(10, 390, 800)
  tab.press_in("Logbook", "enter")
  lines = List.filled_by(10, i => "Play your best try at evening {10 - i}")
  for label in lines + ["Play tonight's", "Play a new one", "Close"] {
    tab_to(tab, label, most_presses: 10)
    expect is_in_dialogs_view(tab, label)
  }

  tab.press("enter")
  expect tab.count(css("dialog")) == 0 and tab.is_focused("Logbook")
}

type Input = mouse | finger | keys

test "every dialog opens at its heading, in any window, by mouse, finger or keys" {
  set_time_limit(120s)
  (width, height) = each((320, 568), (568, 320), (768, 1024), (1920, 1080))
  tab = open_after_finishing(30, width, height)
  tab.click("Try again")
  place(tab, 1, "gull")
  for opener in ["How to play", "Logbook", "Start over", "Go back to turn 5"] {
    if opener.starts_with("Go back") {
      tab.visit("/?evening=1#best")
      wait(100ms)
    }

    for input in Input.all {
      match input {
        :mouse => tab.click(opener)
        :finger => tab.tap(opener)
        :keys => tab.press_in(opener, "enter")
      }

      expect is_in_dialogs_view(tab, css("dialog h2"))
      if opener == "Logbook" { expect is_in_dialogs_view(tab, "No. 30") }
      tab.press("escape")
      expect tab.count(css("dialog")) == 0
    }
  }
}
