// What the page tests share. Their tries are in tries.tests, and their saves in planting.tests.
import test_tabs { BrowserTab, css, wait }
import ../audio/speaker { Speaker }
import ../rules/buoy { Buoy }
import ../rules/chime { Chime }
import ../rules/game { Move }
import ./planting { logbook_after, logbook_with, open_with }
import ./tries { eleven_moves, try_of_37, try_of_95 }

pub data SilentSpeaker {}

pub SilentSpeaker is Speaker {
  fn play(self, _chime: Chime) {}
  fn hush(self) {}
}

// Opening the page.

// This gets to the same place as playing `eleven_moves` more quickly, by way of a saved game.
pub fn open_at_last_turn() -> BrowserTab { open_with(logbook_with(eleven_moves)) }

// Plays the last die of the try of 95, so its chimes are about to begin.
pub fn open_after_95() -> BrowserTab {
  tab = open_at_last_turn()
  place(tab, 5, "gull")
  tab
}

// Opens the ending of the try of 37, with the 95 as the best try.
pub fn open_after_95_and_37() -> BrowserTab { open_with(logbook_after([try_of_95, try_of_37])) }

// Doing what a player would.

pub fn begin_turn(tab: BrowserTab, face: Int, buoy: Str) {
  tab.click("Pick up the {face}")
  tab.click(css("#lane-{buoy}"))
}

// Places a die, and waits for the turn's swells to pass.
pub fn place(tab: BrowserTab, face: Int, buoy: Str) {
  begin_turn(tab, face, buoy)
  wait(2s)
}

pub fn play(tab: BrowserTab, moves: [Move]) {
  for move in moves { place(tab, move.face, move.buoy.name) }
}

pub fn play_best(tab: BrowserTab, game: Str = "evening 1") {
  tab.click("Logbook")
  tab.click("Play your best try at {game}")
  wait(100ms)
}

// Presses Tab until a control has the focus.
pub fn tab_to(tab: BrowserTab, label: Str, most_presses: Int = 20) {
  for _ in 0..most_presses {
    if not tab.is_focused(label) { tab.press("tab") }
  }

  expect tab.is_focused(label)
}

// Reading what's shown and heard.

pub fn heading(tab: BrowserTab) -> Text { tab.texts(css("#evening")).join("") }

pub fn dice_in_tray(tab: BrowserTab) -> List<Int> {
  [1, 2, 3, 4, 5, 6].filter(face => tab.is_visible("Pick up the {face}"))
}

pub fn prompt(tab: BrowserTab) -> Text { tab.texts(css(".prompt h2, .prompt p")).join(" ") }

pub fn score(tab: BrowserTab) -> List<Text> { tab.texts(css("#coins, #boats, #target")) }

// The swells in whose columns the chart draws a mark of this kind.
pub fn swells_with(tab: BrowserTab, mark: Str) -> List<Int> {
  List.filled_by(36, i => i + 1).filter(swell => tab.count(css("{mark}[data-swell='{swell}']")) > 0)
}

pub fn costs(tab: BrowserTab) -> List<Text> { tab.texts(css(".cost b")) }

pub fn review(tab: BrowserTab) -> Text { tab.texts(css("#review")).join("") }

pub fn shows_no_review(tab: BrowserTab) -> Bool {
  review(tab) == "" and tab.count(css(".cost, .costly-turn")) == 0
}

// Evening 1, after the first four of the eleven moves.
pub fn expect_turn_5(tab: BrowserTab) {
  expect tab.is_visible("Turn 5 of 12") and score(tab) == ["26", "4/16", "106"]
  expect dice_in_tray(tab) == [2, 5, 6]
  expect shows_no_review(tab)
  expect Buoy.all.map(buoy => swells_with(tab, "#lane-{buoy.name} .dot"))
    == [[], [10, 16], [4, 7, 10, 13], [7, 10, 13, 16], [1, 5, 9]]
}

// Writes a chime as its swell, the initials of its bells, and "!" for a horn.
pub fn notation(chime: Chime) -> Text {
  bells = chime.bells.map(buoy => "{buoy.title.first_bytes(1)}").join("")
  "{chime.swell}{bells}{if chime.has_horn { "!" } else { "" }}"
}
