// Planting a save. A test makes a logbook's text, and then either opens the page with it, or plants
// it in a tab that's already open.
import json
import test_tabs { BrowserTab, TabStorageArea, open_blank_tab, open_tab }
import ../rules/evening { Kind, Number, deal }
import ../rules/game { Game, Move }
import ../rules/logbook { Entry, Logbook }

// Where the browser keeps each logbook. The page carries an old version's evenings over.
pub table Slot | area: TabStorageArea | key: Str {
  evenings     | :unsent              | "logbook"
  regattas     | :unsent              | "regattas"
  old_version  | :local               | "logbook"
}

pub const evening_slots: List<Slot> = [:evenings, :old_version]

pub fn slot_for(kind: Kind) -> Slot {
  if kind is :evening { :evenings } else { :regattas }
}

// Saves a logbook as another tab would. A tab that doesn't hear of it has missed those moves.
pub fn plant(tab: BrowserTab, logbook: Str, slot: Slot = :evenings, is_heard: Bool = true) {
  tab.store(slot.area, slot.key, logbook, is_heard: is_heard)
}

pub fn saved_in(tab: BrowserTab, slot: Slot = :evenings) -> Text? {
  tab.stored(slot.area, slot.key)
}

// Opens an evening, or a regatta if that's the slot's kind, with this logbook already saved.
pub fn open_with(logbook: Str, slot: Slot = :evenings, number: Number = 1) -> BrowserTab {
  address = if slot is :regattas { "/?regatta={number}" } else { "/?evening={number}" }

  // An old save is there before the page is first opened. Today's slots can be found only after.
  is_old = slot is :old_version
  tab = if is_old { open_blank_tab() } else { open_tab(address) }
  plant(tab, logbook, slot: slot)
  if is_old { tab.visit(address) } else { tab.reload() }
  tab
}

// The logbook that the page would have saved after these tries at one game.
pub fn logbook_after(tries: [List<Move>], kind: Kind = :evening, number: Number = 1) -> Text {
  var book = Logbook {}
  dealt = deal(kind, number)
  for moves in tries {
    seen = book.moves_in(number)
    expect book.record(Game(dealt, moves), seen)
  }

  json.encode(book)
}

// A logbook with these moves as a game's latest try. They aren't checked, and make no best score.
// All else is as in `over`.
pub fn logbook_with(moves: [Move], number: Number = 1, over: Text? = none) -> Text {
  var book = if over is some(text) { json.decode<Logbook>(text) } else { Logbook {} }
  book.entries.get_or_insert(number, Entry {}).moves = moves
  json.encode(book)
}

// What an old version wrote for evening 1, when a best score had no dice of its own.
pub fn old_logbook(latest: [Move], boats: Int, coins: Int) -> Text {
  moves = latest.map(move => `{"face":` + "{move.face}" + `,"buoy":"` + move.buoy.name + `"}`)
  `{"entries":[[1,{"moves":[MOVES],"best":{"taken":{"boats":BOATS,"coins":COINS},"target":{"boats":16,"coins":106}}}]]}`
    .replace("MOVES", moves.join(","))
    .replace("BOATS", "{boats}")
    .replace("COINS", "{coins}")
}

// A logbook with these texts as its entries, for the evenings from 1 on.
pub fn logbook_of(entries: [Text]) -> Text {
  pairs = List.filled_by(entries.size, i => "[{i + 1},{entries[i]}]")
  `{"entries":[` + pairs.reversed().join(",") + "]}"
}
