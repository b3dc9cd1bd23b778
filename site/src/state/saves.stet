// The logbooks that the browser keeps, one for each kind of game.
import json
import storage
import widgets/toasts
import ../rules/evening { Kind }
import ../rules/game { Game, Move }
import ../rules/logbook { Logbook, read_logbook }

// Each kind has a slot of its own, so that saving one never writes over the other, even from a tab
// that's still running an older version.
const evenings_key = "logbook"
const regattas_key = "regattas"

// Earlier versions kept the evenings in :local, where a killed browser can lose a minute of saves.
// Their logbook stands in until this version has one, and is never changed.
var inherited: Logbook? = logbook_to_carry_over()

// How often a slot has taken a logbook that this tab didn't save.
pub var outside_writes = 0

live evenings = storage.slot(
  evenings_key,
  @inherited else Logbook {},
  from_text: read_logbook,
  area: :unsent,
  on.outside_change: @outside_writes += 1,
)

live regattas = storage.slot(
  regattas_key,
  Logbook {},
  from_text: read_logbook,
  area: :unsent,
  on.outside_change: @outside_writes += 1,
)

pub type Logbooks { evenings: Logbook, regattas: Logbook }

pub fn Logbooks.of(self, kind: Kind) -> read Logbook {
  match kind {
    :evening => @evenings
    :regatta => @regattas
  }
}

pub live logbooks = Logbooks { evenings: @evenings.value, regattas: @regattas.value }

// Does `Logbook.record` on the newest logbook of the game's kind, which this tab then has too.
pub fn record(game: Game, seen: [Move], is_agreed: Bool) -> Bool {
  match game.evening.kind {
    :evening => @evenings.change(book => book.record(game, seen, is_agreed: is_agreed))
    :regatta => @regattas.change(book => book.record(game, seen, is_agreed: is_agreed))
  }
}

// Takes in whatever this tab has missed.
pub fn read_again() {
  @evenings.read_again()
  @regattas.read_again()
}

// Waits for what a kill took, which comes back a moment after the page opens. Only then is it known
// whether a save is damaged, or an old one needs carrying over.
pub fn recover() {
  // There's no such file, but files are answered only once :unsent has been put back.
  _ = await Storage.get_file(evenings_key)
  report_damage(:evening, Storage.get(:unsent, evenings_key) else Storage.get(:local, evenings_key))
  report_damage(:regatta, Storage.get(:unsent, regattas_key))
  if logbook_to_carry_over() is some(older) { @evenings.set(older) }
}

fn logbook_to_carry_over() -> Logbook? {
  if Storage.get(:unsent, evenings_key) is not none { return none }
  read_logbook(try Storage.get(:local, evenings_key))
}

fn report_damage(kind: Kind, stored: Text?) {
  if stored is some(text) and json.try_decode<Logbook>(text) is none {
    toasts.show("Some of your saved {kind.name}s couldn't be read.", kind: :warning, duration: 10s)
  }
}
