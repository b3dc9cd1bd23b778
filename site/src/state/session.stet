// The game that's being played. The address says which evening it is, and the logbook has its
// moves.
import json
import locale
import router
import storage
import time
import widgets/toasts
import ../rules/calendar { evening_of }
import ../rules/evening { Evening, Number, last_number }
import ../rules/game { Game, Move }
import ../rules/logbook { Logbook, read_logbook }

pub var tonight: Number = tonights_number()
live linked: Number? = Number.of(router.query("evening")?.to_int() else 0)
pub live number: Number = @linked else @tonight
pub live is_link_broken = router.query("evening") is not none and @linked is none

const saved_key = "logbook"

live saved = storage.slot(
  saved_key,
  Logbook {},
  from_text: read_logbook,
  on.outside_change: notice_outside_change(),
)

pub live kept = @saved.value

// How often another tab has changed the game that this one was showing.
pub var outside_changes = 0

// The logbook as this tab last saved it or heard of it.
var known = @saved.value

task report_damage {
  if Storage.get(:local, saved_key) is some(text) and json.try_decode<Logbook>(text) is none {
    toasts.show("Some of your saved evenings couldn't be read.", kind: :warning, duration: 10s)
  }
}

live dealt = Evening(@number)
pub live current = @kept.latest_try(@dealt)

var wants_harbormaster = false

// The harbormaster's dice would spoil the evening, so they're shown only once it's over.
pub live shows_harbormaster = @wants_harbormaster and @current.is_over()

// The game that the page draws and sounds.
pub live shown: Game = if @shows_harbormaster {
  Game.of_harbormaster(@current.evening)
} else {
  @current
}

// Returns false if the move isn't allowed, or another tab has moved first.
pub fn play(move: Move) -> Bool {
  var next = copy @current
  next.play(move) and save(next)
}

pub fn start_again() { _ = save(Game(@dealt, [])) }

// If this tab turns out to be behind the logbook, it saves nothing, and catches up instead.
fn save(played: Game) -> Bool {
  hide_harbormaster()
  seen = @current.moves()
  if not @saved.change(book => book.record(played, seen)) { return false }
  @known = @saved.value
  true
}

fn notice_outside_change() {
  if @saved.value.moves_in(@number) != @known.moves_in(@number) { @outside_changes += 1 }
  @known = @saved.value
}

pub fn toggle_harbormaster() { @wants_harbormaster = not @wants_harbormaster }

pub fn hide_harbormaster() { @wants_harbormaster = false }

pub fn open_another() { router.push("?evening={Random.below(last_number) + 1}") }

// The page may have been open since before midnight.
pub fn open_tonight() {
  @tonight = tonights_number()
  router.push("?evening={@tonight}")
}

fn tonights_number() -> Number {
  now = Clock.now()
  evening_of(locale.local_date(now) else time.date(now))
}
