// The passing of the swells. A move is made at once, and the page then catches up with it, a swell
// at a time.
import ../rules/chime { Chime, chime_on }
import ../rules/evening { Kind, Number }
import ../rules/pace { rest_after }
import ../rules/swells { Swell, Turn, first_swell_of, last_swell, last_swell_of, last_turn }
import ./session
import ./volume

const swell_time = 600ms
const playback_swell_time = 400ms
const pause_before_playback = 2s
const most_echoes = 5

// The swell that's passing, or none while the page waits for the player.
pub var passing: Swell? = none

// The latest chimes, which the picture is still showing.
pub var echoes: List<Chime> = []

// The picture never rings a buoy or pays a boat that the dice in it wouldn't.
tested claim every chime in @echoes { chime == chime_on(session.shown, chime.swell) }

task forget_echoes {
  restart on session.shows_target_dice

  @echoes.clear()
}

// How many swells the player has seen and heard.
pub live heard: Int = @passing else session.shown.swells_played()

// The swell that's passing, or else the next to come.
pub live now: Swell = @passing else min(@heard + 1, last_swell)

pub live is_turn_running = run_turn.running
pub live is_playing_back = play_back.running

pub action run_turn(turn: Turn) {
  restart if running

  await pass(first_swell_of(turn), last_swell_of(turn), swell_time)
  if turn == last_turn { play_back(pause_before_playback) }
}

action play_back(pause: Duration) {
  restart if running

  await sleep(pause)
  @echoes.clear()
  await pass(1, last_swell, playback_swell_time)
}

pub fn toggle_playback() {
  if @is_playing_back { stop() } else { play_back(0s) }
}

pub action play_best_try(kind: Kind, number: Number) {
  restart if running

  session.show_best_try(kind, number)

  // A change of game stops the swells, so that has to be over before these begin.
  await next_draw()
  play_back(0s)
}

pub fn stop() {
  run_turn.stop()
  play_back.stop()
  @passing = none
  @echoes.clear()
}

// Each swell is timed from the first, so that a slow frame can't drag the rhythm.
fn pass(first: Swell, last: Swell, pace: Duration) {
  var due = Clock.monotonic()
  for swell in first..=last {
    @passing = swell
    sound(chime_on(session.shown, swell))

    sounded = Clock.monotonic()
    rest = Duration.from_ms(rest_after((sounded - due).ms(), pace.ms()))
    due = sounded + rest
    await sleep(rest)
  }

  @passing = none
}

fn sound(chime: Chime) {
  volume.play(chime)
  @echoes.push(chime)
  if @echoes.size > most_echoes { _ = @echoes.remove(0) }
}
