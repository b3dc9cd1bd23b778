// The passing of the swells. A move is made at once, and the page then catches up with it, a swell
// at a time.
import ../rules/chime { Chime, chime_on }
import ../rules/swells { Swell, Turn, first_swell_of, last_swell, last_swell_of }
import ./session
import ./volume

const swell_time = 600ms
const most_echoes = 5

// The swell that's passing, or none while the page waits for the player.
pub var passing: Swell? = none

// The latest chimes, which the picture is still showing.
pub var echoes: List<Chime> = []

// How many swells the player has seen and heard.
pub live heard: Int = @passing else session.current.swells_played()

// The swell that's passing, or else the next to come.
pub live now: Swell = @passing else min(@heard + 1, last_swell)

pub fn run_turn(turn: Turn) { run(first_swell_of(turn), last_swell_of(turn), swell_time) }

action run(first: Swell, last: Swell, pace: Duration) {
  restart if running

  for swell in first..=last {
    @passing = swell
    sound(chime_on(session.current, swell))
    await sleep(pace)
  }

  @passing = none
}

fn sound(chime: Chime) {
  volume.play(chime)
  @echoes.push(chime)
  if @echoes.size > most_echoes { _ = @echoes.remove(0) }
}
