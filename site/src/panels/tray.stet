// This turn's dice, and a line that says what to do with them.
import ../parts/die_face { DieFace }
import ../rules/buoy { Buoy }
import ../rules/die { Face }
import ../rules/swells { Turn, first_swell_of, last_turn }
import ../rules/trial { Trial }
import ../state/hand
import ../state/session
import ../words

data Prompt { headline: Text, detail: Text }

pub view Tray(turn: Turn) {
  live prompt = prompt_for(turn)

  <div class="tray">
    <div class="dice" role="group" aria-label="Your dice" key={turn}>
      for face in session.current.roll() {
        <button
          class="plain die"
          aria-label="Pick up the {face}"
          aria-pressed={hand.held == face}
          on.click={hand.pick_up(face)}
        >
          <DieFace face={face}/>
        </button>
      }
    </div>
    <div class="prompt" role="status">
      <small class="eyebrow">"Turn {turn} of {last_turn}"</small>
      <h2>{@prompt.headline}</h2>
      <p>{@prompt.detail}</p>
    </div>
  </div>
}

fn prompt_for(turn: Turn) -> Prompt {
  if hand.trying is some(tried) { return trying(tried, turn) }
  if hand.pressed is some(buoy) { return refusal(buoy, turn) }
  if hand.held is some(face) { return holding(face, turn) }
  Prompt {
    headline: "Pick a die. It sets how often a buoy rings.",
    detail: "Ring every hoop below a boat, and it pays the pips on those dice.",
  }
}

fn refusal(buoy: Buoy, turn: Turn) -> Prompt {
  die = session.current.harbor.die_on(buoy, first_swell_of(turn))
    else return Prompt { headline: "Pick a die first.", detail: "Then put it on {buoy.title}." }

  Prompt {
    headline: "{buoy.title} is still ringing its {die.face}.",
    detail: words.about_expiry(die),
  }
}

fn holding(face: Face, turn: Turn) -> Prompt {
  Prompt {
    headline: "Put the {face} on a free buoy.",
    detail: "It will ring {words.rhythm(face, first_swell_of(turn))}.",
  }
}

fn trying(tried: Trial, turn: Turn) -> Prompt {
  (face, title) = (tried.move.face, tried.move.buoy.title)
  how = how_to_place(tried.move.buoy)
  Prompt {
    headline: words.about_trial(tried),
    detail: "{title} would ring {words.rhythm(face, first_swell_of(turn))}. {how} to place the {face}.",
  }
}

fn how_to_place(buoy: Buoy) -> Text {
  if hand.pressed is none { return "Click" }
  if hand.focused == buoy { "Tap again or press Enter" } else { "Choose {buoy.title} again" }
}
