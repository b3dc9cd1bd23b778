// What takes the tray's place once the evening is over, or while its best try is showing.
import browser
import icons { Icon }
import widgets/toasts
import ../rules/game { Game }
import ../rules/rank { rank_for }
import ../rules/swells { last_swell }
import ../state/address
import ../state/going_back
import ../state/session
import ../state/tide
import ../words

pub view Ending() {
  live coins = session.current.takings_by(last_swell).coins
  live target = session.current.evening.target().coins

  <div class="ending">
    <PlayButton/>
    <div class="prompt" role="status">
      <small class="eyebrow">"Your rank tonight"</small>
      <h2>{rank_for(session.kind, @coins, @target).title}</h2>
      <p>{words.about_result(session.kind, @coins, @target)}</p>
    </div>
    <div class="choices">
      <button class="small" on.click={address.open_another(session.kind)}>
        <Icon name={icons.sailboat}/>"Another {session.kind.name}"
      </button>
      <button class="small" on.click={going_back.start_over()}>
        <Icon name={icons.rotate_ccw}/>"Try again"
      </button>
      <button
        class="small"
        aria-pressed={session.shows_target_dice}
        on.click={session.toggle_target_dice()}
      >
        <Icon name={icons.anchor}/>
        if session.kind is :evening { "Harbormaster's dice" } else { "Best dice" }
      </button>
      <button class="small" on.click={await copy_result()}>
        <Icon name={icons.share_2}/>"Copy result"
      </button>
    </div>
    <Verdict/>
  </div>
}

pub view BestTry(game: Game) {
  live taken = game.takings_by(last_swell)
  live boats = game.evening.boats.size

  <div class="ending">
    <PlayButton/>
    <div class="prompt" role="status">
      <small class="eyebrow">"From your logbook"</small>
      <h2>"Your best try"</h2>
      <p>"It took {@taken.coins.with_noun("coin", "coins")} from {@taken.boats}/{@boats} boats."</p>
    </div>
    <button class="way-back" on.click={address.leave_best_try()}>
      <Icon name={icons.arrow_left}/>"Back to your latest try"
    </button>
    <Verdict/>
  </div>
}

view Verdict() {
  <p id="review" role="status">
    if session.review is some(review) { "{words.about_review(review)}" }
  </p>
}

view PlayButton() {
  live label = if tide.is_playing_back { "Stop the chimes" } else { "Play the chimes" }

  <button
    class="plain play"
    aria-label={@label}
    data-tip={@label}
    on.click={tide.toggle_playback()}
  >
    <Icon name={if tide.is_playing_back { icons.square } else { icons.play }}/>
  </button>
}

fn copy_result() {
  link = "{window.origin}{window.location.pathname}{address.of(session.kind, session.number)}"
  if await Clipboard.write("{words.postcard(session.current)}\n{link}") {
    toasts.show("Copied, with a link to the same boats and dice.", kind: :success)
  } else {
    toasts.show(
      "This browser wouldn't copy it. The {session.kind.name}'s link is {link}",
      kind: :error,
    )
  }
}
