import icons { Icon }
import ../state/address
import ../state/arrival
import ../state/going_back
import ../state/session
import ../state/volume
import ./help { HelpDialog }
import ./logbook_dialog { LogbookDialog }

pub view Masthead() {
  var shows_help = false
  var shows_logbook = false
  live other = session.kind.other()

  <header>
    <hgroup>
      <h1>"Dice for Bell Buoys"</h1>
      <p id="evening">
        "{session.kind.title} {session.number}"
        if session.kind is :evening and session.number == arrival.tonight { " · tonight's harbor" }
        if address.is_broken {
          ", since the link's {address.kind_asked_for.name} doesn't exist"
        }
      </p>
      <div class="ways">
        <a class="button ghost small" href={address.of(@other, session.number)}>
          "Go to {@other.name} {session.number}"
        </a>
        if session.current.is_under_way() and not session.shows_best_try {
          <button class="ghost small" on.click={going_back.start_over()}>"Start over"</button>
        }
      </div>
    </hgroup>
    <div class="tools">
      <button class="ghost help" aria-label="How to play" on.click={@shows_help = true}>
        <Icon name={icons.circle_question_mark}/>
        <span class="wide-only">"How to play"</span>
      </button>
      <button
        class="ghost icon"
        aria-label="Logbook"
        data-tip="Logbook and other evenings"
        on.click={@shows_logbook = true}
      >
        <Icon name={icons.book_open}/>
      </button>
      <button
        class="ghost icon"
        aria-label="Mute"
        aria-pressed={volume.is_muted}
        data-tip={if volume.is_muted { "Turn the sound on" } else { "Turn the sound off" }}
        on.click={volume.toggle()}
      >
        <Icon name={if volume.is_muted { icons.volume_x } else { icons.volume_2 }}/>
      </button>
    </div>
  </header>
  if @shows_help { <HelpDialog on.close={@shows_help = false}/> }
  if @shows_logbook { <LogbookDialog on.close={@shows_logbook = false}/> }
}
