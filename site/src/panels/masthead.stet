import icons { Icon }
import ../state/session
import ../state/volume

pub view Masthead() {
  <header>
    <hgroup>
      <h1>"Dice for Bell Buoys"</h1>
      <p id="evening">
        "Evening {session.number}"
        if session.number == session.tonight { " · tonight's harbor" }
        if session.is_link_broken { ", since the link's evening doesn't exist" }
      </p>
    </hgroup>
    <div class="tools">
      <button
        class="ghost icon"
        aria-label="Mute"
        aria-pressed={volume.is_muted}
        data-tip={if volume.is_muted { "Turn the sound on" } else { "Turn the sound off" }}
        on.click={volume.toggle()}
      >
        <Icon name={if volume.is_muted { icons.volume_x } else { icons.volume_2 }}/>
      </button>
    </div>
  </header>
}
