import storage
import ../audio/speaker { Speaker }
import ../rules/chime { Chime }

live muted = storage.slot("muted", false)
pub live is_muted = @muted.value

pub fn toggle() {
  @muted.set(not @is_muted)
  if @is_muted { Speaker.hush() }
}

pub fn play(chime: Chime) {
  if not @is_muted { Speaker.play(chime) }
}
