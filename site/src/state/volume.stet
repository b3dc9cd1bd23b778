import storage
import ../audio/speaker { Speaker }
import ../rules/chime { Chime }

live muted = storage.slot("muted", false, on.outside_change: hush_if_muted())
pub live is_muted = @muted.value

pub fn toggle() {
  @muted.set(not @is_muted)
  hush_if_muted()
}

fn hush_if_muted() {
  if @is_muted { Speaker.hush() }
}

pub fn play(chime: Chime) {
  if not @is_muted { Speaker.play(chime) }
}
