// Sound is behind a port, so that a test can hear exactly what the page plays.
import ../rules/chime { Chime }

pub port Speaker {
  play(chime: Chime)

  // Cuts off whatever is still ringing.
  hush()
}
