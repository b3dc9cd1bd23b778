// The real Speaker, which plays through Web Audio.
import browser
import ../rules/chime { Chime }
import ./speaker { Speaker }
import ./voices { Cue }

const echo_seconds = 2.0

// A sound is asked for slightly ahead, so that its attack isn't clipped.
const lead_seconds = 0.02

// A chime that has waited this long for the sound to start has missed its swell.
const longest_wait = 600ms

data Studio { context: AudioContext, input: AudioNode, noise: AudioBuffer }

// A browser allows sound only after a click or a key press, so this is made for the first chime.
var studio: Studio? = none

pub data Synthesizer {}

pub Synthesizer is Speaker {
  fn play(self, chime: Chime) { play_once_awake(chime) }

  fn hush(self) {
    play_once_awake.stop()
    close_studio()
  }
}

// A phone suspends a page's sound when it's locked or takes a call. The sound's clock stops too, so
// chimes that were booked meanwhile would all sound together. The game goes on silently instead.
action play_once_awake(chime: Chime) {
  restart if running

  open = open_studio() else return
  if open.context.state is not :running {
    asked = Clock.monotonic()
    await open.context.resume() catch _ { return }
    if Clock.monotonic() - asked > longest_wait { return }
  }

  cue = Cue {
    context: open.context,
    output: open.input,
    time: open.context.current_time + lead_seconds,
  }

  voices.wash(cue, open.noise)
  for buoy in chime.bells { voices.ring_bell(cue, buoy) }
  if chime.has_horn { voices.blow_horn(cue, chime.swell) }
}

fn open_studio() -> Studio? {
  if @studio is none and window.supports("AudioContext") { @studio = build_studio() }
  @studio
}

action close_studio() {
  overlap if running

  open = @studio.take() else return
  await open.context.close() catch _ {}
}

// Each sound goes to a limiter by two ways: straight, and through an echo off the water.
fn build_studio() -> Studio {
  context = AudioContext()
  noise = fading_noise(context)
  input = GainNode(context)
  echo = ConvolverNode(context, buffer: noise)
  limiter = DynamicsCompressorNode(context, threshold: -12.0, knee: 8.0)
  input.connect(limiter)
  input.connect(echo)
  echo.connect(limiter)
  limiter.connect(context.destination)
  Studio { context, input, noise }
}

fn fading_noise(context: AudioContext) -> AudioBuffer {
  length =
    (context.sample_rate * echo_seconds).round().to_int() else panic("a sample rate is finite")
  buffer = AudioBuffer(length: length, number_of_channels: 2, sample_rate: context.sample_rate)

  // This is Park and Miller's generator, which is quick enough not to delay the first bell.
  modulus = 2_147_483_647
  var state = 20_270_108
  for channel in 0..2 {
    var samples = List<F32>()
    for i in 0..length {
      state = state * 16_807 % modulus
      fade = 1.0 - F64(i) / F64(length)
      samples.push(F32((F64(state) / F64(modulus) * 2.0 - 1.0) * fade * fade))
    }

    buffer.copy_to_channel(Float32Array(samples), channel)
  }

  buffer
}
