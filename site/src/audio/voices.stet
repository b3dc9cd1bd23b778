// The page's instruments, which are all built from oscillators and noise.
import browser
import ../rules/buoy { Buoy }
import ../rules/swells { Swell, turn_of }

// These are E5, B4, A4, D4 and G3. They're from one pentatonic scale, so any of them go together.
table pitch(buoy: Buoy) -> F64 {
  :tern   => 659.26
  :gull   => 493.88
  :puffin => 440.0
  :seal   => 293.66
  :whale  => 196.0
}

// The horns go round G, E, C and D, a turn at a time. So a good evening has a bass line.
const horn_pitches: List<F64> = [98.0, 82.41, 130.81, 146.83]

data Partial { ratio: F64, level: F64, seconds: F64 }

// A bell's overtones aren't whole multiples of its note, and the higher ones die away sooner. The
// two that are nearest to 1 beat against each other, as they do in cast metal.
const partials: List<Partial> = [
  Partial { ratio: 0.5, level: 0.03, seconds: 3.6 },
  Partial { ratio: 1.0, level: 0.1, seconds: 3.0 },
  Partial { ratio: 1.004, level: 0.03, seconds: 2.6 },
  Partial { ratio: 2.0, level: 0.05, seconds: 1.8 },
  Partial { ratio: 2.76, level: 0.03, seconds: 0.9 },
  Partial { ratio: 4.07, level: 0.018, seconds: 0.5 },
  Partial { ratio: 5.4, level: 0.012, seconds: 0.22 },
]

// Where and when a sound is to be played.
pub data Cue { context: AudioContext, output: AudioNode, time: F64 }

pub fn ring_bell(cue: Cue, buoy: Buoy) {
  // Each bell comes from where its buoy floats.
  place = StereoPannerNode(cue.context, pan: F64(Int(buoy) - 2) * 0.3)
  place.connect(cue.output)
  for partial in partials {
    tone = OscillatorNode(cue.context, frequency: pitch(buoy) * partial.ratio)
    sound_once(Cue { ..cue, output: place }, tone, partial.level, 0.004, partial.seconds)
  }
}

pub fn blow_horn(cue: Cue, swell: Swell) {
  root = horn_pitches[(turn_of(swell) - 1) % horn_pitches.size]
  far_off = muffled(cue, 520.0)
  for ratio in [1.0, 1.5, 2.005] {
    reed = OscillatorNode(cue.context, frequency: root * ratio, type: :sawtooth)
    sound_once(far_off, reed, 0.06 / ratio, 0.14, 2.6)
  }
}

// Water washes past on every swell, so the silent ones can be counted too.
pub fn wash(cue: Cue, noise: AudioBuffer) {
  sound_once(muffled(cue, 650.0), AudioBufferSourceNode(cue.context, buffer: noise), 0.1, 0.16, 1.4)
}

fn muffled(cue: Cue, cutoff: F64) -> Cue {
  filter = BiquadFilterNode(cue.context, type: :lowpass, frequency: cutoff)
  filter.connect(cue.output)
  Cue { ..cue, output: filter }
}

// Plays a source that rises to `level` in `attack` seconds, and then dies away.
fn sound_once(cue: Cue, source: AudioScheduledSourceNode, level: F64, attack: F64, seconds: F64) {
  volume = GainNode(cue.context, gain: 0.0)
  volume.gain.set_value_at_time(0.0, cue.time)
  volume.gain.linear_ramp_to_value_at_time(level, cue.time + attack)
  volume.gain.exponential_ramp_to_value_at_time(0.0002, cue.time + seconds)
  source.connect(volume)
  volume.connect(cue.output)
  source.start(cue.time)
  source.stop(cue.time + seconds)
}
