// The sky and the sea, which meet at a height of 190. Each is a sunset laid over a night, and the
// sunset fades as --dusk goes from 0 to 1.
import random

data Speck { x: Int, y: Int, size: Int }

const stars = scatter(1, 150, 4, 165)
const wavelets = scatter(2, 130, 195, 325)

fn scatter(seed: Int, count: Size, top: Int, bottom: Int) -> List<Speck> {
  var rng = random.new(seed)
  List.filled_by(count, _ => Speck {
    x: rng.between(-1100, 1100),
    y: rng.between(top, bottom),
    size: rng.between(4, 12),
  })
}

pub view Sky() {
  <defs>
    <linearGradient id="night-sky" x2="0" y2="1">
      <stop stop-color="#060b1e"/>
      <stop offset="1" stop-color="#2b3a73"/>
    </linearGradient>
    <linearGradient id="sunset-sky" x2="0" y2="1">
      <stop stop-color="#2a3570"/>
      <stop offset="0.42" stop-color="#7e548f"/>
      <stop offset="0.74" stop-color="#e5827a"/>
      <stop offset="1" stop-color="#ffcb85"/>
    </linearGradient>
    <radialGradient id="glow">
      <stop stop-color="#ffe2a0" stop-opacity="0.75"/>
      <stop offset="0.4" stop-color="#ffcf80" stop-opacity="0.22"/>
      <stop offset="1" stop-color="#ffcf80" stop-opacity="0"/>
    </radialGradient>
  </defs>
  <rect x="-1400" width="2800" height="191" fill="url(#night-sky)"/>
  <rect class="by-day" x="-1400" width="2800" height="191" fill="url(#sunset-sky)"/>
  <g class="by-night" fill="#eef1ff">
    for i, star in stars key i {
      <circle cx={star.x} cy={star.y} r={F64(star.size) / 11.0}/>
    }
    <path class="moon" d="M176 60a19 19 0 1 0 20 27a17 17 0 0 1-20-27"/>
  </g>
  <g class="sun">
    <circle cx="180" cy="150" r="150" fill="url(#glow)"/>
    <circle cx="180" cy="150" r="27" fill="#fff1c4"/>
  </g>
  <path
    class="clouds"
    d="M-330 96h150M-280 106h170M60 124h110M20 133h80M290 82h130M340 91h150M-760 70h190M-700 80h90M680 118h200"
  />
}

pub view Sea() {
  <defs>
    <linearGradient id="night-sea" x2="0" y2="1">
      <stop stop-color="#1d2c5c"/>
      <stop offset="1" stop-color="#0a1226"/>
    </linearGradient>
    <linearGradient id="sunset-sea" x2="0" y2="1">
      <stop stop-color="#c2808a"/>
      <stop offset="0.2" stop-color="#5d5489"/>
      <stop offset="0.55" stop-color="#23305f"/>
      <stop offset="1" stop-color="#0a1226"/>
    </linearGradient>
  </defs>
  <rect x="-1400" y="190" width="2800" height="151" fill="url(#night-sea)"/>
  <rect class="by-day" x="-1400" y="190" width="2800" height="151" fill="url(#sunset-sea)"/>
  <path
    class="glitter"
    d="M146 194h68M158 200h52M140 207h30m8 0h40M160 215h34M150 225h18m10 0h32M168 237h26"
  />
  <g class="wavelets">
    // The nearer that a wavelet is, the longer it looks.
    for i, wave in wavelets key i {
      <rect x={wave.x} y={wave.y} width={wave.size * (wave.y - 160) / 26} height="1.3" rx="1"/>
    }
  </g>
}
