import ../rules/boat { is_served }
import ../rules/game { Game }

// Each boat has a house, whose windows light up when it's served.
pub view Town(game: Game, heard: Int) {
  <g class="town">
    <path class="far-hills" d="M-1400 191V110Q-1000 70-760 112Q-600 84-480 122T-190 191Z"/>
    <path class="land" d="M-1400 194V130Q-900 116-640 134Q-470 128-380 153T-236 194Z"/>
    for i, boat in game.evening.boats {
      <House plot={i} is_lit={boat.swell <= heard and is_served(game.harbor, boat)}/>
    }
  </g>
}

// The plots go inland from the quay. Every other one is on a street that climbs the hill.
view House(plot: Int, is_lit: Bool) {
  live x = -285 - plot * 15
  live y = if plot % 2 == 0 { 191 } else { max(180 - plot * 3, 153) }
  live height = 13 + plot * 7 % 3 * 2

  <g class="house" class.lit={is_lit} transform="translate({@x} {@y})">
    <path class="walls" d="M-10 2V{-@height}H10V2Z"/>
    <path class="roof" d="M-12 {-@height}l12-9l12 9Z"/>
    <circle class="halo" cy="-7" r="22" fill="url(#glow)"/>
    <path class="windows" d="M-6-10h4v6h-4ZM2-10h4v6h-4Z"/>
  </g>
}

pub view Lighthouse() {
  <defs>
    <linearGradient id="beam">
      <stop stop-color="#fff1c4" stop-opacity="0"/>
      <stop offset="1" stop-color="#fff1c4" stop-opacity="0.5"/>
    </linearGradient>
  </defs>
  <g class="lighthouse">
    <path class="beam" d="M0-79L-380-108V-50Z" fill="url(#beam)"/>
    <path class="tower" d="M-12-14L-7-72H7L12-14Z"/>
    <path class="stripes" d="M-11-26L-10-38H10L11-26ZM-9-50L-8-61H8L9-50Z"/>
    <circle cy="-79" r="30" fill="url(#glow)"/>
    <path d="M-5-85H5V-73H-5Z" fill="#fff1c4"/>
    <path class="land" d="M-10-74H10V-71H-10ZM-8-85L0-94L8-85ZM14-12V-27L27-35L40-27V-8Z"/>
    <path class="land" d="M-86 4L-60-4L-44-3L-24-16H22L52-9L70-10L104 4Z"/>
  </g>
}
