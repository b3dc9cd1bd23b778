import ../parts/die_face { DieShape }
import ../rules/buoy { Buoy }
import ../rules/harbor { Harbor }
import ../state/hand
import ../state/tide

// A buoy takes a die just as its lane in the chart does. Keys and screen readers use the lane.
pub view BellBuoy(buoy: Buoy, harbor: Harbor) {
  live afloat = harbor.die_on(buoy, tide.now)
  live strikes = tide.echoes.filter(chime => chime.bells.has(buoy)).map(chime => chime.swell)

  <g
    class="bell-buoy buoy-{buoy.name}"
    class.open={hand.can_place_on(buoy)}
    class.aimed={hand.is_trying(buoy)}
    role="presentation"
    id="buoy-{buoy.name}"
    style.--place={Int(buoy) - 2}
    on.click={hand.press(buoy)}
    on.pointermove={hand.hover(buoy, event)}
    on.pointerleave={hand.hover(none, event)}
  >
    <rect class="reach" x="-48" y="-100" width="96" height="130"/>
    <ellipse class="pool" cy="2" rx="42" ry="7"/>
    for swell in @strikes {
      <ellipse class="ripple" cy="2" rx="42" ry="7" data-swell={swell}/>
      <circle class="peal" cy="-55" r="20"/>
    }
    <g class="bobbing">
      <Tower last_strike={@strikes.last()}/>
      <g transform="translate(-13 -39) scale(0.65)">
        if @afloat is some(die) {
          <g class="landing" key={die.placed}><DieShape face={die.face}/></g>
        } else if hand.is_trying(buoy) and hand.held is some(face) {
          <g class="hovering"><DieShape face={face}/></g>
        } else {
          <rect class="cradle" x="2" y="2" width="36" height="36" rx="8"/>
        }
      </g>
    </g>
    <text y="25">{buoy.title}</text>
  </g>
}

view Tower(last_strike: Int?) {
  <path class="cage" d="M-23-11L-15-64Q-13-76 0-76Q13-76 15-64L23-11M0-76V-83"/>
  <path class="float" d="M-31-12H31L27 0Q0 7-27 0Z"/>
  <path class="shade" d="M-29-5H29L27 0Q0 7-27 0Z"/>

  // A new key starts the swing again.
  <g key={last_strike else 0} class.struck={last_strike is not none}>
    <circle class="lamp" cy="-86" r="4"/>
    <g class="bell">
      <circle cy="-47" r="2.6"/>
      <path d="M-1.5-75h3v4Q8-70 8-61Q8-53 12-49H-12Q-8-53-8-61Q-8-70-1.5-71Z"/>
    </g>
  </g>
}
