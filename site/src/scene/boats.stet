import ../parts/boat_shape { BoatShape }
import ../rules/boat { Boat, pay }
import ../rules/harbor { Harbor }
import ../state/tide

// A boat sails in from the right, and is in the middle of the picture on its own swell. It carries
// a lantern for each bell that it listens for, which is lit once a die will ring that bell.
pub view Vessel(boat: Boat, harbor: Harbor) {
  live away = boat.swell - tide.heard
  live coins = pay(harbor, boat)

  <g
    class="vessel"
    class.paid={@away <= 0 and @coins > 0}
    class.home={@away < -1}
    style.--away={@away}
    data-swell={boat.swell}
  >
    <path class="wake" d="M-40 5H52M-22 10H30M44 10H66"/>
    <g class="pitching">
      <BoatShape rig={boat.rig()}/>
      for i, buoy in boat.buoys() key i {
        <circle
          class="lantern buoy-{buoy.name}"
          class.lit={harbor.rings(buoy, boat.swell)}
          cx={i * 15 - (boat.bells.size - 1) * 15 / 2}
          cy="-5"
          r="4.5"
        />
      }
    </g>
    if tide.echoes.any(chime => chime.swell == boat.swell and chime.has_horn) {
      <text class="payment" y="-92">"+{@coins}"</text>
    }
  </g>
}
