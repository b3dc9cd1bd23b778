import ../rules/boat { Boat }
import ../rules/buoy { Buoy }
import ../rules/harbor { Harbor }
import ../rules/preview { outlook }

// One buoy's row of the chart. A hoop is a boat that listens for it, and a dot is a ring of its
// bell.
pub view Lane(buoy: Buoy, harbor: Harbor, boats: List<Boat>) {
  <div class="lane chart-row buoy-{buoy.name}" id="lane-{buoy.name}">
    <span class="chart-head"><b>{buoy.title}</b></span>
    <span class="chart-track">
      for boat in boats if boat.bells.has(buoy) {
        <span
          class="hoop"
          class.lost={outlook(harbor, boat) is :lost}
          style.grid-column="{boat.swell}"
          data-swell={boat.swell}
        ></span>
      }
    </span>
  </div>
}
