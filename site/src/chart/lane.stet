// One buoy's row of the chart. A hoop is a boat that listens for it, and a dot is a ring of its
// bell.
import ../parts/die_face { DieFace }
import ../rules/boat { Boat }
import ../rules/buoy { Buoy }
import ../rules/die { Die, swells_per_stay }
import ../rules/harbor { Harbor }
import ../rules/preview { outlook }
import ../rules/swells { Swell, last_swell, turn_of }
import ../state/hand
import ../state/tide
import ../words

pub view Lane(buoy: Buoy, harbor: Harbor, boats: List<Boat>, now: Swell) {
  live is_open = hand.can_place_on(buoy)

  <button
    class="plain lane chart-row buoy-{buoy.name}"
    class.open={@is_open}
    class.aimed={hand.is_trying(buoy)}
    id="lane-{buoy.name}"
    on.click={hand.press(buoy)}
    on.pointermove={hand.hover(buoy, event)}
    on.pointerleave={hand.hover(none, event)}
    on.focus={hand.note_focus(buoy)}
    on.blur={hand.note_focus(none)}
  >
    <Head buoy={buoy} afloat={harbor.die_on(buoy, now)} now={now}/>
    <span class="chart-track" aria-hidden="true">
      for boat in boats if boat.bells.has(buoy) {
        <span
          class="hoop"
          class.lost={outlook(harbor, boat) is :lost}
          style.grid-column="{boat.swell}"
          data-swell={boat.swell}
        ></span>
      }
      for die in harbor.dice if die.buoy == buoy key die.placed { <Stay die={die}/> }
      if @is_open and hand.held is some(face) { <Ghost die={Die { buoy, face, placed: now }}/> }
    </span>
  </button>
}

view Head(buoy: Buoy, afloat: Die?, now: Swell) {
  <span class="chart-head">
    <span class="socket" class.vacant={afloat is none}>
      if afloat is some(die) { <DieFace face={die.face}/> }
    </span>
    <span class="label">
      <b>{buoy.title}</b>
      <small>{words.time_left(afloat, turn_of(now))}</small>
    </span>
  </span>
}

// A bar for as long as the die stays. Each dot shows its pips, so a boat's pay can be added up.
view Stay(die: Die) {
  <span class="stay" style.grid-column="{die.placed} / {column_after(die)}"></span>
  for swell in die.rings() {
    <span
      class="dot"
      class.struck={tide.passing == swell}
      style.grid-column="{swell}"
      data-swell={swell}
    >
      {die.face}
    </span>
  }
}

// Where the die in hand would ring.
view Ghost(die: Die) {
  <span class="ghost-stay" style.grid-column="{die.placed} / {column_after(die)}"></span>
  for swell in die.rings() {
    <span class="ghost-dot" style.grid-column="{swell}" data-swell={swell}>{die.face}</span>
  }
}

fn column_after(die: Die) -> Int { min(die.placed + swells_per_stay, last_swell + 1) }
