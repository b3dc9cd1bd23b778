// The timetable, drawn like a piano roll: a column for each swell, and a lane for each buoy.
import ../parts/boat_shape { BoatShape }
import ../rules/boat { Boat }
import ../rules/buoy { Buoy }
import ../rules/preview { Outlook, outlook }
import ../rules/review { Cost, costliest_turn }
import ../rules/swells { Turn, first_swell_of, last_swell, swells_per_turn, turn_of }
import ../state/hand
import ../state/session
import ../state/tide
import ../words
import ./costs { Costs }
import ./lane { Lane }
import ./rolls { Rolls }

// In pixels. A phone then has room for the twelve swells of a die's stay.
const narrowest_swell = 24

live boats = session.shown.evening.boats
live harbor = session.shown.harbor

// The marks wait for the ending, so that they don't tell of the last turn before it's been heard.
live costs: List<Cost> = if tide.is_turn_running { [] } else { session.review?.costs else [] }

// The turn that the chart rests on while costs are showing and no swell is passing.
live resting_turn: Turn? = if tide.passing is none { costliest_turn(@costs) } else { none }

table tone(seen: Outlook) -> Literal {
  :served(_) => "served"
  :waiting   => "waiting"
  :lost      => "lost"
}

pub view Chart() {
  // A phone's height changes as its bars slide away, and that shouldn't move the chart.
  var window_width = Window.size().0

  task watch_the_width {
    loop {
      await Window.wait_for(["resize"])
      @window_width = Window.size().0
    }
  }

  // Where the chart is too wide for the window, it scrolls to keep up with the evening.
  task follow_the_turn {
    restart on session.kind,
      session.number,
      turn_of(tide.now),
      session.shown.is_over(),
      @window_width

    await next_draw()
    if @resting_turn is none { scroll_to(turn_of(tide.now)) }
  }

  // This is a task of its own so that the chart stays put when the target's dice hide the costs.
  task rest_on_the_costliest {
    run while @resting_turn is not none
    restart on session.shown, session.shows_best_try, tide.is_playing_back, @window_width

    await next_draw()
    if @resting_turn is some(turn) { scroll_to(turn) }
  }

  <section id="chart" aria-label="Timetable" style.--narrowest-swell="{narrowest_swell}px">
    <div class="sheet">
      <Backdrop/>
      if session.kind is :regatta { <Rolls rolls={session.shown.evening.rolls}/> }
      <div class="chart-row">
        <span class="chart-head eyebrow">"Boats"</span>
        <div class="chart-track">
          for boat in @boats { <Passage boat={boat}/> }
        </div>
      </div>
      for buoy in Buoy.all {
        <Lane buoy={buoy} harbor={@harbor} boats={@boats} now={tide.now}/>
      }
      <Ruler/>
      if not @costs.is_empty() { <Costs costs={@costs}/> }
    </div>
  </section>
}

fn scroll_to(turn: Turn) {
  Window.scroll("chart", (first_swell_of(turn) - 1) * narrowest_swell, 0)
}

view Passage(boat: Boat) {
  live seen = outlook(@harbor, boat)
  live has_passed = boat.swell <= tide.heard
  live about = words.about_boat(boat, @seen, @has_passed)

  <div
    class="passage {tone(@seen)}"
    class.passed={@has_passed}
    style.grid-column="{boat.swell}"
    role="img"
    aria-label={@about}
    data-tip={@about}
    data-swell={boat.swell}
  >
    <svg viewBox="-52 -92 104 98" aria-hidden="true"><BoatShape rig={boat.rig()}/></svg>
    match @seen {
      :served(coins) => <span class="fare">{coins}</span>
      :waiting => <OpenFare boat={boat}/>
      :lost => <span class="fare">"×"</span>
    }
  </div>
}

// The die in hand isn't placed yet, so what it would do is dashed, and never gold.
view OpenFare(boat: Boat) {
  if hand.trying is some(tried) and tried.fares.get(boat.swell) is some(coins) {
    <span class="fare would-pay">"+{coins}"</span>
  } else if hand.trying is some(tried) and tried.lost.has(boat.swell) {
    <span class="fare would-lose">"×"</span>
  } else {
    <span class="fare">"?"</span>
  }
}

// What lies behind the lanes: this turn's band, and a line that hangs from each boat to its bells.
view Backdrop() {
  <div class="backdrop chart-track" aria-hidden="true">
    if tide.passing is some(swell) {
      <span class="playhead" style.grid-column="{swell}" data-swell={swell}></span>
    } else if tide.heard < last_swell {
      <span class="this-turn" style.grid-column="{tide.heard + 1} / span {swells_per_turn}"></span>
    }
    for cost in @costs {
      <span
        class="costly-turn"
        style.grid-column="{first_swell_of(cost.turn)} / span {swells_per_turn}"
      ></span>
    }
    for boat in @boats {
      lowest = boat.buoys().last() else continue
      <span
        class="line {tone(outlook(@harbor, boat))}"
        style.grid-column="{boat.swell}"
        style.--lanes={Int(lowest)}
      ></span>
    }
  </div>
}

view Ruler() {
  <div class="chart-row ruler" aria-hidden="true">
    <span class="chart-head eyebrow">"Swell"</span>
    <div class="chart-track">
      for swell in 1..=last_swell { <span>{swell}</span> }
    </div>
  </div>
}
