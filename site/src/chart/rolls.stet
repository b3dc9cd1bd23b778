// The chart's first row in a regatta, where every turn's roll shows from the start.
import ../parts/die_face { DieFace }
import ../rules/die { Face }
import ../rules/swells { first_swell_of, swells_per_turn }
import ../words

pub view Rolls(rolls: List<List<Face>>) {
  <div class="chart-row rolls">
    <span class="chart-head eyebrow">"Rolls"</span>
    <div class="chart-track">
      for i, roll in rolls key i {
        about = "Turn {i + 1} rolls {words.listed(roll.map(face => "{face}"))}."
        <div
          class="roll"
          style.grid-column="{first_swell_of(i + 1)} / span {swells_per_turn}"
          role="img"
          aria-label={about}
          data-tip={about}
        >
          for face in roll { <span><DieFace face={face}/></span> }
        </div>
      }
    </div>
  </div>
}
