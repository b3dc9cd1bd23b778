// The chart's last row once a try is finished, which marks each turn that cost some coins.
import ../rules/review { Cost }
import ../rules/swells { first_swell_of, swells_per_turn }
import ../state/going_back

pub view Costs(costs: List<Cost>) {
  <div class="chart-row costs">
    <span class="chart-head eyebrow">"Coins lost"</span>
    <div class="chart-track">
      for cost in costs {
        <div class="cost" style.grid-column="{first_swell_of(cost.turn)} / span {swells_per_turn}">
          <b><span class="sr-only">"Turn {cost.turn} "</span>"cost {cost.coins}"</b>
          <button on.click={going_back.go_back_to(cost.turn)}>"Go back to turn {cost.turn}"</button>
        </div>
      }
    </div>
  </div>
}
