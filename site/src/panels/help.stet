import widgets/dialog
import widgets/shortcuts { KeyCaps }
import ../parts/boat_shape { BoatShape }
import ../parts/die_face { DieShape }
import ../rules/die { Die, swells_per_stay }

const example_dice: List<Die> = [
  Die { buoy: :gull, face: 4, placed: 1 },
  Die { buoy: :seal, face: 5, placed: 4 },
]

pub view HelpDialog(on.close) {
  <dialog.Dialog class="roomy" aria-label="The rules" on.close={on.close()}>
    <h2 tabindex="-1" autofocus>"Ring the boats home"</h2>
    <figure>
      <Example/>
      <figcaption>"A 4 placed on swell 1 and a 5 placed on swell 4 meet on swell 9."</figcaption>
    </figure>
    <ul>
      <li>
        <b>"Put one of your three dice on a free buoy. "</b>
        "It rings now, and then every that many swells. Three swells pass in a turn."
      </li>
      <li>
        <b>"A die stays for four turns, "</b>
        "and can't be moved. Then its buoy falls silent, and is free again."
      </li>
      <li>
        <b>"Fill all of a boat's hoops, and it pays "</b>
        "the pips on those dice. So a 1 never misses a swell, but a 6 pays far better."
      </li>
      <li>
        <b>"A gold boat is certain to pay, "</b>
        "from dice that you've already placed. One with a × is out of reach. "
        `A "?" is no promise that the right die will be rolled.`
      </li>
      <li>
        <b>"An evening's target is the harbormaster's score. "</b>
        "She has the same rolls, and serves every boat. On some evenings she can be beaten."
      </li>
      <li>
        <b>"Each evening also has a regatta, "</b>
        "with more boats than anyone can serve. All twelve rolls show from the start, so plan ahead. "
        "Its target is the most that any play can take, and 95% of that makes you Harbormaster."
      </li>
      <li>
        <b>"When you finish, "</b>
        "the chart marks each turn that cost you coins, and you can go back to any of them. "
        "It does the same when you play your best try from the logbook."
      </li>
    </ul>
    <p class="keys wide-only">
      <KeyCaps keys="1"/>" to "<KeyCaps keys="6"/>" pick a die, "
      <KeyCaps keys="up"/>" "<KeyCaps keys="down"/>" try a buoy, "
      <KeyCaps keys="enter"/>" places the die, and "<KeyCaps keys="m"/>" mutes."
    </p>
    <footer><button class="primary" on.click={on.close()}>"To the harbor"</button></footer>
  </dialog.Dialog>
}

fn x_of(swell: Int) -> Int { 28 + swell * 28 }

view Example() {
  <svg viewBox="0 0 470 140" aria-hidden="true">
    <g class="boat" transform="translate({x_of(9)} 40) scale(0.42)"><BoatShape rig={:sloop}/></g>
    <text class="sum" x={x_of(9) + 26} y="32">"pays 4 + 5"</text>
    <path class="line" d="M{x_of(9)} 42V100"/>
    for i, die in example_dice key i {
      <g class="buoy-{die.buoy.name}" transform="translate(0 {66 + i * 34})">
        <g transform="translate(8 -12) scale(0.6)"><DieShape face={die.face}/></g>
        <rect x={x_of(die.placed) - 14} y="-12" width={swells_per_stay * 28} height="24" rx="12"/>
        <circle class="listening" cx={x_of(9)} r="12.5"/>
        for swell in die.rings() { <circle cx={x_of(swell)} r="8"/> }
      </g>
    }
    for swell in 1..=15 { <text x={x_of(swell)} y="131">{swell}</text> }
  </svg>
}
