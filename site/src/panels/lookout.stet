// What takes the tray's place while swells pass: a word on each boat as it goes by.
import ../rules/boat { pay }
import ../rules/game { Game }
import ../rules/swells { Swell, turn_of }

pub view Lookout(game: Game, swell: Swell) {
  live latest = game.evening.boats.last_where(
    boat => boat.swell <= swell and turn_of(boat.swell) == turn_of(swell)
  )

  <div class="prompt lookout" role="status">
    <small class="eyebrow">"Swell {swell}"</small>
    <h2>
      if @latest is some(boat) {
        coins = pay(game.harbor, boat)
        if coins > 0 {
          "The {boat.rig().name} pays {coins.with_noun("coin", "coins")}."
        } else {
          "The {boat.rig().name} sails on without paying."
        }
      } else {
        "A boat is drawing near…"
      }
    </h2>
  </div>
}
