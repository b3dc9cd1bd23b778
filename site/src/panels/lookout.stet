// What takes the tray's place while swells pass: a word on each boat as it goes by.
import ../rules/boat { pay }
import ../rules/game { Game }
import ../rules/sighting { sighting_on }
import ../rules/swells { Swell }

pub view Lookout(game: Game, swell: Swell) {
  <div class="prompt lookout" role="status">
    <small class="eyebrow">"Swell {swell}"</small>
    <h2>
      match sighting_on(game.evening, swell) {
        :passed(boat) => {
          coins = pay(game.harbor, boat)
          if coins > 0 {
            "The {boat.rig().name} pays {coins.with_noun("coin", "coins")}."
          } else {
            "The {boat.rig().name} sails on without paying."
          }
        }
        :boat_to_come => "A boat is drawing near…"
        :no_more_boats => "The last boat has passed."
      }
    </h2>
  </div>
}
