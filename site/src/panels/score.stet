import ../rules/evening { Kind }
import ../state/session
import ../state/tide

pub view Score() {
  live taken = session.shown.takings_by(tide.heard)
  live target = session.shown.evening.target()

  <dl>
    <div>
      <dt class="eyebrow">
        if not session.shows_target_dice {
          "Coins"
        } else if session.kind is :evening {
          "Hers"
        } else {
          "Best"
        }
      </dt>
      <dd id="coins">{@taken.coins}</dd>
    </div>
    <div>
      <dt class="eyebrow">"Boats"</dt>
      <dd id="boats">{@taken.boats}<small>"/{@target.boats}"</small></dd>
    </div>
    <div data-tip={about_target(session.kind)}>
      <dt class="eyebrow">"Target"</dt><dd id="target">{@target.coins}</dd>
    </div>
  </dl>
}

table about_target(kind: Kind) -> Str {
  :evening => "What the harbormaster takes with the same dice"
  :regatta => "The most that any play of these dice can take"
}
