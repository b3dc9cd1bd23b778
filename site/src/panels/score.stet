import ../state/session
import ../state/tide

pub view Score() {
  live taken = session.shown.takings_by(tide.heard)
  live target = session.shown.evening.target()

  <dl>
    <div>
      <dt class="eyebrow">
        if session.shows_harbormaster { "Hers" } else { "Coins" }
      </dt>
      <dd id="coins">{@taken.coins}</dd>
    </div>
    <div>
      <dt class="eyebrow">"Boats"</dt>
      <dd id="boats">{@taken.boats}<small>"/{@target.boats}"</small></dd>
    </div>
    <div data-tip="What the harbormaster takes with the same dice">
      <dt class="eyebrow">"Target"</dt><dd id="target">{@target.coins}</dd>
    </div>
  </dl>
}
