import site
import widgets/dialog
import widgets/toasts
import widgets/tooltips
import ./audio/speaker { Speaker }
import ./audio/synthesizer { Synthesizer }
import ./chart/chart { Chart }
import ./panels/ending { BestTry, Ending }
import ./panels/lookout { Lookout }
import ./panels/masthead { Masthead }
import ./panels/score { Score }
import ./panels/tray { Tray }
import ./scene/scene { Scene }
import ./state/hand
import ./state/keyboard
import ./state/session
import ./state/tide

const config = site.Config { base: "./" }

with Speaker = Synthesizer {}

// What was under way belongs to the game that was showing, so it ends if another takes its place.
task begin_afresh {
  restart on session.kind, session.number, session.shows_best_try, session.outside_changes

  tide.stop()
  hand.put_down()
  session.hide_target_dice()
}

view Page() {
  <main class="dark {session.kind.name}" on.keydown={keyboard.press(event)}>
    <div class="window">
      <Scene key="{session.kind.name} {session.number}" game={session.shown}/>
      <Masthead/>
    </div>
    <div class="deck">
      if session.best_try is some(game) {
        <BestTry game={game}/>
      } else if tide.is_turn_running and tide.passing is some(swell) {
        <Lookout game={session.current} swell={swell}/>
      } else if hand.open_turn is some(turn) {
        <Tray turn={turn}/>
      } else {
        <Ending/>
      }
      <Score/>
      <Chart/>
    </div>
    <dialog.ConfirmDialog/>
    <toasts.ToastList/>
    <tooltips.Tooltips/>
  </main>
}
