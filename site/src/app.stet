import widgets/tooltips
import ./audio/speaker { Speaker }
import ./audio/synthesizer { Synthesizer }
import ./chart/chart { Chart }
import ./panels/lookout { Lookout }
import ./panels/masthead { Masthead }
import ./panels/score { Score }
import ./panels/tray { Tray }
import ./scene/scene { Scene }
import ./state/hand
import ./state/session
import ./state/tide

with Speaker = Synthesizer {}

view Page() {
  <main class="dark">
    <div class="window">
      <Scene game={session.current}/>
      <Masthead/>
    </div>
    <div class="deck">
      if tide.passing is some(swell) {
        <Lookout game={session.current} swell={swell}/>
      } else if hand.open_turn is some(turn) {
        <Tray turn={turn}/>
      }
      <Score/>
      <Chart/>
    </div>
    <tooltips.Tooltips/>
  </main>
}
