import widgets/tooltips
import ./chart/chart { Chart }
import ./panels/lookout { Lookout }
import ./panels/score { Score }
import ./panels/tray { Tray }
import ./state/hand
import ./state/session
import ./state/tide

view Page() {
  <main class="dark">
    <h1>"Dice for Bell Buoys"</h1>
    <div class="deck">
      if tide.passing is some(swell) {
        <Lookout game={session.current} swell={swell}/>
      } else if hand.open_turn is some(turn) {
        <Tray turn={turn}/>
      }
      <Score/>
      <Chart/>
    </div>
    <tooltips.Tooltips/>
  </main>
}
