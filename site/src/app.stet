import widgets/tooltips
import ./chart/chart { Chart }
import ./panels/score { Score }
import ./panels/tray { Tray }
import ./state/session

view Page() {
  <main class="dark">
    <h1>"Dice for Bell Buoys"</h1>
    <div class="deck">
      if session.current.harbor.turn() is some(turn) { <Tray turn={turn}/> }
      <Score/>
      <Chart/>
    </div>
    <tooltips.Tooltips/>
  </main>
}
