import widgets/tooltips
import ./chart/chart { Chart }

view Page() {
  <main class="dark">
    <h1>"Dice for Bell Buoys"</h1>
    <div class="deck">
      <Chart/>
    </div>
    <tooltips.Tooltips/>
  </main>
}
