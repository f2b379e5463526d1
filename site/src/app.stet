import ./draw/chart
import ./life { Life }
import ./views/map { RiverMap }

view Page() {
  <main class="light game">
    <header><h1>"Skip the Dull Parts"</h1></header>
    <div class="stage"><RiverMap chart={chart.of(Life(0))}/></div>
  </main>
}
