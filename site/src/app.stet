import ./views/controls { Controls }
import ./views/progress { Progress }
import ./views/drivers { Drivers }
import ./views/stage { Stage }

view Page() {
  <main class="game light">
    <div class="stage"><Stage/><div class="top-bar"><Progress/></div></div>
    <div class="dashboard"><Drivers/><Controls/></div>
  </main>
}
