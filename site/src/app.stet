import ./views/drivers { Drivers }
import ./views/stage { Stage }

view Page() {
  <main class="game light">
    <div class="stage"><Stage/></div>
    <div class="dashboard"><Drivers/></div>
  </main>
}
