import ./views/stage { Stage }

view Page() {
  <main class="game light">
    <div class="stage"><Stage/></div>
  </main>
}
