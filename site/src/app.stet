// The page. The road is always drawn, and what's around it depends on the phase of the game.
import ./game
import ./views/controls { Controls }
import ./views/drivers { Drivers }
import ./views/progress { Progress }
import ./views/stage { Stage }
import ./views/summit { Summit }
import ./views/title { Title }

view Page() {
  <main class="game light">
    <div class="stage">
      <Stage/>
      match game.phase {
        :title => <Title/>
        :driving => <div class="top-bar"><Progress/></div>
        :summit => <Summit/>
      }
    </div>
    if game.phase == :driving { <div class="dashboard"><Drivers/><Controls/></div> }
  </main>
}
