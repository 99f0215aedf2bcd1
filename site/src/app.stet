// The page. The road is always drawn, and what's around it depends on the phase of the game.
import icons { Icon }
import ./game
import ./keys
import ./views/pause { Pause }
import ./views/controls { Controls }
import ./views/drivers { Drivers }
import ./views/progress { Progress }
import ./views/stage { Stage }
import ./views/summit { Summit }
import ./views/title { Title }

view Page() {
  <main class="game light" on.keydown={keys.press(event)}>
    <div class="stage">
      <Stage/>
      match game.phase {
        :title => <Title/>
        :driving | :paused => <TopBar/>
        :summit => <Summit/>
      }
    </div>
    if game.phase is :driving | :paused { <div class="dashboard"><Drivers/><Controls/></div> }
    if game.phase == :paused { <Pause/> }
  </main>
}

view TopBar() {
  <div class="top-bar">
    <Progress/>
    <button class="icon" aria-label="Pause and help" on.click={game.pause()}>
      <Icon name={icons.pause}/>
    </button>
  </div>
}
