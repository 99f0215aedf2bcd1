// The page. The road is always drawn, and what's around it depends on the phase of the game.
import icons { Icon }
import ./game
import ./keys
import ./rules/advice { advice_for }
import ./sound/speaker
import ./views/controls { Controls }
import ./views/drivers { Drivers }
import ./views/pause { Pause }
import ./views/progress { Progress }
import ./views/stage { Stage }
import ./views/summit { Summit }
import ./views/title { Title }

view Page() {
  <main class="game light" on.keydown={keys.press(event)}>
    <div class="stage">
      <Stage/>
      match game.phase {
        :title => <Title/>
        :driving | :paused => <Overlay/>
        :summit => <Summit/>
      }
    </div>
    if game.phase is :driving | :paused { <div class="dashboard"><Drivers/><Controls/></div> }
    if game.phase == :paused { <Pause/> }
  </main>
}

view Overlay() {
  <p class="advice" role="status">
    if advice_for(game.trip) is some(words) { <span>{words}</span> }
  </p>
  <div class="top-bar">
    <Progress/>
    <button
      class="icon"
      aria-label="Sound"
      aria-pressed={speaker.is_on}
      on.click={speaker.switch()}
    >
      if speaker.is_on { <Icon name={icons.volume_2}/> } else { <Icon name={icons.volume_x}/> }
    </button>
    <button class="icon" aria-label="Pause and help" on.click={game.pause()}>
      <Icon name={icons.pause}/>
    </button>
  </div>
}
