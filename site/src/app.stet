// The page. The road is always drawn, and what's around it depends on the phase of the game.
import icons { Icon }
import widgets/dialog
import ./game
import ./keys
import ./rules/advice { advice_for }
import ./rules/engine { Engine }
import ./rules/tour { Tour, save_start }
import ./rules/traffic { Traffic }
import ./rules/trip { Trip }
import ./saves
import ./sound/speaker
import ./views/controls { Controls }
import ./views/drivers { Drivers }
import ./views/pause { Pause }
import ./views/progress { Progress }
import ./views/stage { Stage }
import ./views/standing { TourPlate }
import ./views/summit { Summit }
import ./views/title { Title }

// The three rules are proved of Trip.wave and Trip.tick, so nothing on the page may go round them.
claim never uses Traffic.new except [Trip.at_foot]
claim never uses Traffic.wave except [Trip.wave, Trip.tick]
claim never uses Traffic.advance except [Trip.tick]
claim never uses Traffic.join except [Trip.tick]
claim never uses Traffic.send_oncoming except [Trip.tick]
claim never uses Traffic.enter_turnout except [Trip.tick]
claim never uses Traffic.leave_turnout except [Trip.tick]
claim never uses Trip.wave except [game.act]

// Flooring it is paid for in one place, and only when the player asks.
claim never uses Traffic.floor_it except [Trip.floor_it]
claim never uses Traffic.ease_off except [Trip.tick]
claim never uses Engine.strain except [Trip.floor_it]
claim never uses Trip.floor_it except [game.act]

// A new tour is made in one place, which is told to give up another only after a yes about that
// one.
claim before save_start(_, _, given_up) {
  if given_up is some(number) { dialog.confirm("Give up tour {number}?") returned true }
}

claim never uses Tour.new except [save_start]

// A pass of a tour is counted in one place.
claim never uses Tour.after except [saves.count_pass]

// Water comes only from a spring.
claim never uses Engine.refill_jug except [Trip.tick]

// Only a trip knows whether it's at the top, where the engine mustn't heat.
claim never uses Engine.climb except [Trip.tick]

view Page() {
  <main class="game light" on.keydown={keys.press(event)}>
    <div class="stage">
      <Stage/>
      match game.phase {
        :title => <Title/>
        :driving | :paused => <Overlay/>
        :summit(arrival) => <Summit arrival={arrival}/>
      }
    </div>
    if game.phase is :driving | :paused { <div class="dashboard"><Drivers/><Controls/></div> }
    if game.phase == :paused { <Pause/> }
    <dialog.ConfirmDialog/>
  </main>
}

view Overlay() {
  <p class="advice" role="status">
    if advice_for(game.trip) is some(words) { <span>{words}</span> }
  </p>
  <div class="top-bar">
    <Progress/>
    <button
      class="icon"
      aria-label="Sound"
      aria-pressed={speaker.is_on}
      on.click={speaker.switch()}
    >
      if speaker.is_on { <Icon name={icons.volume_2}/> } else { <Icon name={icons.volume_x}/> }
    </button>
    <button class="icon" aria-label="Pause and help" on.click={game.pause()}>
      <Icon name={icons.pause}/>
    </button>
  </div>
  if game.outing is :tour(tour) { <TourPlate tour={tour}/> }
}
