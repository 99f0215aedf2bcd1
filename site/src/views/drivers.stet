// The line as a row of buttons, beside the figure to compare them with.
import ../game
import ../rules/guest { Guest }
import ../rules/status { Status, status_of }
import ../rules/units { meter }
import ./symbols { KindIcon, MoodIcon }

pub view Drivers() {
  <div class="drivers">
    <p class="clear-road">
      <small>"Clear road"</small><strong>"{game.trip.traffic.clear_road() / meter} m"</strong>
    </p>
    <ol aria-label="The line behind you" tabindex="-1">
      for place, follower in game.trip.traffic.line {
        <li>
          <Card
            number={follower.number}
            place={place}
            guest={game.trip.guests[follower.number]}
            status={status_of(game.trip, place)}
          />
        </li>
      }
      if game.trip.traffic.line.is_empty() {
        <li class="nobody">"Nobody in the mirror. Enjoy it while it lasts."</li>
      }
    </ol>
  </div>
}

view Card(number: Int, place: Int, guest: Guest, status: Status) {
  <button
    class="plain driver"
    class.has-room={status is :has_room(_)}
    class.out-of-reach={status is :out_of_reach(_)}
    class.going={status is :waved | :passing | :rolling_by}
    class.fed-up={guest.is_out_of_patience()}
    aria-label="Wave {guest.driver.name} past"
    aria-describedby="need-{number} reach-{number}"
    on.click={game.act(:wave(number))}
    on.pointerenter={game.point_out(number)}
    on.pointerleave={game.point_out(none)}
  >
    <span class="who">
      if place < 9 { <kbd>"{place + 1}"</kbd> }
      <KindIcon kind={guest.driver.kind}/>
      <b>{guest.driver.name}</b>
    </span>
    <span class="need" id="need-{number}">
      if status is :out_of_reach(_) { <s>{status.label()}</s> } else { {status.label()} }
    </span>
    <span id="reach-{number}" hidden>
      if status is :out_of_reach(_) { "is out of reach" }
    </span>
    <small>{guest.driver.errand}</small>
    <span class="mood"><MoodIcon stars={guest.mood()}/></span>
    <span class="patience" style.width="{max(0, 100 - guest.percent_fed_up())}%"></span>
  </button>
}
