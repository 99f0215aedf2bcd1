// The line as a row of buttons, beside the figure to compare them with.
import browser
import ../game
import ../picture
import ../rules/guest { Guest }
import ../rules/status { Status, status_of }
import ../rules/units { meter }
import ./symbols { KindIcon, MoodIcon }

pub view Drivers() {
  <div class="drivers">
    <p class="clear-road">
      <small>"Clear road"</small><strong>"{game.trip.traffic.clear_road() / meter} m"</strong>
    </p>
    <Line/>
  </div>
}

// The cards shrink as the line grows. Once they can't, they scroll, and the rest are counted.
view Line() {
  var room = 0
  var scrolled_by = 0.0
  var is_crowded = false
  var out_of_sight = 0

  task count_cards {
    restart on game.trip.traffic.line.size, @room, @scrolled_by

    // The count takes up room itself, so it's only there if the cards wouldn't fit without it.
    await next_draw()
    cards = document.element("ol#cards")
    @is_crowded = cards.scroll_width > @room
    await next_draw()
    @out_of_sight = cards.children.count(card => not is_whole(card, cards))
  }

  fn watch_room(row: HTMLElement) {
    @room = row.client_width
    ResizeObserver(_ => @room = row.client_width).observe(row)
  }

  <div class="line" class.crowded={@is_crowded} on.mount={watch_room(element)}>
    <ol
      id="cards"
      aria-label="The line behind you"
      tabindex="-1"
      on.scroll={@scrolled_by = event.left}
    >
      for place, follower in game.trip.traffic.line {
        <li>
          <Card
            number={follower.number}
            place={place}
            guest={game.trip.guests[follower.number]}
            status={status_of(game.trip, place)}
          />
        </li>
      }
      if game.trip.traffic.line.is_empty() {
        <li class="nobody">"Nobody in the mirror. Enjoy it while it lasts."</li>
      }
    </ol>
    if @is_crowded {
      <button
        class="plain more"
        aria-label="Show more of the line: {@out_of_sight} out of sight"
        on.click={show_more()}
      >
        "+{@out_of_sight}"
      </button>
    }
  </div>
}

// This allows a pixel for rounding.
fn is_whole(card: Element, cards: Element) -> Bool {
  (inner, outer) = (card.get_bounding_client_rect(), cards.get_bounding_client_rect())
  inner.left > outer.left - 1.0 and inner.right < outer.right + 1.0
}

// Turns to the next cards, or from the last ones back to the front of the line.
fn show_more() {
  cards = document.element("ol#cards")
  last = cards.last_element_child else return
  cards.scroll_left = if is_whole(last, cards) {
    0.0
  } else {
    cards.scroll_left + F64(cards.client_width)
  }
}

view Card(number: Int, place: Int, guest: Guest, status: Status) {
  <button
    class="plain driver"
    class.has-room={status is :has_room(_)}
    class.out-of-reach={status is :out_of_reach(_)}
    class.going={status is :waved | :overtaking | :rolling_by}
    class.fed-up={guest.is_out_of_patience()}
    aria-label="Wave {guest.driver.name} past"
    aria-describedby="need-{number} reach-{number}"
    on.click={game.act(:wave(number))}
    on.pointerenter={picture.point_out(number)}
    on.pointerleave={picture.point_out(none)}
  >
    <span class="who">
      if place < 9 { <kbd>"{place + 1}"</kbd> }
      <KindIcon kind={guest.driver.kind}/>
      <b>{guest.driver.name}</b>
    </span>
    <span class="need" id="need-{number}">
      if status is :out_of_reach(_) { <s>{status.label()}</s> } else { {status.label()} }
    </span>
    <span id="reach-{number}" hidden>
      if status is :out_of_reach(_) { "is out of reach" }
    </span>
    <small>{guest.driver.errand}</small>
    <span class="mood"><MoodIcon stars={guest.mood()}/></span>
    <span class="patience" style.width="{max(0, 100 - guest.percent_fed_up())}%"></span>
  </button>
}
