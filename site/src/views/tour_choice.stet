// The title's fourth choice, where a tour is begun or carried on.
import widgets/dialog
import ../game
import ../rules/roads { TourNumber, highest_tour_number, passes_in_tour, read_tour_number }
import ../saves
import ./standing { Marks }

pub view TourChoice() {
  var typed = ""
  var is_refused = false

  fn set_off() {
    number = if @typed.is_blank() {
      some(1 + Random.below(highest_tour_number))
    } else {
      read_tour_number(@typed)
    }

    @is_refused = number is none
    start_tour(number else return)
  }

  <form id="tour" aria-label="The Long Way Home" on.submit={set_off()}>
    <b>"The Long Way Home"</b>
    <small>"Seven new passes, and whoever you hold up follows you."</small>
    if saves.best_tour is some(best) {
      <small class="best-tour">"Best {best.total.with_commas()}, on tour {best.number}"</small>
    }
    if saves.unfinished_tour is some(tour) {
      <button
        type="button"
        class="primary"
        id="carry-on"
        on.click={game.carry_on_with_saved_tour()}
      >
        "Carry on with tour {tour.number}"
        <small>
          "Pass {tour.outcomes.size + 1} of {passes_in_tour} · Total {tour.total().with_commas()} "
          <Marks count={tour.marks()}/>
        </small>
      </button>
    }
    <div class="new-tour">
      <label for="tour-number">"Tour number"</label>
      <input
        id="tour-number"
        inputmode="numeric"
        autocomplete="off"
        placeholder="Any"
        aria-invalid={@is_refused}
        value={edit @typed}
        on.input={@is_refused = false}
      />
      <button>"Set off"</button>
    </div>
    if @is_refused {
      <small role="alert">
        "Type a whole number from 1 to {highest_tour_number}, or leave it blank."
      </small>
    }
  </form>
}

action start_tour(number: TourNumber) {
  skip if running

  // Another tab may save a tour while a question is open, so one yes may not be enough.
  var in_the_way = saves.start_tour(number, none)
  while in_the_way is some(other) {
    is_agreed = await dialog.confirm(
      "Give up tour {other}?",
      detail: "It isn't finished, and tour {number} would take its place.",
      accept: "Start tour {number}",
      decline: "Keep my tour",
      is_destructive: true,
    )
    if not is_agreed { return }
    in_the_way = saves.start_tour(number, other)
  }

  game.carry_on_with_saved_tour()
}
