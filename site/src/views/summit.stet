// The end of a trip: the score, and the guest book with everyone's thanks and complaints.
import ../game { Arrival }
import ../rules/guest { Guest }
import ../rules/route { Classic }
import ../rules/score { Sticker }
import ../rules/units { clock_text }
import ./symbols { KindIcon, StickerBadge }
import ./tour_summit { Ending, NextPass, TourTotal, Uncounted }

pub view Summit(arrival: Arrival) {
  // A late click on the road mustn't land on a button, so the panel is held back for a moment.
  var is_held = true

  task release {
    await sleep(500ms)
    @is_held = false
  }

  <section class="summit" class.held={@is_held} tabindex="-1" autofocus aria-label="The summit">
    match arrival {
      :classic(pass) => {
        <Results/>
        <WhereNext pass={pass}/>
      }
      :tour_goes_on(tour) => {
        <Results/>
        <TourTotal tour={tour}/>
        <NextPass tour={tour}/>
      }
      :tour_has_ended(tour) => {
        <Ending tour={tour}/>
        <Results/>
      }
      :uncounted => {
        <Results/>
        <Uncounted/>
      }
    }
    <h2>"From the summit guest book"</h2>
    <ul class="notes">
      for number, guest in game.trip.guests key number { <Note guest={guest}/> }
    </ul>
  </section>
}

view Results() {
  live thanks = score.thanks(game.trip)
  live complaints = game.trip.guests.size - @thanks

  <header>
    <p class="arrival">"Top of {game.trip.route.title} in {clock_text(game.trip.time_taken)}"</p>
    <h1>{score.reputation(game.trip)}</h1>
    <p class="verdict">
      "{@thanks.with_noun("thank-you", "thank-yous")} and {@complaints.with_noun("complaint", "complaints")}"
    </p>
  </header>
  <div class="results"><Points/><Stickers/></div>
}

view Points() {
  <dl class="points">
    for tally in score.tallies(game.trip) {
      <div>
        <dt>"{tally.label} " <small>{tally.detail}</small></dt><dd>{tally.points.with_commas()}</dd>
      </div>
    }
    <div class="total"><dt>"Score"</dt><dd>{score.points(game.trip).with_commas()}</dd></div>
  </dl>
}

view Stickers() {
  live earned = score.stickers(game.trip)

  <ul class="stickers">
    for sticker in Sticker.all {
      <li>
        <StickerBadge sticker={sticker} is_earned={@earned.has(sticker)}/>
        <p><b>{sticker.label}</b><small>{sticker.goal}</small></p>
      </li>
    }
  </ul>
}

view WhereNext(pass: Classic) {
  <div class="row">
    if Classic.all.get(Int(pass) + 1) is some(next) {
      <button class="primary" on.click={game.start_classic(next)}>
        "On to {next.route().title}"
      </button>
    }
    <button on.click={game.start_classic(pass)}>"Drive it again"</button>
    <button on.click={game.show_title()}>"Choose a pass"</button>
  </div>
}

view Note(guest: Guest) {
  <li class="note" class.complaint={not guest.is_thankful()}>
    <p class="signature">
      <KindIcon kind={guest.driver.kind}/>
      <b>{guest.driver.name}</b>
      <span class="stars" role="img" aria-label="{guest.stars()} of 5 stars">
        {"★".repeat(guest.stars()) + "☆".repeat(5 - guest.stars())}
      </span>
    </p>
    <small>{guest.driver.errand}</small>
    <q>{guest.note()}</q>
    <small class="story">{guest.story()}</small>
  </li>
}
