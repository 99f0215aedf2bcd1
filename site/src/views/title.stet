// The first screen, where the player chooses a pass or a tour.
import ../game
import ../rules/route { Classic }
import ../rules/score { Sticker }
import ../saves
import ./symbols { StickerBadge }
import ./tour_choice { TourChoice }

table pitch(pass: Classic) -> Str {
  :cowbell => "Start here. Tags turn green when there's room."
  :larch   => "Tighter bends, and you judge the gaps."
  :kettle  => "Steep, busy, and named after your radiator."
}

pub view Title() {
  <section class="title">
    <h1><span>"The"</span>" Slowest Van"</h1>
    <p>
      "Your camper drives itself, at a crawl, and everyone behind it has somewhere to be. "
      <b>"Click a driver to wave them past"</b>
      " when there's enough clear road, and get to the top by sunset."
    </p>
    <div class="choices">
      <div class="classics">
        for pass in Classic.all { <Choice pass={pass}/> }
      </div>
      <TourChoice/>
    </div>
  </section>
}

view Choice(pass: Classic) {
  live route = pass.route()
  live entry = saves.records.entry(pass)

  <button
    class="plain route"
    id={pass.id}
    autofocus={pass == :cowbell}
    on.click={game.start_classic(pass)}
  >
    <b>{@route.title}</b>
    <span class="earned">
      for sticker in Sticker.all {
        <StickerBadge sticker={sticker} is_earned={@entry?.stickers.has(sticker) else false}/>
      }
    </span>
    <small>{pitch(pass)}</small>
    <small class="best">
      if @entry is some(entry) {
        "Best {entry.best.with_commas()}"
      } else {
        "{@route.drivers} drivers"
      }
    </small>
  </button>
}
