// What a summit adds on a tour: the total, and either the next pass or how the tour ended.
import fields
import icons { Icon }
import extra/data_table
import ../game
import ../rules/roads { passes_in_tour, road }
import ../rules/score { Sticker }
import ../rules/tour { Tour }
import ../rules/units { clock_text, meter }
import ./progress { RoadMap }
import ./standing { Marks }
import ./symbols { KindIcon, MoodIcon, StickerBadge }

pub view TourTotal(tour: Tour) {
  live missed = tour.outcomes.last()?.missed() else []

  <div class="tour-total">
    <p>"Tour {tour.number} · Pass {tour.outcomes.size} of {passes_in_tour}"</p>
    <p class="so-far"><b>"Total {tour.total().with_commas()}"</b><Marks count={tour.marks()}/></p>
    <p class="new-marks">
      if @missed.is_empty() { "No black marks here." }
      for sticker in @missed { <span>"Missing {sticker.label} is a black mark. "</span> }
    </p>
  </div>
}

pub view NextPass(tour: Tour) {
  live route = tour.next_road()

  <div class="next-pass">
    <h2>"Tomorrow: {@route.title}"</h2>
    <p class="facts">
      "{@route.summit() / meter} m, {@route.drivers} drivers and {clock_text(@route.daylight)} of daylight"
    </p>
    <div class="chart"><RoadMap route={@route}/></div>
    <p class="water">
      <Icon name={icons.droplet}/>
      if tour.cups == 0 {
        "The jug is empty."
      } else {
        "The jug has {tour.cups.with_noun("cup", "cups")}."
      }
    </p>
    if tour.stragglers.is_empty() {
      <p class="following">"Nobody follows you there."</p>
    } else {
      <p class="following">"Following you there:"</p>
      <ol class="stragglers">
        for place, straggler in tour.stragglers key place {
          <li class.fed-up={straggler.as_guest().is_out_of_patience()}>
            <KindIcon kind={straggler.driver.kind}/>
            {straggler.driver.name}
            <MoodIcon stars={straggler.as_guest().mood()}/>
          </li>
        }
      </ol>
    }
    <div class="row">
      <button class="primary" on.click={game.start_next_pass(tour)}>"On to {@route.title}"</button>
      <button on.click={game.show_title()}>"Stop for the night"</button>
    </div>
  </div>
}

pub view Uncounted() {
  <p class="alert warning">"Your tour has moved on in another tab, so this pass doesn't count."</p>
  <div class="row">
    <button class="primary" on.click={game.show_title()}>"Choose a pass"</button>
  </div>
}

pub view Ending(tour: Tour) {
  <div class="ending" class.home={tour.is_home()}>
    if tour.is_home() {
      <Icon name={icons.house_heart}/>
      <h2>"Welcome home!"</h2>
      <p>
        "Seven passes behind you, and the whole street has hung out the flags. Something is coming to the boil, and for once it's the kettle."
      </p>
    } else {
      <h2>"The tour ends here"</h2>
      <p>"That's the third black mark. You finish the journey on the back of a tow truck."</p>
    }
  </div>
  <TourTotal tour={tour}/>
  <Passes tour={tour}/>
  <div class="row">
    <button class="primary" on.click={game.show_title()}>"Choose a pass"</button>
  </div>
}

pub data PassRow { pass_index: Int, title: Text, points: Int }
pub PassRow is fields.Fields

view Passes(tour: Tour) {
  live rows = List.filled_by(tour.outcomes.size, pass_index => PassRow {
    pass_index,
    title: road(tour.number, pass_index).title,
    points: tour.outcomes[pass_index].points,
  })

  live columns = [
    data_table.column("title", "Pass", sortable: false),
    data_table.column("stickers", "Stickers", sortable: false, has_data: false),
    data_table.column("points", "Points", sortable: false, numeric: true),
  ]
  live table = data_table.table(@rows, row => "{row.pass_index}", @columns)

  <div class="passes">
    <data_table.Table table={@table} label="The passes of this tour" cards={false}>
      view cell(row, field) {
        match field {
          "title" => "{row.pass_index + 1}. {row.title}"
          "points" => "{row.points.with_commas()}"
          else => <span class="earned">
            for sticker in Sticker.all {
              <StickerBadge
                sticker={sticker}
                is_earned={tour.outcomes[row.pass_index].stickers.has(sticker)}
              />
            }
          </span>
        }
      }
    </data_table.Table>
  </div>
}
