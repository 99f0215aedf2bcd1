// How far there is to go, what's on the way, and how much daylight is left.
import icons { Icon }
import ../game
import ../rules/route { Route }
import ../rules/units { clock_text, meter }

fn percent_along(route: Route, position: Int) -> F64 {
  F64(min(1000, position * 1000 / route.summit())) / 10.0
}

pub view Progress() {
  live route = game.trip.route
  live daylight = game.trip.daylight_left()

  <div class="progress">
    <p class="to-go">
      <small>"Summit"</small><b>"{max(0, @route.summit() - game.trip.traffic.van) / meter} m"</b>
    </p>
    <RoadMap route={@route} van={game.trip.traffic.van}/>
    <p class="sunset">
      <small>"Sunset"</small>
      <b>
        if @daylight > 0 { {clock_text(@daylight)} } else { "Gone" }
      </b>
    </p>
  </div>
}

pub view RoadMap(route: Route, van: Int = 0) {
  <div class="map" aria-hidden="true">
    for i, leg in route.legs key i {
      <span class="leg {leg.slope.name} {leg.surface.name}" style.flex-grow="{leg.meters}"></span>
    }
    for turnout in route.turnouts() key turnout.at {
      <span class="mark stop" style.left="{percent_along(route, turnout.at)}%">
        if turnout.stop == :spring { <Icon name={icons.droplet}/> } else { "P" }
      </span>
    }
    <span class="mark you" style.left="{percent_along(route, van)}%">
      <Icon name={icons.bus}/>
    </span>
  </div>
}
