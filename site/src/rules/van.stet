// How the van drives itself: its momentum, and its way into and out of a turnout.
import ./route { Route, Turnout }
import ./units { meter, second }
import ./vehicles { VanSpeed }

// It takes this long to get from a crawl to a slightly faster crawl.
pub const full_momentum: Int = 26 * second
const crawling_speed = 22

// The van starts to steer off the road this far before it stops.
pub const turnout_mouth: Int = 9 * meter

pub type Momentum = Int where 0 <= it <= full_momentum

pub type Maneuver =
  | driving
  | signaling(Turnout)
  | pulling_in(Turnout)
  | parked(Turnout)
  | pulling_out(Turnout)

pub data Van {
  momentum: Momentum = full_momentum / 2,
  maneuver: Maneuver = :driving,
  last_stop: Int? = none,
}

// The next turnout that it isn't too late to steer into.
pub fn next_turnout(route: Route, position: Int) -> Turnout? {
  route.turnouts().first_where(turnout => turnout.at - position >= turnout_mouth)
}

pub fn Van.is_stopped(self) -> Bool { @maneuver is :parked(_) | :pulling_out(_) }

// It isn't steering into a turnout, standing in one or leaving one.
pub fn Van.is_cruising(self) -> Bool { @maneuver is :driving | :signaling(_) }

pub fn Van.speed(self, route: Route, position: Int) -> VanSpeed {
  top_speed = route.leg_at(position).slope.top_speed
  cruising = crawling_speed + (top_speed - crawling_speed) * @momentum / full_momentum
  match @maneuver {
    :driving | :signaling(_) => cruising
    :pulling_in(turnout) => min(cruising, braking_speed(turnout.at - position))
    :parked(_) | :pulling_out(_) => 0
  }
}

fn braking_speed(distance: Int) -> Int { min(distance, crawling_speed + distance / 50) }

// The one turnout control signals for the next turnout, cancels that, or pulls out again.
pub fn Van.signal(edit self, route: Route, position: Int) {
  match @maneuver {
    :driving => if next_turnout(route, position) is some(turnout) {
      @maneuver = :signaling(turnout)
    }
    :signaling(_) => @maneuver = :driving
    :parked(turnout) => @maneuver = :pulling_out(turnout)
    :pulling_in(_) | :pulling_out(_) => return
  }
}
