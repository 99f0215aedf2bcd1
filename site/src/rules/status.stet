// What the player is told about each driver in the line.
import ./traffic { longest_clear_road }
import ./trip { Trip }
import ./units { meter }

// A driver is `out_of_reach` while they need more road than is ever clear.
pub type Status =
  | needs(meters: Int)
  | has_room(meters: Int)
  | out_of_reach(meters: Int)
  | waved
  | overtaking
  | rolling_by

// Only the pass that teaches says who has room. Elsewhere, judging the gap is the player's job.
pub fn status_of(trip: Trip, place: Size) -> Status {
  // Comparing a driver's figure with that of the clear road always tells whether they have room.
  claim if result is :needs(figure) | :has_room(figure) | :out_of_reach(figure) {
    if trip.traffic.clear_road() returns clear {
      (clear / meter >= figure) == traffic.has_room(trip.traffic, place)
    }
  }

  // An ordinary figure is one that the clear road can come to, and any other is out of reach.
  claim if result is :needs(figure) | :has_room(figure) { figure <= 98 }
  claim if result is :out_of_reach(figure) { figure > 98 }

  // A figure is green just when they have room and the van is on the road, if the pass teaches.
  claim if result is :needs(_) | :has_room(_) | :out_of_reach(_) {
    (result is :has_room(_))
      == (trip.route.teaches()
        and trip.traffic.berth == :on_road
        and traffic.has_room(trip.traffic, place))
  }

  // Everyone who's waiting for a wave has a figure.
  claim if trip.traffic.berth == :on_road and trip.traffic.overtake?.place != place {
    result is :needs(_) | :has_room(_) | :out_of_reach(_)
      or trip.waved.has(trip.traffic.line[place].number)
  }

  follower = trip.traffic.line[place]
  if trip.is_overtaking(follower.number) { return :overtaking }
  if trip.waved.has(follower.number) { return :waved }
  if trip.traffic.berth == :in_turnout or follower.is_alongside() { return :rolling_by }

  needed = trip.traffic.road_needed(follower)
  meters = needed / meter
  if needed > longest_clear_road { return :out_of_reach(meters) }

  has_room = trip.traffic.answer(place) is :go | :wait
  if has_room and trip.route.teaches() { :has_room(meters) } else { :needs(meters) }
}

pub fn Status.label(self) -> Text {
  claim if self is :needs(figure) | :has_room(figure) | :out_of_reach(figure) {
    result == "{figure} m"
  }

  match self {
    :needs(meters) | :has_room(meters) | :out_of_reach(meters) => "{meters} m"
    :waved => "Next"
    :overtaking | :rolling_by => "Going"
  }
}
