// What the player is told about each driver in the line.
import ./trip { Trip }
import ./units { meter }

pub type Status = needs(meters: Int) | has_room(meters: Int) | waved | passing | rolling_by

// Only the first pass says who has room. After that, judging the gap is the player's job.
pub fn status_of(trip: Trip, place: Size) -> Status {
  follower = trip.traffic.line[place]
  if trip.is_passing(follower.number) { return :passing }
  if trip.waved.has(follower.number) { return :waved }
  if trip.traffic.berth == :in_turnout or follower.is_alongside() { return :rolling_by }

  meters = follower.road_needed() / meter
  has_room = trip.traffic.answer(place) is :go | :wait
  if has_room and trip.route == :meadow { :has_room(meters) } else { :needs(meters) }
}

pub fn Status.label(self) -> Text {
  match self {
    :needs(meters) | :has_room(meters) => "{meters} m"
    :waved => "Next"
    :passing | :rolling_by => "Going"
  }
}
