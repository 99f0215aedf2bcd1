// How a finished trip is judged.
import json { Json }
import ./trip { Trip, has_cost_nothing }
import ./units { second }

pub data Tally { key label: Text, detail: Text, points: Int }

pub table Sticker | label: Str     | goal: Str {
  courtesy        | "Good Manners" | "Be thanked by four in five"
  daylight        | "Home by Dusk" | "Reach the top before sunset"
  intact          | "In One Piece" | "Break nothing, and never boil"
}

pub Sticker is Json

pub fn thanks(trip: Trip) -> Size { trip.guests.count(guest => guest.is_thankful()) }

pub fn tallies(trip: Trip) -> List<Tally> {
  stars = trip.guests.sum(guest => Int(guest.stars()))
  seconds = trip.daylight_left() / second
  (losses, boil_overs) = (trip.kitchen.losses(), trip.engine.boil_overs)
  [
    Tally { label: "Stars", detail: "{stars} of {trip.guests.size * 5}", points: stars * 20 },
    Tally { label: "Daylight", detail: "{seconds} s to spare", points: seconds * 4 },
    Tally { label: "Breakages", detail: losses.with_noun("thing", "things"), points: losses * -15 },
    Tally {
      label: "Boiled over",
      detail: boil_overs.with_noun("time", "times"),
      points: boil_overs * -40,
    },
  ]
}

pub fn points(trip: Trip) -> Int { tallies(trip).sum(tally => tally.points) }

pub fn stickers(trip: Trip) -> List<Sticker> {
  // Good Manners allows one complaint in five, and no more.
  claim result.has(:courtesy) == (trip.guests.size - thanks(trip) <= trip.guests.size / 5)
  claim result.has(:daylight) == (trip.time_taken < trip.route.daylight)
  claim result.has(:intact) == (trip.engine.boil_overs == 0 and trip.kitchen.losses() == 0)

  Sticker.all.filter(sticker => match sticker {
    :courtesy => thanks(trip) * 5 >= trip.guests.size * 4
    :daylight => trip.daylight_left() > 0
    :intact => trip.kitchen.losses() == 0 and trip.engine.boil_overs == 0
  })
}

// At the top, a tick, a wave and a slam are each proved to cost nothing in this sense.
pub proof fn score_is_safe_at_the_top(before: Trip, now: Trip) {
  require has_cost_nothing(before, now)
  claim points(now) >= points(before)
  claim every sticker in stickers(before) { stickers(now).has(sticker) }
}

pub fn reputation(trip: Trip) -> Str { title_for(thanks(trip) * 100 / trip.route.drivers) }

table title_for(percent_thankful: Int) -> Str {
  100     => "Patron Saint of the Pass"
  80..=99 => "A Pleasure to Overtake"
  50..=79 => "Slow, but Means Well"
  20..=49 => "Mentioned on the Traffic News"
  else    => "A Rolling Roadblock"
}
