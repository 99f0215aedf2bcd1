// The line as a tour hands it on from one pass to the next.
part of trip

// Those who are still behind the van, from the front of the line to the back.
pub fn Trip.stragglers(self) -> List<Straggler> {
  claim is_evening_line(self, result)

  @traffic.line.map(follower => @guests[follower.number].as_straggler())
}

// These stragglers are the trip's line, from front to back.
pub spec fn is_evening_line(trip: Trip, stragglers: [Straggler]) -> Bool {
  stragglers.size == trip.traffic.line.size and every place, follower in trip.traffic.line {
    is_straggling(trip.guests[follower.number], stragglers[place])
  }
}

// Just these stragglers are close behind the van, in order and unwaved. The jug has these cups, and
// all else is fresh.
pub spec fn is_morning_start(trip: Trip, stragglers: [Straggler], cups: Int) -> Bool {
  line = trip.traffic.line
  is_fresh(trip)
    and trip.engine.cups == cups
    and is_closed_up(line)
    and line.size == stragglers.size
    and trip.guests.size == stragglers.size
    and every place, straggler in stragglers {
      line[place].number == place and is_straggling(trip.guests[place], straggler)
    }
}

spec fn is_fresh(trip: Trip) -> Bool {
  trip.traffic.van == 0
    and trip.traffic.overtake is none
    and trip.traffic.oncoming.is_empty()
    and trip.waved.is_empty()
    and trip.events.is_empty()
    and trip.time_taken == 0
    and trip.van == Van {}
    and not trip.has_floored_it
    and trip.engine.heat == 80_000
    and trip.engine.boil_overs == 0
    and not (trip.engine.is_heater_on or trip.engine.is_boiling)
    and every cupboard: Cupboard {
      trip.kitchen.door(cupboard) == :shut and trip.kitchen.stock(cupboard) == 4
    }
}
