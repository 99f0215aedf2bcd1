// The top of the pass, beyond which nothing counts.
part of trip

// Nothing counts against the player from here on.
pub fn Trip.is_at_top(self) -> Bool { @traffic.van >= @route.summit() }

// An overtake that's under way at the summit is allowed to finish.
pub fn Trip.is_over(self) -> Bool { @is_at_top() and @traffic.overtake is none }

pub fn Trip.daylight_left(self) -> Int { max(0, @route.daylight - @time_taken) }

// Daylight goes a tick at a time, and the jug is counted, but only until the van is at the top.
pub spec fn has_counted_just_the_climb(before: Trip, now: Trip) -> Bool {
  spent = if before.traffic.van < before.route.summit() { 1 } else { 0 }
  now.daylight_left() == max(0, before.daylight_left() - spent)
    and (spent == 0 or now.cups_at_top == now.engine.cups)
}

// The van is still at the top, and nothing has changed for the worse there.
pub spec fn has_cost_nothing(before: Trip, now: Trip) -> Bool {
  now.route == before.route
    and now.traffic.van >= before.traffic.van
    and now.time_taken == before.time_taken
    and now.cups_at_top == before.cups_at_top
    and now.engine.heat <= before.engine.heat
    and now.engine.boil_overs == before.engine.boil_overs
    and is_no_looser(before.kitchen, now.kitchen)
    and now.guests.size == before.guests.size
    and every number, guest in before.guests {
      later = now.guests[number]
      later == guest or (later == Guest { ..guest, way: later.way } and later.way is not none)
    }
}
