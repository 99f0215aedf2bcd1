// What tries the drivers' patience, and when they honk.
part of trip

// A driver's wait ends as soon as they're moving past.
fn Trip.try_patience(edit self) {
  claim identical(@traffic, old @traffic) and @waved == old @waved
  claim has_honked_as_due(old self, self)

  if @traffic.berth == :in_turnout { return }

  for follower in copy @traffic.line {
    if @is_overtaking(follower.number) or follower.is_alongside() { continue }
    _ = @annoy(follower.number, :tick_of_waiting)
  }
}

// Returns true if this ends the driver's patience, at which they honk.
fn Trip.annoy(edit self, number: Int, annoyance: Annoyance) -> Bool {
  claim has_honked_as_due(old self, self)

  edit guest = @guests[number]
  had_patience = not guest.is_out_of_patience()
  guest.put_up_with(annoyance)
  is_last_straw = had_patience and guest.is_out_of_patience()
  if is_last_straw { @events.push(:lost_patience(number)) }
  is_last_straw
}

// There's one honk from each driver whose patience has just run out, and none from anyone else.
// Patience never comes back, so nobody honks twice.
pub spec fn has_honked_as_due(before: Trip, now: Trip) -> Bool {
  every number: Int {
    ran_out = Int(is_fed_up(now.guests, number)) - Int(is_fed_up(before.guests, number))
    ran_out >= 0 and honks(now.events, number) == honks(before.events, number) + ran_out
  }
}

spec fn is_fed_up(guests: [Guest], number: Int) -> Bool {
  guests.get(number) is some(guest) and has_had_enough(guest)
}

spec fn honks(events: [Event], number: Int) -> Int {
  events.count(event => event == :lost_patience(number))
}
