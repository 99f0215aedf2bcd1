// Floor it, which gives ten faster seconds once on a trip.
part of trip

// Beyond the top its heat would count against the player, so it's too late there.
pub fn Trip.can_floor_it(self) -> Bool {
  not (@has_floored_it or @engine.is_boiling or @is_at_top())
    and @van.is_cruising()
    and @traffic.has_room_to_floor_it()
}

// Returns false if it can't be pressed just now.
pub fn Trip.floor_it(edit self) -> Bool {
  // It works once, and is refused for no reason but these. Trying then costs nothing.
  claim result
    == (not old @has_floored_it
      and not old @engine.is_boiling
      and old @van.maneuver is not :pulling_in(_) | :parked(_) | :pulling_out(_)
      and old @traffic.van < old @route.summit()
      and could_finish_if_floored(old @traffic))
  claim if result { @has_floored_it } else { identical(self, old self) }

  // It adds 10 °C, and gives ten seconds unless that boils the van over.
  spec boils = old @engine.heat >= 110_000
  claim if result {
    @engine.heat == min(old @engine.heat + 10_000, 120_000)
      and @engine.is_boiling == boils
      and @engine.boil_overs == old @engine.boil_overs + Int(boils)
      and @traffic.floored_ticks == (if boils { 0 } else { 10 * second })
  }

  // Nothing moves on the road, and nobody minds.
  claim is_same_but_for_flooring(old @traffic, @traffic) and @waved == old @waved
  claim has_honked_as_due(old self, self)
  claim if old @is_at_top() { has_cost_nothing(old self, self) }

  if not @can_floor_it() { return false }

  @has_floored_it = true
  @engine.strain()
  if @engine.is_boiling { @boil_over() } else { @traffic.floor_it() }
  true
}

// The van goes half as fast again just while it's floored. Each tick uses up one of those that are
// left, and boiling over or steering into a turnout loses the rest.
pub spec fn has_moved_as_due(before: Trip, now: Trip) -> Bool {
  if before.is_over() { return true }

  usual = before.van.speed(before.route, before.traffic.van)
  is_cut_short =
    now.engine.is_boiling or now.van.maneuver is :pulling_in(_) | :parked(_) | :pulling_out(_)
  ticks = before.traffic.floored_ticks
  now.traffic.van == before.traffic.van + (if ticks > 0 { usual * 3 / 2 } else { usual })
    and now.traffic.floored_ticks == (if is_cut_short { 0 } else { max(0, ticks - 1) })
}

// Neither the press nor any of its ticks ever comes back.
pub spec fn has_regained_no_flooring(before: Trip, now: Trip) -> Bool {
  now.has_floored_it == before.has_floored_it
    and now.traffic.floored_ticks <= before.traffic.floored_ticks
}
