// Waving drivers past, which is how the brief's first rule is kept.
part of trip

pub fn Trip.wave(edit self, number: Int) {
  claim is_same_but_for_overtake(old @traffic, @traffic) and @has_floored_it == old @has_floored_it

  // The first rule. Nobody but this driver goes, or is put down to go next.
  claim @traffic.overtake == old @traffic.overtake
    or has_pulled_out(old @traffic, @traffic, [number])
  claim @waved == old @waved or @waved == old @waved + [number]

  // They do go if they can.
  claim if not old @is_over() and not old @waved.has(number) {
    every place, follower in @traffic.line {
      if follower.number == number and is_free_to_go(old @traffic, place) {
        @traffic.overtake?.place == place
      }
    }
  }

  claim has_honked_as_due(old self, self)
  claim if old @is_at_top() { has_cost_nothing(old self, self) }

  place = @traffic.place_of(number) else return
  if @is_over() or @is_overtaking(number) or @waved.has(number) { return }
  match @traffic.wave(place) {
    :go => @events.push(:pulled_out(number))
    :wait => @waved.push(number)
    :too_short => @count_false_wave(number)
    :van_is_off_road => return
  }
}

// A double click is only one mistake.
fn Trip.count_false_wave(edit self, number: Int) {
  if @refusals.get(number) is some(tick) and @ticks - tick < second { return }
  @refusals[number] = @ticks
  has_honked = not @is_at_top() and @annoy(number, :false_wave)
  if not has_honked { @events.push(:refused(number)) }
}

// The latest driver to be given a false wave, if that was in the last two seconds.
pub fn Trip.just_refused(self) -> Int? {
  (number, tick) = try @refusals.map((refused, at) => (refused, at)).max_by(refusal => refusal.1)
  if @ticks - tick < 2 * second { number } else { none }
}

// A waiting driver keeps looking. If the gap closes before their turn, they don't blame the player.
fn Trip.send_off_waved_drivers(edit self) {
  claim is_same_but_for_overtake(old @traffic, @traffic)
  claim @traffic.overtake == old @traffic.overtake
    or has_pulled_out(old @traffic, @traffic, old @waved)
  claim every number in @waved { old @waved.has(number) }
  claim @traffic.overtake is not none or are_all_held_back(old @traffic, old @waved)

  claim has_honked_as_due(old self, self)

  // No overtake is so short that it ends in the tick in which it starts.
  claim if old @traffic.overtake is none and @traffic.overtake is some(overtake) {
    overtake.ticks_left > 1
  }

  waiting = replace(edit @waved, [])
  for i, number in waiting {
    invariant @traffic.overtake is not none or are_all_held_back(old @traffic, waiting[..i])

    place = @traffic.place_of(number) else continue
    match @traffic.wave(place) {
      :go => @events.push(:pulled_out(number))
      :wait => @waved.push(number)
      :too_short => @events.push(:stood_down(number))
      :van_is_off_road => continue
    }
  }
}

// An overtake has begun. Its driver is one of those in `waved`, and had the clear road that they
// need.
pub spec fn has_pulled_out(before: Traffic, now: Traffic, waved: [Int]) -> Bool {
  before.overtake is none
    and now.overtake is some(overtake)
    and has_room(before, overtake.place)
    and waved.has(before.line[overtake.place].number)
}

pub spec fn are_all_held_back(traffic: Traffic, waved: [Int]) -> Bool {
  every place, follower in traffic.line {
    not (waved.has(follower.number) and is_free_to_go(traffic, place))
  }
}

// In a tick nobody is waved, and the other lane isn't left idle while a waved driver could use it.
pub spec fn has_served_waved_drivers(before: Trip, now: Trip) -> Bool {
  is_lane_used = now.traffic.overtake is not none
  (before.is_over() or is_lane_used or are_all_held_back(before.traffic, before.waved))
    and every number in now.waved { before.waved.has(number) }
}
