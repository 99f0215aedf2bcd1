// What's on the road: who comes up behind the van, what comes down, and how much of it is in view.
part of trip

// The last driver arrives this far below the summit, so that they've a fair chance to get past.
const last_arrival_margin: Int = 110 * meter

const first_oncoming_tick: Int = 14 * second

// Drivers arrive by how far the van has come, so waiting in a turnout doesn't get rid of them all.
fn Trip.bring_on_traffic(edit self) {
  claim @traffic.line.size - old @traffic.line.size == @traffic.arrivals - old @traffic.arrivals
  claim @traffic.line.size >= old @traffic.line.size and every place, follower in @traffic.line {
    if place < old @traffic.line.size {
      follower == (old @traffic.line)[place]
    } else {
      follower.number >= old @traffic.arrivals
    }
  }

  claim @traffic.overtake == old @traffic.overtake and @traffic.berth == old @traffic.berth
  claim @traffic.van == old @traffic.van and @traffic.horizon == old @traffic.horizon
  claim every car in @traffic.oncoming {
    old @traffic.oncoming.has(car) or car.at > @traffic.horizon
  }

  claim has_honked_as_due(old self, self)
  claim if old @is_at_top() { @guests == old @guests }

  spacing = (@route.summit() - last_arrival_margin) / (@drivers.size - 1)
  is_due = @traffic.van >= @guests.size * spacing and not @is_at_top()
  if @drivers.get(@guests.size) is some(driver) and is_due {
    @traffic.join(driver.kind)
    @guests.push(Guest { driver })
  }

  if @ticks >= @next_oncoming_tick {
    @traffic.send_oncoming(@rng.below(100))
    @next_oncoming_tick += @rng.between(second, 2 * @route.oncoming_gap - second)
  }
}

fn Trip.sight(self) -> Sight { @engine.limit_sight(@route.sight_from(@traffic.van)) }

pub spec fn has_seen_only_what_bends_allow(before: Trip, now: Trip) -> Bool {
  sight = before.route.sight_from(before.traffic.van)
  now.traffic.horizon <= max(before.traffic.horizon, now.traffic.van + sight)
}

// Until the trip is over, each oncoming car drives on by a tick, and so does an overtaker.
pub spec fn has_traffic_driven_on(before: Trip, now: Trip) -> Bool {
  is_overtake_on = match (before.traffic.overtake, now.traffic.overtake) {
    (some(earlier), some(later)) => is_one_tick_on(earlier, later)
    (some(earlier), none) => earlier.ticks_left == 1
    (none, _) => true
  }

  (cars, van) = (now.traffic.oncoming, now.traffic.van)
  is_overtake_on and (before.is_over() or has_driven_on(before.traffic.oncoming, cars, van))
}
