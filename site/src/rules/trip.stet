// One trip up a pass, which brings together the traffic, the van and the people behind it.
import random { Rng }
import ./cast { Driver, choose_drivers }
import ./cupboards { Cupboard, Kitchen, is_no_looser }
import ./engine { Cups, Engine, full_jug }
import ./guest { Annoyance, Guest, Straggler, has_had_enough, is_straggling }
import ./line { is_closed_up }
import ./route { Leg, Route }
import ./traffic {
  Departure, Sight, Traffic, could_finish_if_floored, has_driven_on, has_room, is_free_to_go,
  is_in_clear_stretch, is_one_tick_on, is_same_but_for_flooring, is_same_but_for_overtake,
  keeps_order,
}
import ./units { meter, second }
import ./van { Van, full_momentum, turnout_mouth }
import ./vehicles { VanSpeed }

// The last driver arrives this far below the summit, so that they've a fair chance to get past.
const last_arrival_margin: Int = 110 * meter

const first_oncoming_tick: Int = 14 * second

// What has just happened, for the page to show and play. An Int is a driver's number.
pub type Event =
  | pulled_out(Int)
  | refused(Int)
  | stood_down(Int)
  | lost_patience(Int)
  | departed(Departure)
  | spilled(Cupboard)
  | boiled_over

pub type Trip {
  pub readonly route: Route,
  pub readonly ticks: Int = 0,
  // The ticks that count against the daylight, which stop when the van is at the top.
  pub readonly time_taken: Int = 0,
  pub readonly traffic: Traffic,
  pub readonly van: Van = Van {},
  pub engine: Engine,
  pub readonly has_floored_it: Bool = false,
  // The jug as it was at the last tick of the climb, since nothing counts beyond the top.
  pub readonly cups_at_top: Cups,
  pub readonly kitchen: Kitchen = Kitchen(),
  // Everyone who has arrived so far, by their number.
  pub readonly guests: List<Guest> = [],
  // The numbers of those who've been waved on, and are waiting for the other lane to empty.
  pub readonly waved: List<Int> = [],
  drivers: List<Driver>,
  next_oncoming_tick: Int = first_oncoming_tick,
  // The tick at which each driver was last given a false wave.
  refusals: Map<Int, Int> = Map(),
  events: List<Event> = [],
  rng: Rng,
}
  claim every number in @waved { number < @traffic.arrivals }
  // The van has no extra speed until it's been paid for.
  claim @has_floored_it or @traffic.floored_ticks == 0
  // The van is off the road just when it's standing at one of its route's turnouts.
  claim match @van.maneuver {
    :driving => @traffic.berth == :on_road
    :signaling(turnout) | :pulling_in(turnout) =>
      @traffic.berth == :on_road and @route.turnouts().has(turnout)
    :parked(turnout) | :pulling_out(turnout) =>
      @traffic.berth != :on_road and @route.turnouts().has(turnout) and @traffic.van == turnout.at
  }
  // The guest book agrees with the road: each driver is either in the line or down as having got
  // past.
  claim @guests.size == @traffic.arrivals
  claim every follower in @traffic.line {
    @guests.get(follower.number) is some(guest)
      and guest.driver.kind == follower.kind
      and guest.way is none
  }
  claim @guests.count(guest => guest.way is none) == @traffic.line.size

pub fn Trip.new(route: Route, seed: Int) -> Trip {
  var rng = random.new(seed)
  drivers = choose_drivers(route.drivers, edit rng)
  Trip.at_foot(route, [], drivers, full_jug, rng)
}

// The `stragglers` are behind the van from the start, and the `newcomers` arrive on the way up.
pub fn Trip.at_foot(
  route: Route,
  stragglers: [Straggler],
  newcomers: [Driver],
  cups: Cups,
  take rng: Rng,
) -> Trip {
  claim result.route == route and is_morning_start(result, stragglers, cups)

  Trip {
    route,
    traffic: Traffic(route.sight_from(0), following: stragglers.map(it => it.driver.kind)),
    engine: Engine(cups: cups),
    cups_at_top: cups,
    guests: stragglers.map(it => it.as_guest()),
    drivers: stragglers.map(it => it.driver) + newcomers,
    rng,
  }
}

// Those who are still behind the van, from the front of the line to the back.
pub fn Trip.stragglers(self) -> List<Straggler> {
  claim is_evening_line(self, result)

  @traffic.line.map(follower => @guests[follower.number].as_straggler())
}

// Nothing counts against the player from here on.
pub fn Trip.is_at_top(self) -> Bool { @traffic.van >= @route.summit() }

// An overtake that's under way at the summit is allowed to finish.
pub fn Trip.is_over(self) -> Bool { @is_at_top() and @traffic.overtake is none }

pub fn Trip.leg(self) -> Leg { @route.leg_at(@traffic.van) }

pub fn Trip.speed(self) -> Int { @traffic.van_speed(@usual_speed()) }

fn Trip.usual_speed(self) -> VanSpeed { @van.speed(@route, @traffic.van) }

pub fn Trip.daylight_left(self) -> Int { max(0, @route.daylight - @time_taken) }

pub fn Trip.is_overtaking(self, number: Int) -> Bool {
  overtake = @traffic.overtake else return false
  @traffic.line[overtake.place].number == number
}

// The latest driver to be given a false wave, if that was in the last two seconds.
pub fn Trip.just_refused(self) -> Int? {
  (number, tick) = try @refusals.map((refused, at) => (refused, at)).max_by(refusal => refusal.1)
  if @ticks - tick < 2 * second { number } else { none }
}

pub fn Trip.take_events(edit self) -> List<Event> {
  claim identical(self, Trip { ..old self, events: [] })

  replace(edit @events, [])
}

pub fn Trip.signal(edit self) {
  claim identical(self, Trip { ..old self, van: @van })

  @van.signal(@route, @traffic.van)
}

pub fn Trip.slam(edit self, cupboard: Cupboard) {
  claim identical(self, Trip { ..old self, kitchen: @kitchen })
  claim if old @is_at_top() { has_cost_nothing(old self, self) }

  if @is_at_top() { @kitchen.shut(cupboard) } else { @kitchen.slam(cupboard) }
}

// Beyond the top its heat would count against the player, so it's too late there.
pub fn Trip.can_floor_it(self) -> Bool {
  not (@has_floored_it or @engine.is_boiling or @is_at_top())
    and @van.is_cruising()
    and @traffic.has_room_to_floor_it()
}

// Returns false if it can't be pressed just now.
pub fn Trip.floor_it(edit self) -> Bool {
  // It works once, and is refused for no reason but these. Trying then costs nothing.
  claim result
    == (not old @has_floored_it
      and not old @engine.is_boiling
      and old @van.maneuver is not :pulling_in(_) | :parked(_) | :pulling_out(_)
      and old @traffic.van < old @route.summit()
      and could_finish_if_floored(old @traffic))
  claim if result { @has_floored_it } else { identical(self, old self) }

  // It adds 10 °C, and gives ten seconds unless that boils the van over.
  spec boils = old @engine.heat >= 110_000
  claim if result {
    @engine.heat == min(old @engine.heat + 10_000, 120_000)
      and @engine.is_boiling == boils
      and @engine.boil_overs == old @engine.boil_overs + Int(boils)
      and @traffic.floored_ticks == (if boils { 0 } else { 10 * second })
  }

  // Nothing moves on the road, and nobody minds.
  claim is_same_but_for_flooring(old @traffic, @traffic) and @waved == old @waved
  claim has_honked_as_due(old self, self)
  claim if old @is_at_top() { has_cost_nothing(old self, self) }

  if not @can_floor_it() { return false }

  @has_floored_it = true
  @engine.strain()
  if @engine.is_boiling { @boil_over() } else { @traffic.floor_it() }
  true
}

pub fn Trip.wave(edit self, number: Int) {
  claim is_same_but_for_overtake(old @traffic, @traffic) and @has_floored_it == old @has_floored_it

  // The first rule. Nobody but this driver goes, or is put down to go next.
  claim @traffic.overtake == old @traffic.overtake
    or has_pulled_out(old @traffic, @traffic, [number])
  claim @waved == old @waved or @waved == old @waved + [number]

  // They do go if they can.
  claim if not old @is_over() and not old @waved.has(number) {
    every place, follower in @traffic.line {
      if follower.number == number and is_free_to_go(old @traffic, place) {
        @traffic.overtake?.place == place
      }
    }
  }

  claim has_honked_as_due(old self, self)
  claim if old @is_at_top() { has_cost_nothing(old self, self) }

  place = @traffic.place_of(number) else return
  if @is_over() or @is_overtaking(number) or @waved.has(number) { return }
  match @traffic.wave(place) {
    :go => @events.push(:pulled_out(number))
    :wait => @waved.push(number)
    :too_short => @count_false_wave(number)
    :van_is_off_road => return
  }
}

// A double click is only one mistake.
fn Trip.count_false_wave(edit self, number: Int) {
  if @refusals.get(number) is some(tick) and @ticks - tick < second { return }
  @refusals[number] = @ticks
  has_honked = not @is_at_top() and @annoy(number, :false_wave)
  if not has_honked { @events.push(:refused(number)) }
}

// Returns true if this ends the driver's patience, at which they honk.
fn Trip.annoy(edit self, number: Int, annoyance: Annoyance) -> Bool {
  claim has_honked_as_due(old self, self)

  edit guest = @guests[number]
  had_patience = not guest.is_out_of_patience()
  guest.put_up_with(annoyance)
  is_last_straw = had_patience and guest.is_out_of_patience()
  if is_last_straw { @events.push(:lost_patience(number)) }
  is_last_straw
}

pub fn Trip.tick(edit self) {
  // The first rule: only a driver who's been waved starts an overtake, and only with room for it.
  claim if old @traffic.overtake is none and @traffic.overtake is not none {
    has_pulled_out(old @traffic, @traffic, old @waved)
  }

  claim every number in @waved { old @waved.has(number) }

  // The other lane isn't left idle while a waved driver could use it.
  claim old @is_over()
    or @traffic.overtake is not none
    or are_all_held_back(old @traffic, old @waved)

  // The second rule: the line keeps its order, but for a finished overtake or a turnout.
  claim keeps_order(old @traffic, @traffic)

  // The third rule: no car turns up in the stretch that was just shown as clear.
  claim every car in @traffic.oncoming { not is_in_clear_stretch(old @traffic, car) }

  // No more road comes into view than the bends allow.
  claim @traffic.horizon
    <= max(old @traffic.horizon, @traffic.van + old @route.sight_from(@traffic.van))

  // Until the trip is over, each car drives on, and so does an overtaker.
  claim old @is_over() or has_driven_on(old @traffic.oncoming, @traffic.oncoming, @traffic.van)
  claim if old @traffic.overtake is some(overtake) {
    if @traffic.overtake is some(now) {
      is_one_tick_on(overtake, now)
    } else {
      overtake.ticks_left == 1
    }
  }

  // The van goes half as fast again just while it's floored. Each tick uses up one of those that
  // are left, boiling over or steering into a turnout loses the rest, and none ever comes back.
  claim if not old @is_over() {
    usual = old @van.speed(@route, @traffic.van)
    is_cut_short =
      @engine.is_boiling or @van.maneuver is :pulling_in(_) | :parked(_) | :pulling_out(_)
    ticks = old @traffic.floored_ticks
    @traffic.van == old @traffic.van + (if ticks > 0 { usual * 3 / 2 } else { usual })
      and @traffic.floored_ticks == (if is_cut_short { 0 } else { max(0, ticks - 1) })
  }

  claim @has_floored_it == old @has_floored_it
    and @traffic.floored_ticks <= old @traffic.floored_ticks

  claim old @is_over() or has_cooled_as_due(old @engine, @engine, @van)

  // The van never moves off from a spring without a full jug, and gets water nowhere else.
  spec was_at_spring =
    old @van.maneuver is :parked(turnout) | :pulling_out(turnout) and turnout.stop == :spring
  claim if was_at_spring and not @van.is_stopped() { @engine.cups == 2 }
  claim was_at_spring or @engine.cups == old @engine.cups

  // Daylight goes a tick at a time, and the jug is counted, but only until the van is at the top.
  spec spent = if old @traffic.van < old @route.summit() { 1 } else { 0 }
  claim @daylight_left() == max(0, old @daylight_left() - spent)
  claim spent == 0 or @cups_at_top == @engine.cups

  claim has_honked_as_due(old self, self)
  claim if old @is_at_top() { has_cost_nothing(old self, self) }

  if @is_over() { return }

  // The tick in which the van gets to the top is the last one that counts.
  is_climbing = not @is_at_top()
  @ticks += 1
  @bring_on_traffic()
  @send_off_waved_drivers()
  if @traffic.advance(@usual_speed(), @sight()) is some(departure) {
    @guests[departure.number].way = departure.way
    @events.push(:departed(departure))
  }

  // This comes before steering, which may take the van away from the spring.
  @fill_jug_at_spring()
  @steer()
  @run_engine(is_climbing)
  if @engine.is_boiling or not @van.is_cruising() { @traffic.ease_off() }
  if is_climbing {
    @time_taken += 1
    @cups_at_top = @engine.cups
    @shake_cupboards()
    @try_patience()
  }
}

fn Trip.sight(self) -> Sight { @engine.limit_sight(@route.sight_from(@traffic.van)) }

// Drivers arrive by how far the van has come, so waiting in a turnout doesn't get rid of them all.
fn Trip.bring_on_traffic(edit self) {
  claim @traffic.line.size - old @traffic.line.size == @traffic.arrivals - old @traffic.arrivals
  claim @traffic.line.size >= old @traffic.line.size and every place, follower in @traffic.line {
    if place < old @traffic.line.size {
      follower == (old @traffic.line)[place]
    } else {
      follower.number >= old @traffic.arrivals
    }
  }

  claim @traffic.overtake == old @traffic.overtake and @traffic.berth == old @traffic.berth
  claim @traffic.van == old @traffic.van and @traffic.horizon == old @traffic.horizon
  claim every car in @traffic.oncoming {
    old @traffic.oncoming.has(car) or car.at > @traffic.horizon
  }

  claim has_honked_as_due(old self, self)
  claim if old @is_at_top() { @guests == old @guests }

  spacing = (@route.summit() - last_arrival_margin) / (@drivers.size - 1)
  is_due = @traffic.van >= @guests.size * spacing and not @is_at_top()
  if @drivers.get(@guests.size) is some(driver) and is_due {
    @traffic.join(driver.kind)
    @guests.push(Guest { driver })
  }

  if @ticks >= @next_oncoming_tick {
    @traffic.send_oncoming(@rng.below(100))
    @next_oncoming_tick += @rng.between(second, 2 * @route.oncoming_gap - second)
  }
}

// A waiting driver keeps looking. If the gap closes before their turn, they don't blame the player.
fn Trip.send_off_waved_drivers(edit self) {
  claim is_same_but_for_overtake(old @traffic, @traffic)
  claim @traffic.overtake == old @traffic.overtake
    or has_pulled_out(old @traffic, @traffic, old @waved)
  claim every number in @waved { old @waved.has(number) }
  claim @traffic.overtake is not none or are_all_held_back(old @traffic, old @waved)

  claim has_honked_as_due(old self, self)

  // No overtake is so short that it ends in the tick in which it starts.
  claim if old @traffic.overtake is none and @traffic.overtake is some(overtake) {
    overtake.ticks_left > 1
  }

  waiting = replace(edit @waved, [])
  for i, number in waiting {
    invariant @traffic.overtake is not none or are_all_held_back(old @traffic, waiting[..i])

    place = @traffic.place_of(number) else continue
    match @traffic.wave(place) {
      :go => @events.push(:pulled_out(number))
      :wait => @waved.push(number)
      :too_short => @events.push(:stood_down(number))
      :van_is_off_road => continue
    }
  }
}

fn Trip.fill_jug_at_spring(edit self) {
  if @van.maneuver is :parked(turnout) | :pulling_out(turnout) and turnout.stop == :spring {
    @engine.refill_jug()
  }
}

fn Trip.steer(edit self) {
  match @van.maneuver {
    :signaling(turnout) if turnout.at - @traffic.van < turnout_mouth =>
      @van.maneuver = :pulling_in(turnout)
    :pulling_in(turnout) if @traffic.van == turnout.at => {
      @van = Van { momentum: 0, maneuver: :parked(turnout), last_stop: turnout.at }
      @traffic.enter_turnout()
    }
    :pulling_out(_) => {
      @traffic.leave_turnout()
      if @traffic.berth == :on_road { @van.maneuver = :driving }
    }
    else => return
  }
}

fn Trip.run_engine(edit self, is_climbing: Bool) {
  claim identical(@traffic, old @traffic) and @waved == old @waved
  claim has_honked_as_due(old self, self)
  claim is_climbing or has_cost_nothing(old self, self)
  claim has_cooled_as_due(old @engine, @engine, @van)

  if @van.is_stopped() { return @engine.rest() }

  was_boiling = @engine.is_boiling
  if is_climbing { @engine.climb(@leg().slope) } else { @engine.run_beyond_top() }
  if not @engine.is_boiling {
    @van.momentum = min(@van.momentum + 1, full_momentum)
  } else if not was_boiling {
    @boil_over()
  }
}

// The van loses its momentum, and gains none until the engine has cooled.
fn Trip.boil_over(edit self) {
  @van.momentum = 0
  @events.push(:boiled_over)
}

// Whatever falls out goes through the back door, and hits the first in line if they've caught up.
fn Trip.shake_cupboards(edit self) {
  claim identical(@traffic, old @traffic) and @waved == old @waved
  claim has_honked_as_due(old self, self)

  if @van.is_stopped() { return }

  roughness = if @leg().surface == :cobbles { 4 } else { 1 }
  for cupboard in Cupboard.all {
    if not @kitchen.shake(cupboard, roughness) { continue }
    @events.push(:spilled(cupboard))
    if @traffic.line.first() is some(first)
        and first.behind < 12 * meter
        and not @is_overtaking(first.number) {
      _ = @annoy(first.number, :pelting(cupboard))
    }
  }
}

// A driver's wait ends as soon as they're moving past.
fn Trip.try_patience(edit self) {
  claim identical(@traffic, old @traffic) and @waved == old @waved
  claim has_honked_as_due(old self, self)

  if @traffic.berth == :in_turnout { return }

  for follower in copy @traffic.line {
    if @is_overtaking(follower.number) or follower.is_alongside() { continue }
    _ = @annoy(follower.number, :tick_of_waiting)
  }
}

// Just these stragglers are close behind the van, in order and unwaved. The jug has these cups, and
// all else is fresh.
pub spec fn is_morning_start(trip: Trip, stragglers: [Straggler], cups: Int) -> Bool {
  line = trip.traffic.line
  is_fresh(trip)
    and trip.engine.cups == cups
    and is_closed_up(line)
    and line.size == stragglers.size
    and trip.guests.size == stragglers.size
    and every place, straggler in stragglers {
      line[place].number == place and is_straggling(trip.guests[place], straggler)
    }
}

spec fn is_fresh(trip: Trip) -> Bool {
  trip.traffic.van == 0
    and trip.traffic.overtake is none
    and trip.traffic.oncoming.is_empty()
    and trip.waved.is_empty()
    and trip.events.is_empty()
    and trip.time_taken == 0
    and trip.van == Van {}
    and not trip.has_floored_it
    and trip.engine.heat == 80_000
    and trip.engine.boil_overs == 0
    and not (trip.engine.is_heater_on or trip.engine.is_boiling)
    and every cupboard: Cupboard {
      trip.kitchen.door(cupboard) == :shut and trip.kitchen.stock(cupboard) == 4
    }
}

// These stragglers are the trip's line, from front to back.
pub spec fn is_evening_line(trip: Trip, stragglers: [Straggler]) -> Bool {
  stragglers.size == trip.traffic.line.size and every place, follower in trip.traffic.line {
    is_straggling(trip.guests[follower.number], stragglers[place])
  }
}

// An overtake has begun. Its driver is one of those in `waved`, and had the clear road that they
// need.
pub spec fn has_pulled_out(before: Traffic, now: Traffic, waved: [Int]) -> Bool {
  before.overtake is none
    and now.overtake is some(overtake)
    and has_room(before, overtake.place)
    and waved.has(before.line[overtake.place].number)
}

pub spec fn are_all_held_back(traffic: Traffic, waved: [Int]) -> Bool {
  every place, follower in traffic.line {
    not (waved.has(follower.number) and is_free_to_go(traffic, place))
  }
}

spec fn is_fed_up(guests: [Guest], number: Int) -> Bool {
  guests.get(number) is some(guest) and has_had_enough(guest)
}

spec fn honks(events: [Event], number: Int) -> Int {
  events.count(event => event == :lost_patience(number))
}

// There's one honk from each driver whose patience has just run out, and none from anyone else.
// Patience never comes back, so nobody honks twice.
pub spec fn has_honked_as_due(before: Trip, now: Trip) -> Bool {
  every number: Int {
    ran_out = Int(is_fed_up(now.guests, number)) - Int(is_fed_up(before.guests, number))
    ran_out >= 0 and honks(now.events, number) == honks(before.events, number) + ran_out
  }
}

// Standing in a turnout, the engine loses 3.3 °C a second, heater or not. Limping, it loses 2.1,
// and 1.02 more with the heater on, even beyond the top.
pub spec fn has_cooled_as_due(before: Engine, now: Engine, van: Van) -> Bool {
  loss = if van.is_stopped() { 55 } else if before.is_heater_on { 35 + 17 } else { 35 }
  if van.is_stopped() or before.is_boiling { now.heat == max(70_000, before.heat - loss) }
}

// The van is still at the top, and nothing has changed for the worse there.
pub spec fn has_cost_nothing(before: Trip, now: Trip) -> Bool {
  now.route == before.route
    and now.traffic.van >= before.traffic.van
    and now.time_taken == before.time_taken
    and now.cups_at_top == before.cups_at_top
    and now.engine.heat <= before.engine.heat
    and now.engine.boil_overs == before.engine.boil_overs
    and is_no_looser(before.kitchen, now.kitchen)
    and now.guests.size == before.guests.size
    and every number, guest in before.guests {
      later = now.guests[number]
      later == guest or (later == Guest { ..guest, way: later.way } and later.way is not none)
    }
}
