// One trip up a pass, which brings together the traffic, the van and the people behind it.
// This file has its state and its tick, and each part in trip/ has the rules on one subject.
import random { Rng }
import ./cast { Driver, choose_drivers }
import ./cupboards { Cupboard, Kitchen, is_no_looser }
import ./engine { Cups, Engine, full_jug }
import ./guest { Annoyance, Guest, Straggler, has_had_enough, is_straggling }
import ./line { is_closed_up }
import ./route { Leg, Route }
import ./traffic {
  Departure, Sight, Traffic, could_finish_if_floored, has_driven_on, has_room, is_free_to_go,
  is_in_clear_stretch, is_one_tick_on, is_same_but_for_flooring, is_same_but_for_overtake,
  keeps_order,
}
import ./units { meter, second }
import ./van { Van, full_momentum, turnout_mouth }
import ./vehicles { VanSpeed }

part trip/arrivals
part trip/cooling
part trip/flooring
part trip/overnight
part trip/patience
part trip/spills
part trip/top
part trip/turnouts
part trip/waving

// What has just happened, for the page to show and play. An Int is a driver's number.
pub type Event =
  | pulled_out(Int)
  | refused(Int)
  | stood_down(Int)
  | lost_patience(Int)
  | departed(Departure)
  | spilled(Cupboard)
  | boiled_over

pub type Trip {
  pub readonly route: Route,
  pub readonly ticks: Int = 0,
  // The ticks that count against the daylight, which stop when the van is at the top.
  pub readonly time_taken: Int = 0,
  pub readonly traffic: Traffic,
  pub readonly van: Van = Van {},
  pub engine: Engine,
  pub readonly has_floored_it: Bool = false,
  // The jug as it was at the last tick of the climb, since nothing counts beyond the top.
  pub readonly cups_at_top: Cups,
  pub readonly kitchen: Kitchen = Kitchen(),
  // Everyone who has arrived so far, by their number.
  pub readonly guests: List<Guest> = [],
  // The numbers of those who've been waved on, and are waiting for the other lane to empty.
  pub readonly waved: List<Int> = [],
  drivers: List<Driver>,
  next_oncoming_tick: Int = first_oncoming_tick,
  // The tick at which each driver was last given a false wave.
  refusals: Map<Int, Int> = Map(),
  events: List<Event> = [],
  rng: Rng,
}
  claim every number in @waved { number < @traffic.arrivals }
  // The van has no extra speed until it's been paid for.
  claim @has_floored_it or @traffic.floored_ticks == 0
  // The van is off the road just when it's standing at one of its route's turnouts.
  claim match @van.maneuver {
    :driving => @traffic.berth == :on_road
    :signaling(turnout) | :pulling_in(turnout) =>
      @traffic.berth == :on_road and @route.turnouts().has(turnout)
    :parked(turnout) | :pulling_out(turnout) =>
      @traffic.berth != :on_road and @route.turnouts().has(turnout) and @traffic.van == turnout.at
  }
  // The guest book agrees with the road: each driver is either in the line or down as having got
  // past.
  claim @guests.size == @traffic.arrivals
  claim every follower in @traffic.line {
    @guests.get(follower.number) is some(guest)
      and guest.driver.kind == follower.kind
      and guest.way is none
  }
  claim @guests.count(guest => guest.way is none) == @traffic.line.size

pub fn Trip.new(route: Route, seed: Int) -> Trip {
  var rng = random.new(seed)
  drivers = choose_drivers(route.drivers, edit rng)
  Trip.at_foot(route, [], drivers, full_jug, rng)
}

// The `stragglers` are behind the van from the start, and the `newcomers` arrive on the way up.
pub fn Trip.at_foot(
  route: Route,
  stragglers: [Straggler],
  newcomers: [Driver],
  cups: Cups,
  take rng: Rng,
) -> Trip {
  claim result.route == route and is_morning_start(result, stragglers, cups)

  Trip {
    route,
    traffic: Traffic(route.sight_from(0), following: stragglers.map(it => it.driver.kind)),
    engine: Engine(cups: cups),
    cups_at_top: cups,
    guests: stragglers.map(it => it.as_guest()),
    drivers: stragglers.map(it => it.driver) + newcomers,
    rng,
  }
}

pub fn Trip.leg(self) -> Leg { @route.leg_at(@traffic.van) }

pub fn Trip.speed(self) -> Int { @traffic.van_speed(@usual_speed()) }

fn Trip.usual_speed(self) -> VanSpeed { @van.speed(@route, @traffic.van) }

pub fn Trip.is_overtaking(self, number: Int) -> Bool {
  overtake = @traffic.overtake else return false
  @traffic.line[overtake.place].number == number
}

pub fn Trip.take_events(edit self) -> List<Event> {
  claim identical(self, Trip { ..old self, events: [] })

  replace(edit @events, [])
}

pub fn Trip.tick(edit self) {
  // The first rule: only a driver who's been waved starts an overtake, and only with room for it.
  claim if old @traffic.overtake is none and @traffic.overtake is not none {
    has_pulled_out(old @traffic, @traffic, old @waved)
  }

  claim every number in @waved { old @waved.has(number) }

  // The other lane isn't left idle while a waved driver could use it.
  claim old @is_over()
    or @traffic.overtake is not none
    or are_all_held_back(old @traffic, old @waved)

  // The second rule: the line keeps its order, but for a finished overtake or a turnout.
  claim keeps_order(old @traffic, @traffic)

  // The third rule: no car turns up in the stretch that was just shown as clear.
  claim every car in @traffic.oncoming { not is_in_clear_stretch(old @traffic, car) }

  // No more road comes into view than the bends allow.
  claim @traffic.horizon
    <= max(old @traffic.horizon, @traffic.van + old @route.sight_from(@traffic.van))

  // Until the trip is over, each car drives on, and so does an overtaker.
  claim old @is_over() or has_driven_on(old @traffic.oncoming, @traffic.oncoming, @traffic.van)
  claim if old @traffic.overtake is some(overtake) {
    if @traffic.overtake is some(now) {
      is_one_tick_on(overtake, now)
    } else {
      overtake.ticks_left == 1
    }
  }

  // The van goes half as fast again just while it's floored. Each tick uses up one of those that
  // are left, boiling over or steering into a turnout loses the rest, and none ever comes back.
  claim if not old @is_over() {
    usual = old @van.speed(@route, @traffic.van)
    is_cut_short =
      @engine.is_boiling or @van.maneuver is :pulling_in(_) | :parked(_) | :pulling_out(_)
    ticks = old @traffic.floored_ticks
    @traffic.van == old @traffic.van + (if ticks > 0 { usual * 3 / 2 } else { usual })
      and @traffic.floored_ticks == (if is_cut_short { 0 } else { max(0, ticks - 1) })
  }

  claim @has_floored_it == old @has_floored_it
    and @traffic.floored_ticks <= old @traffic.floored_ticks

  claim old @is_over() or has_cooled_as_due(old @engine, @engine, @van)

  // The van never moves off from a spring without a full jug, and gets water nowhere else.
  spec was_at_spring =
    old @van.maneuver is :parked(turnout) | :pulling_out(turnout) and turnout.stop == :spring
  claim if was_at_spring and not @van.is_stopped() { @engine.cups == 2 }
  claim was_at_spring or @engine.cups == old @engine.cups

  // Daylight goes a tick at a time, and the jug is counted, but only until the van is at the top.
  spec spent = if old @traffic.van < old @route.summit() { 1 } else { 0 }
  claim @daylight_left() == max(0, old @daylight_left() - spent)
  claim spent == 0 or @cups_at_top == @engine.cups

  claim has_honked_as_due(old self, self)
  claim if old @is_at_top() { has_cost_nothing(old self, self) }

  if @is_over() { return }

  // The tick in which the van gets to the top is the last one that counts.
  is_climbing = not @is_at_top()
  @ticks += 1
  @bring_on_traffic()
  @send_off_waved_drivers()
  if @traffic.advance(@usual_speed(), @sight()) is some(departure) {
    @guests[departure.number].way = departure.way
    @events.push(:departed(departure))
  }

  // This comes before steering, which may take the van away from the spring.
  @fill_jug_at_spring()
  @steer()
  @run_engine(is_climbing)
  if @engine.is_boiling or not @van.is_cruising() { @traffic.ease_off() }
  if is_climbing {
    @time_taken += 1
    @cups_at_top = @engine.cups
    @shake_cupboards()
    @try_patience()
  }
}

fn Trip.sight(self) -> Sight { @engine.limit_sight(@route.sight_from(@traffic.van)) }
