// One trip up a pass, which brings together the traffic, the van and the people behind it.
// This file has its state and its tick, and each part in trip/ has the rules on one subject.
import random { Rng }
import ./cast { Driver, choose_drivers }
import ./cupboards { Cupboard, Kitchen, is_no_looser }
import ./engine { Cups, Engine, full_jug }
import ./guest { Annoyance, Guest, Straggler, has_had_enough, is_straggling }
import ./line { is_closed_up }
import ./route { Leg, Route }
import ./traffic {
  Departure, Sight, Traffic, could_finish_if_floored, has_driven_on, has_room, is_free_to_go,
  is_in_clear_stretch, is_one_tick_on, is_same_but_for_flooring, is_same_but_for_overtake,
  keeps_order,
}
import ./units { meter, second }
import ./van { Van, full_momentum, turnout_mouth }
import ./vehicles { VanSpeed }

part trip/cooling
part trip/flooring
part trip/overnight
part trip/patience
part trip/road
part trip/spills
part trip/top
part trip/turnouts
part trip/waving

// What has just happened, for the page to show and play. An Int is a driver's number.
pub type Event =
  | pulled_out(Int)
  | refused(Int)
  | stood_down(Int)
  | lost_patience(Int)
  | departed(Departure)
  | spilled(Cupboard)
  | boiled_over

pub type Trip {
  pub readonly route: Route,
  pub readonly ticks: Int = 0,
  // The ticks that count against the daylight, which stop when the van is at the top.
  pub readonly time_taken: Int = 0,
  pub readonly traffic: Traffic,
  pub readonly van: Van = Van {},
  pub engine: Engine,
  pub readonly has_floored_it: Bool = false,
  // The jug as it was at the last tick of the climb, since nothing counts beyond the top.
  pub readonly cups_at_top: Cups,
  pub readonly kitchen: Kitchen = Kitchen(),
  // Everyone who has arrived so far, by their number.
  pub readonly guests: List<Guest> = [],
  // The numbers of those who've been waved on, and are waiting for the other lane to empty.
  pub readonly waved: List<Int> = [],
  drivers: List<Driver>,
  next_oncoming_tick: Int = first_oncoming_tick,
  // The tick at which each driver was last given a false wave.
  refusals: Map<Int, Int> = Map(),
  events: List<Event> = [],
  rng: Rng,
}
  claim every number in @waved { number < @traffic.arrivals }
  // The van has no extra speed until it's been paid for.
  claim @has_floored_it or @traffic.floored_ticks == 0
  // The van is off the road just when it's standing at one of its route's turnouts.
  claim match @van.maneuver {
    :driving => @traffic.berth == :on_road
    :signaling(turnout) | :pulling_in(turnout) =>
      @traffic.berth == :on_road and @route.turnouts().has(turnout)
    :parked(turnout) | :pulling_out(turnout) =>
      @traffic.berth != :on_road and @route.turnouts().has(turnout) and @traffic.van == turnout.at
  }
  // The guest book agrees with the road: each driver is either in the line or down as having got
  // past.
  claim @guests.size == @traffic.arrivals
  claim every follower in @traffic.line {
    @guests.get(follower.number) is some(guest)
      and guest.driver.kind == follower.kind
      and guest.way is none
  }
  claim @guests.count(guest => guest.way is none) == @traffic.line.size

pub fn Trip.new(route: Route, seed: Int) -> Trip {
  var rng = random.new(seed)
  drivers = choose_drivers(route.drivers, edit rng)
  Trip.at_foot(route, [], drivers, full_jug, rng)
}

// The `stragglers` are behind the van from the start, and the `newcomers` arrive on the way up.
pub fn Trip.at_foot(
  route: Route,
  stragglers: [Straggler],
  newcomers: [Driver],
  cups: Cups,
  take rng: Rng,
) -> Trip {
  claim result.route == route and is_morning_start(result, stragglers, cups)

  Trip {
    route,
    traffic: Traffic(route.sight_from(0), following: stragglers.map(it => it.driver.kind)),
    engine: Engine(cups: cups),
    cups_at_top: cups,
    guests: stragglers.map(it => it.as_guest()),
    drivers: stragglers.map(it => it.driver) + newcomers,
    rng,
  }
}

pub fn Trip.leg(self) -> Leg { @route.leg_at(@traffic.van) }

pub fn Trip.speed(self) -> Int { @traffic.van_speed(@usual_speed()) }

fn Trip.usual_speed(self) -> VanSpeed { @van.speed(@route, @traffic.van) }

pub fn Trip.is_overtaking(self, number: Int) -> Bool {
  overtake = @traffic.overtake else return false
  @traffic.line[overtake.place].number == number
}

pub fn Trip.take_events(edit self) -> List<Event> {
  claim identical(self, Trip { ..old self, events: [] })

  replace(edit @events, [])
}

pub fn Trip.tick(edit self) {
  // The brief's first rule: only a driver who's been waved starts to overtake, and only with room.
  claim if old @traffic.overtake is none and @traffic.overtake is not none {
    has_pulled_out(old @traffic, @traffic, old @waved)
  }

  // Its second rule: the line keeps its order, but for a finished overtake or a turnout.
  claim keeps_order(old @traffic, @traffic)

  // Its third rule: no car turns up in the stretch that was just shown as clear.
  claim every car in @traffic.oncoming { not is_in_clear_stretch(old @traffic, car) }

  // The rest aren't the brief's. Each is spelled out in the part that keeps it.
  claim has_served_waved_drivers(old self, self)
  claim has_seen_only_what_bends_allow(old self, self)
  claim has_traffic_driven_on(old self, self)
  claim has_moved_as_due(old self, self)
  claim has_regained_no_flooring(old self, self)
  claim old @is_over() or has_cooled_as_due(old @engine, @engine, @van)
  claim has_filled_jug_as_due(old self, self)
  claim has_counted_just_the_climb(old self, self)
  claim has_honked_as_due(old self, self)
  claim if old @is_at_top() { has_cost_nothing(old self, self) }

  if @is_over() { return }

  // The tick in which the van gets to the top is the last one that counts.
  is_climbing = not @is_at_top()
  @ticks += 1
  @bring_on_traffic()
  @send_off_waved_drivers()
  if @traffic.advance(@usual_speed(), @sight()) is some(departure) {
    @guests[departure.number].way = departure.way
    @events.push(:departed(departure))
  }

  // This comes before steering, which may take the van away from the spring.
  @fill_jug_at_spring()
  @steer()
  @run_engine(is_climbing)
  if @engine.is_boiling or not @van.is_cruising() { @traffic.ease_off() }
  if is_climbing {
    @time_taken += 1
    @cups_at_top = @engine.cups
    @shake_cupboards()
    @try_patience()
  }
}
