// Everything that's on the road. The game's three rules are all kept here, and no other file can
// change a Traffic except through these methods. Positions are distances up the road, of a
// vehicle's nose.
import ./line {
  Follower, closed_up, first_slot, has_same_drivers, is_closed_up, is_orderly, joining_distance,
}
import ./units { meter }
import ./vehicles {
  FlooredTicks, Kind, VanSpeed, flooring_time, most_extra_speed, oncoming_length, oncoming_speed,
  road_to_overtake, van_length, van_top_speed,
}

pub const longest_sight: Int = 100 * meter

// The clear stretch ends this far short of the horizon, or of an oncoming car.
pub const safety_margin: Int = 2 * meter

pub const longest_clear_road: Int = longest_sight - safety_margin

// How fast the view opens up after a bend.
const reveal_speed = 900

// An oncoming car is dropped once it's this far down the road, which is well off the screen.
const forgetting_distance: Int = 300 * meter

pub type Sight = Int where 0 <= it <= longest_sight
pub type Berth = on_road | in_turnout | leaving_turnout

pub data Oncoming { at: Int, paint: Size }

// `place` is the overtaker's place in the line, which stays theirs until they've finished. `from`
// is where their tail was when they pulled out.
pub data Overtake { place: Size, kind: Kind, from: Int, ticks: Int, ticks_left: Int }

pub type Way = overtook | let_by
pub data Departure { number: Int, kind: Kind, way: Way, at: Int }

// `wait` means that there's road enough, but somebody is using the other lane.
pub type Answer = go | wait | too_short | van_is_off_road

pub type Traffic {
  pub readonly van: Int = 0,
  pub readonly berth: Berth = :on_road,
  // The van is floored for this many more ticks, which every overtake has to allow for.
  pub readonly floored_ticks: FlooredTicks = 0,
  // The road beyond this point is hidden.
  pub readonly horizon: Int = 0,
  pub readonly line: List<Follower> = [],
  pub readonly arrivals: Int = 0,
  pub readonly overtake: Overtake? = none,
  pub readonly oncoming: List<Oncoming> = [],
}
  claim @horizon <= @van + longest_sight
  claim is_orderly(@line)
  claim every follower in @line { follower.number < @arrivals }
  // Nobody runs into the back of the van, or rolls by it to where an overtaker will pull in.
  claim if @berth == :on_road or @overtake is not none {
    every follower in @line { follower.behind >= first_slot }
  }
  claim if @overtake is some(overtake) {
    overtake.place < @line.size
      and overtake.kind == @line[overtake.place].kind
      and overtake.ticks_left > 0
  }
  // An overtaker is never further back than where they pulled out.
  claim if @overtake is some(overtake) {
    overtake.from <= @van + overtake.lead() - overtake.kind.length
  }
  // Each oncoming car has gone by the overtaker, or is too far off to reach them in the time left.
  claim if @overtake is some(overtake) {
    every car in @oncoming {
      car.tail() < overtake.from
        or car.at > @van + overtake.kind.road_to_finish(overtake.ticks_left, @floored_ticks)
    }
  }

// The van is at the foot of the pass, and those `following` it are already close behind.
pub fn Traffic.new(sight: Sight, following: [Kind] = []) -> Traffic {
  claim identical(result, Traffic { horizon: sight, line: result.line, arrivals: following.size })
  claim result.line.size == following.size and is_closed_up(result.line)
  claim every place, follower in result.line {
    follower.number == place and follower.kind == following[place]
  }

  var line = List<Follower>()
  for number, kind in following {
    line.push(Follower { number, kind, behind: line.last()?.next_slot() else first_slot })
  }

  Traffic { horizon: sight, line, arrivals: following.size }
}

pub fn Oncoming.tail(self) -> Int { @at + oncoming_length }

// How far the overtaker's nose is ahead of the van's. It starts out negative.
pub fn Overtake.lead(self) -> Int { @kind.final_lead() - @ticks_left * @kind.gain }

// The length of the stretch that's shown as clear, which starts at the van's nose.
pub fn Traffic.clear_road(self) -> Int {
  claim 0 <= result <= 98 * meter
  claim result == 0 or @van + result + safety_margin <= @horizon
  claim every car in @oncoming {
    result == 0 or car.tail() <= @van or @van + result + safety_margin <= car.at
  }

  // It's never shorter than it has to be.
  claim @van + result + safety_margin >= @horizon or any car in @oncoming {
    car.tail() > @van and @van + result + safety_margin >= car.at
  }

  var end = @horizon
  for car in @oncoming {
    if car.tail() > @van { end = min(end, car.at) }
  }

  max(0, end - safety_margin - @van)
}

pub fn Traffic.place_of(self, number: Int) -> Size? {
  @line.find_where(follower => follower.number == number)
}

pub fn Traffic.road_needed(self, follower: Follower) -> Int {
  follower.kind.road_needed(follower.behind, @floored_ticks)
}

// What the driver at `place` would do if they were waved on now.
pub fn Traffic.answer(self, place: Size) -> Answer {
  require place < @line.size

  follower = @line[place]
  if @berth != :on_road { return :van_is_off_road }
  if @clear_road() < @road_needed(follower) { return :too_short }
  tail = @van - follower.behind - follower.kind.length
  is_car_going_by = @oncoming.any(car => tail <= car.tail() <= @van)
  if is_car_going_by or @overtake is not none { :wait } else { :go }
}

// Waves on the driver at `place`. This is the only way that an overtake starts.
pub fn Traffic.wave(edit self, place: Size) -> Answer {
  require place < @line.size

  // The first rule: a driver goes only if the clear road is long enough for them.
  claim if result == :go { old @clear_road() >= @road_needed(@line[place]) }
  claim (result == :go) == is_free_to_go(old self, place)

  // That really is enough: however fast the van goes, they finish inside the clear stretch.
  claim if result == :go and @overtake is some(overtake) {
    furthest_finish(overtake, @van) <= @van + old @clear_road()
  }

  // Nobody goes from so far back that a car beside them could have been forgotten.
  claim if result == :go { @line[place].behind + @line[place].kind.length < 100 * meter }

  // Nobody is held back without a reason.
  claim (result == :van_is_off_road) == (@berth != :on_road)
  claim if result == :wait {
    @overtake is not none or any car in @oncoming { is_beside_line(self, place, car) }
  }

  claim if result == :too_short { old @clear_road() < @road_needed(@line[place]) }
  claim if result == :go {
    @overtake?.place == place and old @overtake is none
  } else {
    @overtake == old @overtake
  }

  claim is_same_but_for_overtake(old self, self)

  // They set off from where they were in the line, to within one tick's gain.
  claim if result == :go and @overtake is some(overtake) {
    0 <= overtake.lead() + @line[place].behind < overtake.kind.gain
      and overtake.ticks_left == overtake.ticks
  }

  answer = @answer(place)
  if answer == :go {
    Follower { kind, behind, .. } = @line[place]
    ticks = kind.ticks_to_overtake(behind)
    @overtake = Overtake {
      place,
      kind,
      from: @van - behind - kind.length,
      ticks,
      ticks_left: ticks,
    }
  }

  answer
}

// A newcomer joins the back of the line.
pub fn Traffic.join(edit self, kind: Kind) {
  claim @line.size == old @line.size + 1 and @line[..old @line.size] == old @line
  claim identical(self, Traffic { ..old self, line: @line, arrivals: old @arrivals + 1 })

  behind = max(joining_distance, @line.last()?.next_slot() else first_slot)
  @line.push(Follower { number: @arrivals, kind, behind })
  @arrivals += 1
}

// Starts a car down the pass, from where it can't yet be seen.
pub fn Traffic.send_oncoming(edit self, paint: Size) {
  claim every car in @oncoming { old @oncoming.has(car) or car.at > @horizon }
  claim @oncoming.size == old @oncoming.size + 1
    and @oncoming[..old @oncoming.size] == old @oncoming

  // A hidden car gives no sign of itself.
  claim @clear_road() == old @clear_road()
  claim identical(self, Traffic { ..old self, oncoming: @oncoming })

  reserved = if @overtake is some(overtake) {
    overtake.kind.road_to_finish(overtake.ticks_left, @floored_ticks)
  } else {
    0
  }

  at = max(@horizon, @van + max(longest_sight, reserved)) + safety_margin
  @oncoming.push(Oncoming { at, paint })
}

pub fn Traffic.is_floored(self) -> Bool { @floored_ticks > 0 }

// How fast the van goes, if it would otherwise have this speed.
pub fn Traffic.van_speed(self, usual: VanSpeed) -> Int {
  if @is_floored() { usual + usual / 2 } else { usual }
}

// A driver who's overtaking was only given the road to get by a van at its usual speed.
pub fn Traffic.has_room_to_floor_it(self) -> Bool {
  claim result == could_finish_if_floored(self)

  overtake = @overtake else return true
  @clear_road() >= overtake.kind.road_to_finish(overtake.ticks_left, flooring_time)
}

pub fn Traffic.floor_it(edit self) {
  proved require could_finish_if_floored(self)
  claim identical(self, Traffic { ..old self, floored_ticks: flooring_time })

  @floored_ticks = flooring_time
}

pub fn Traffic.ease_off(edit self) {
  claim identical(self, Traffic { ..old self, floored_ticks: 0 })

  @floored_ticks = 0
}

// One tick, in which the van's usual speed is `speed` and it can see as far as `sight`. Returns the
// driver who has got past, if there's one.
pub fn Traffic.advance(edit self, speed: VanSpeed, sight: Sight) -> Departure? {
  // The second rule: the line keeps its order, and loses a driver only to a finished overtake or a
  // turnout.
  claim keeps_order(old self, self)
  claim match result {
    none => has_same_drivers(@line, old @line)
    some(gone) => is_fair_departure(old self, gone, @line) and gone.at - gone.kind.length > @van
  }

  // The third rule: no car turns up in the stretch that was just shown as clear.
  claim every car in @oncoming { not is_in_clear_stretch(old self, car) }

  // No car vanishes, jumps or comes from nowhere.
  claim has_driven_on(old @oncoming, @oncoming, @van)
  claim every car in @oncoming {
    any before in old @oncoming { is_same_car_later(before, car) }
  }

  // No overtake starts here. One that's under way goes on a tick at a time, and is never cut short.
  claim match old @overtake {
    none => @overtake is none
    some(overtake) if overtake.ticks_left == 1 => @overtake is none and result?.way == :overtook
    some(overtake) => @overtake is some(now) and is_one_tick_on(overtake, now)
  }

  // So it ends no further up the road than was allowed for when it began.
  claim if old @overtake is some(overtake) {
    limit = furthest_finish(overtake, old @van)
    (if @overtake is some(now) { furthest_finish(now, @van) <= limit })
      and (if result is some(gone) { gone.at <= limit })
  }

  // Road that's been seen stays seen, and no more comes into view than is in sight.
  claim old @horizon <= @horizon <= max(old @horizon, @van + sight)
  claim @van == old @van + (if old @floored_ticks > 0 { speed * 3 / 2 } else { speed })
  claim @floored_ticks == max(0, old @floored_ticks - 1)
  claim @berth == old @berth and @arrivals == old @arrivals

  @van += @van_speed(speed)
  if @floored_ticks > 0 { @floored_ticks -= 1 }
  @horizon = max(@horizon, min(@van + sight, @horizon + reveal_speed))
  @oncoming = driven_on(@oncoming, @van - forgetting_distance)
  @line = closed_up(@line, @berth == :in_turnout and @overtake is none)

  if @overtake is some(overtake) {
    if overtake.ticks_left > 1 {
      @overtake = Overtake { ..overtake, ticks_left: overtake.ticks_left - 1 }
      return none
    }

    Follower { number, kind, .. } = @line.remove(overtake.place)
    @overtake = none
    return Departure { number, kind, way: :overtook, at: @van + kind.final_lead() }
  }

  if @line.is_empty() or not @line[0].is_past_van() { return none }
  Follower { number, kind, behind } = @line.remove(0)
  Departure { number, kind, way: :let_by, at: @van - behind }
}

fn driven_on(cars: [Oncoming], last_kept: Int) -> List<Oncoming> {
  claim every car in result {
    any before in cars { is_same_car_later(before, car) }
  }

  claim every before in cars {
    before.at < last_kept or any car in result { is_same_car_later(before, car) }
  }

  cars
    .filter(car => car.at >= last_kept)
    .map(car => Oncoming { ..car, at: car.at - oncoming_speed })
}

pub fn Traffic.enter_turnout(edit self) {
  claim identical(self, Traffic { ..old self, berth: :in_turnout })

  @berth = :in_turnout
}

// Holds the line back, and rejoins the road as soon as nobody is alongside.
pub fn Traffic.leave_turnout(edit self) {
  claim identical(self, Traffic { ..old self, berth: @berth })

  is_free = @line.all(follower => follower.behind >= first_slot)
  @berth = if is_free { :on_road } else { :leaving_turnout }
}

pub spec fn is_same_car_later(before: Oncoming, now: Oncoming) -> Bool {
  now.at == before.at - oncoming_speed and now.paint == before.paint
}

// Each car is still on the road a tick later, unless it's more than 300 m below the van.
pub spec fn has_driven_on(before: [Oncoming], now: [Oncoming], van: Int) -> Bool {
  every car in before {
    car.at < van - 300 * meter or any later in now { is_same_car_later(car, later) }
  }
}

// Where the overtaker's nose will be when they finish, if the van is flat out and floored until
// then.
pub spec fn furthest_finish(overtake: Overtake, van: Int) -> Int {
  van + overtake.ticks_left * (van_top_speed + most_extra_speed) + overtake.kind.final_lead()
}

pub spec fn is_one_tick_on(before: Overtake, now: Overtake) -> Bool {
  now == Overtake { ..before, ticks_left: now.ticks_left }
    and now.ticks_left == before.ticks_left - 1
    and now.lead() == before.lead() + before.kind.gain
}

// The car has gone by the van's nose, but not yet by the tail of the driver at `place`.
pub spec fn is_beside_line(traffic: Traffic, place: Size, car: Oncoming) -> Bool {
  follower = traffic.line.get(place) else return false
  0 <= traffic.van - car.tail() <= follower.behind + follower.kind.length
}

// The road from the van to `end` is in view and has no car on it, with 2 m to spare.
pub spec fn is_clear_to(traffic: Traffic, end: Int) -> Bool {
  end + 2 * meter <= traffic.horizon and every car in traffic.oncoming {
    car.at + oncoming_length <= traffic.van or end + 2 * meter <= car.at
  }
}

pub spec fn has_room(traffic: Traffic, place: Size) -> Bool {
  follower = traffic.line.get(place) else return false
  is_clear_to(
    traffic,
    traffic.van + road_to_overtake(follower.kind, follower.behind, traffic.floored_ticks),
  )
}

pub spec fn is_free_to_go(traffic: Traffic, place: Size) -> Bool {
  has_room(traffic, place)
    and traffic.berth == :on_road
    and traffic.overtake is none
    and every car in traffic.oncoming { not is_beside_line(traffic, place, car) }
}

pub spec fn is_same_but_for_overtake(before: Traffic, now: Traffic) -> Bool {
  identical(now, Traffic { ..before, overtake: now.overtake })
}

pub spec fn is_same_but_for_flooring(before: Traffic, now: Traffic) -> Bool {
  identical(now, Traffic { ..before, floored_ticks: now.floored_ticks })
}

// Anyone who's overtaking has the clear road to finish, with the van half as fast again from now
// on.
pub spec fn could_finish_if_floored(traffic: Traffic) -> Bool {
  overtake = traffic.overtake else return true
  extra = min(overtake.ticks_left, flooring_time) * van_top_speed / 2
  closing = overtake.ticks_left * (van_top_speed + oncoming_speed) + extra
  is_clear_to(traffic, traffic.van + overtake.kind.final_lead() + closing)
}

pub spec fn is_in_clear_stretch(traffic: Traffic, car: Oncoming) -> Bool {
  traffic.clear_road() > 0
    and car.tail() > traffic.van
    and car.at <= traffic.van + traffic.clear_road()
}

// The driver who's gone either finished an overtake, or was first in line with the van off the
// road. Everyone else is still in `line`, in the same order.
pub spec fn is_fair_departure(before: Traffic, gone: Departure, line: [Follower]) -> Bool {
  place = before.overtake?.place else 0
  is_allowed = match gone.way {
    :overtook => before.overtake?.ticks_left == 1
    :let_by => before.overtake is none and before.berth != :on_road
  }

  is_allowed
    and place < before.line.size
    and before.line[place].number == gone.number
    and has_same_drivers(line, before.line[..place] + before.line[place + 1..])
}

// The line is as it was, but for newcomers at the back, and one driver who has fairly got past.
pub spec fn keeps_order(before: Traffic, now: Traffic) -> Bool {
  leavers = before.line.size + (now.arrivals - before.arrivals) - now.line.size
  may_leave = if before.overtake is some(overtake) {
    overtake.ticks_left == 1
  } else {
    before.berth != :on_road
  }

  vacated = before.overtake?.place else 0

  (leavers == 0 or (leavers == 1 and may_leave)) and every place, follower in now.line {
    match before.line.get(if place < vacated { place } else { place + leavers }) {
      some(earlier) => follower.number == earlier.number and follower.kind == earlier.kind
      none => follower.number >= before.arrivals
    }
  }
}

// The harm that the rules are there to prevent. No oncoming car ever touches any part of an
// overtaker.
pub proof fn no_head_on_crash(traffic: Traffic) {
  claim if traffic.overtake is some(overtake) {
    nose = traffic.van + overtake.lead()
    every car in traffic.oncoming {
      car.at + oncoming_length < nose - overtake.kind.length or car.at > nose
    }
  }
}

// There are always two meters between bumpers in the line, and behind a van that's on the road.
pub proof fn no_rear_end_crash(traffic: Traffic) {
  claim every i in 1..traffic.line.size {
    ahead = traffic.line[i - 1]
    traffic.line[i].behind >= ahead.behind + ahead.kind.length + 2 * meter
  }

  claim if traffic.berth == :on_road {
    every follower in traffic.line { follower.behind >= van_length + 2 * meter }
  }
}

pub proof fn clear_stretch_is_empty(traffic: Traffic) {
  claim every car in traffic.oncoming { not is_in_clear_stretch(traffic, car) }
}
