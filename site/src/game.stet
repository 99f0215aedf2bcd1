// The state of the game, and the clock that drives it.
import ./rules/cupboards { Cupboard }
import ./rules/route { Classic, cowbell_saddle }
import ./rules/tour { Tour }
import ./rules/trip { Trip }
import ./rules/units { second, to_meters }
import ./saves
import ./scene/camera
import ./scene/happenings { Happening }
import ./sound/speaker
import ./sound/tunes

pub type Phase = title | driving | paused | summit
pub type Action = wave(Int) | signal | floor_it | pour | switch_heater | slam(Cupboard)

pub var phase = Phase.title
pub var trip = demonstration()

// The tour that this trip is part of. At the summit it takes in the trip's outcome, or is none if
// that can't count.
pub var tour: Tour? = none
pub var recent: List<Happening> = []

// The driver whose button the pointer is on.
pub var pointed_out: Int? = none

// The camera eases back as the line grows.
pub var pull_back = 1.0

var prefers_stillness = Window.matches_media("(prefers-reduced-motion: reduce)")

// Behind the title, a van that nobody is minding has already gathered a line.
fn demonstration() -> Trip {
  var unattended = Trip(cowbell_saddle, 2)
  for _ in 0..62 * second { unattended.tick() }
  _ = unattended.take_events()
  unattended
}

pub fn set_off(pass: Classic) {
  begin(Trip(pass.route(), Random.below(1_000_000)), :driving)
  speaker.play(tunes.slam)
}

pub fn carry_on() { go_to_foot(saves.unfinished_tour else return) }

// If the tour has moved on in another tab, the title says where it has got to.
pub fn drive_on() {
  if @tour is some(tour) and saves.is_current(tour) {
    go_to_foot(tour)
  } else {
    show_title()
  }
}

fn go_to_foot(take from: Tour) {
  begin(from.next_trip(), :driving, part_of: from)
  speaker.play(tunes.slam)
}

pub fn start_again() {
  if @trip.route.classic is some(pass) { set_off(pass) } else { drive_on() }
}

pub fn show_title() { begin(demonstration(), :title) }

fn begin(take next_trip: Trip, next_phase: Phase, take part_of: Tour? = none) {
  @trip = next_trip
  @tour = part_of
  @phase = next_phase
  @recent = []
  @pointed_out = none
}

pub fn pause() {
  if @phase == :driving { @phase = :paused }
}

pub fn resume() {
  if @phase == :paused { @phase = :driving }
}

task pause_when_away {
  loop {
    await Window.wait_for(["blur", "visibilitychange"])
    pause()
  }
}

pub fn act(choice: Action) {
  claim before Trip.wave(_, number) { choice == :wave(number) }
  claim before Trip.floor_it { choice == :floor_it }

  if @phase != :driving { return }

  match choice {
    :wave(number) => @trip.wave(number)
    :signal => @trip.signal()
    :floor_it => if not @trip.floor_it() { return }
    :pour => if @trip.engine.pour() { speaker.play(tunes.glug) }
    :switch_heater => @trip.engine.switch_heater()
    :slam(cupboard) => @trip.slam(cupboard)
  }

  speaker.play(if choice is :slam(_) { tunes.slam } else { tunes.click })
}

pub fn point_out(number: Int?) { @pointed_out = number }

task drive {
  run while @phase == :driving or (@phase == :title and not @prefers_stillness)

  // Starting half a tick in keeps a 60 Hz screen at one tick a frame, in spite of jitter.
  var ticks_owed = 0.5
  var last_frame = await Window.next_frame()
  loop {
    now = await Window.next_frame()

    // A hidden tab gets no frames, so a long gap counts as a short one.
    ticks_owed += min(now - last_frame, 500.0) * F64(second) / 1000.0
    last_frame = now
    while ticks_owed >= 1.0 {
      tick()
      ticks_owed -= 1.0
    }

    if @trip.is_over() { arrive() }
  }
}

fn tick() {
  @trip.tick()
  for event in @trip.take_events() {
    @recent.push(Happening { event, tick: @trip.ticks, van: @trip.traffic.van })
    if @phase == :driving { speaker.play(tunes.for_event(@trip, event)) }
  }

  if @phase == :driving { speaker.play(tunes.for_tick(@trip)) }

  oldest = @trip.ticks - happenings.lifetime
  @recent.retain(happening => happening.tick > oldest)
  line_length = @trip.traffic.line.sum(follower => follower.next_slot() - follower.behind)
  @pull_back += (camera.pull_back_for(to_meters(line_length)) - @pull_back) * 0.01
}

fn arrive() {
  if @phase == :title { return show_title() }

  if @trip.route.classic is some(pass) {
    saves.record(pass, @trip)
  } else if @tour is some(tour) {
    @tour = saves.count_pass(tour, @trip)
  }

  @phase = :summit
  speaker.play(if @tour?.is_home() == true { tunes.homecoming } else { tunes.fanfare })
}
