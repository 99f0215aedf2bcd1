// The state of the game, and the clock that drives it.
import ./frame_clock { FrameClock }
import ./picture
import ./rules/cupboards { Cupboard }
import ./rules/route { Classic, cowbell_saddle }
import ./rules/tour { Tour }
import ./rules/trip { Trip }
import ./rules/units { second }
import ./saves
import ./sound/speaker
import ./sound/tunes

pub type Phase = title | driving | paused | summit
pub type Action = wave(Int) | signal | floor_it | pour | switch_heater | slam(Cupboard)

pub var phase = Phase.title
pub var trip = demonstration()

// The tour that this trip is part of. At the summit it takes in the trip's outcome, or is none if
// that can't count.
pub var tour: Tour? = none

var prefers_stillness = Window.matches_media("(prefers-reduced-motion: reduce)")

// Behind the title, a van that nobody is minding has already gathered a line.
fn demonstration() -> Trip {
  var unattended = Trip(cowbell_saddle, 2)
  for _ in 0..62 * second { unattended.tick() }
  _ = unattended.take_events()
  unattended
}

pub fn set_off(pass: Classic) {
  begin(Trip(pass.route(), Random.below(1_000_000)), :driving)
  speaker.play(tunes.slam)
}

pub fn carry_on() { go_to_foot(saves.unfinished_tour else return) }

// If the tour has moved on in another tab, the title says where it has got to.
pub fn drive_on() {
  if @tour is some(tour) and saves.is_current(tour) {
    go_to_foot(tour)
  } else {
    show_title()
  }
}

fn go_to_foot(take from: Tour) {
  begin(from.next_trip(), :driving, part_of: from)
  speaker.play(tunes.slam)
}

pub fn start_again() {
  if @trip.route.classic is some(pass) { set_off(pass) } else { drive_on() }
}

pub fn show_title() { begin(demonstration(), :title) }

fn begin(take next_trip: Trip, next_phase: Phase, take part_of: Tour? = none) {
  @trip = next_trip
  @tour = part_of
  @phase = next_phase
  picture.forget_trip()
}

pub fn pause() {
  if @phase == :driving { @phase = :paused }
}

pub fn resume() {
  if @phase == :paused { @phase = :driving }
}

task pause_when_away {
  loop {
    await Window.wait_for(["blur", "visibilitychange"])
    pause()
  }
}

pub fn act(choice: Action) {
  claim before Trip.wave(_, number) { choice == :wave(number) }
  claim before Trip.floor_it { choice == :floor_it }

  if @phase != :driving { return }

  match choice {
    :wave(number) => @trip.wave(number)
    :signal => @trip.signal()
    :floor_it => if not @trip.floor_it() { return }
    :pour => if @trip.engine.pour() { speaker.play(tunes.glug) }
    :switch_heater => @trip.engine.switch_heater()
    :slam(cupboard) => @trip.slam(cupboard)
  }

  speaker.play(if choice is :slam(_) { tunes.slam } else { tunes.click })
}

task drive {
  run while @phase == :driving or (@phase == :title and not @prefers_stillness)

  var clock = FrameClock(await Window.next_frame())
  loop {
    frame = await Window.next_frame()
    for _ in 0..clock.advance_to(frame) { tick() }
    if @trip.is_over() { arrive() }
  }
}

fn tick() {
  @trip.tick()
  events = @trip.take_events()
  picture.follow(@trip, events)
  if @phase != :driving { return }

  for event in events { speaker.play(tunes.for_event(@trip, event)) }
  speaker.play(tunes.for_tick(@trip))
}

fn arrive() {
  if @phase == :title { return show_title() }

  if @trip.route.classic is some(pass) {
    saves.record(pass, @trip)
  } else if @tour is some(tour) {
    @tour = saves.count_pass(tour, @trip)
  }

  @phase = :summit
  speaker.play(if @tour?.is_home() == true { tunes.homecoming } else { tunes.fanfare })
}
