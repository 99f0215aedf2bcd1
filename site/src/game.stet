// The state of the game: which trip is under way, and how one screen leads to the next.
import ./frame_clock { FrameClock }
import ./picture
import ./rules/cupboards { Cupboard }
import ./rules/route { Classic, cowbell_saddle }
import ./rules/tour { Tour }
import ./rules/trip { Trip }
import ./rules/units { second }
import ./saves
import ./sound/speaker
import ./sound/tunes

// What a trip counts toward. A tour is as it stood at the foot of this pass.
pub type Outing = classic(Classic) | tour(Tour)

// How a trip has ended. A tour is as it stands at the summit, and its pass is `uncounted` if
// another tab has driven on with it or replaced it.
pub type Arrival = classic(Classic) | tour_goes_on(Tour) | tour_has_ended(Tour) | uncounted

pub type Phase = title | driving | paused | summit(Arrival)
pub type Action = wave(Int) | signal | floor_it | pour | switch_heater | slam(Cupboard)

pub var phase = Phase.title
pub var trip = demonstration()
pub var outing = Outing.classic(:cowbell)

var prefers_stillness = Window.matches_media("(prefers-reduced-motion: reduce)")

// Behind the title, a van that nobody is minding has already gathered a line.
fn demonstration() -> Trip {
  var unattended = Trip(cowbell_saddle, 2)
  for _ in 0..62 * second { unattended.tick() }
  _ = unattended.take_events()
  unattended
}

pub fn show_title() { begin(demonstration(), :classic(:cowbell), :title) }

pub fn start_classic(pass: Classic) {
  set_off(Trip(pass.route(), Random.below(1_000_000)), :classic(pass))
}

pub fn carry_on_with_saved_tour() {
  tour = saves.unfinished_tour else return
  set_off(tour.next_trip(), :tour(tour))
}

// If the tour has moved on in another tab, the title says where it has got to.
pub fn start_next_pass(tour: Tour) {
  if saves.is_current(tour) { set_off(tour.next_trip(), :tour(tour)) } else { show_title() }
}

pub fn start_again() {
  match copy @outing {
    :classic(pass) => start_classic(pass)
    :tour(at_foot) => start_next_pass(at_foot)
  }
}

fn set_off(take next_trip: Trip, take next_outing: Outing) {
  begin(next_trip, next_outing, :driving)
  speaker.play(tunes.slam)
}

fn begin(take next_trip: Trip, take next_outing: Outing, take next_phase: Phase) {
  @trip = next_trip
  @outing = next_outing
  @phase = next_phase
  picture.forget_trip()
}

pub fn pause() {
  if @phase == :driving { @phase = :paused }
}

pub fn drive_on() {
  if @phase == :paused { @phase = :driving }
}

task pause_when_away {
  loop {
    await Window.wait_for(["blur", "visibilitychange"])
    pause()
  }
}

pub fn act(choice: Action) {
  claim before Trip.wave(_, number) { choice == :wave(number) }
  claim before Trip.floor_it { choice == :floor_it }

  if @phase != :driving { return }

  match choice {
    :wave(number) => @trip.wave(number)
    :signal => @trip.signal()
    :floor_it => if not @trip.floor_it() { return }
    :pour => if @trip.engine.pour() { speaker.play(tunes.glug) }
    :switch_heater => @trip.engine.switch_heater()
    :slam(cupboard) => @trip.slam(cupboard)
  }

  speaker.play(if choice is :slam(_) { tunes.slam } else { tunes.click })
}

task drive {
  run while @phase == :driving or (@phase == :title and not @prefers_stillness)

  var clock = FrameClock(await Window.next_frame())
  loop {
    frame = await Window.next_frame()
    for _ in 0..clock.advance_to(frame) { tick() }
    if @trip.is_over() { arrive() }
  }
}

fn tick() {
  @trip.tick()
  events = @trip.take_events()
  picture.follow(@trip, events)
  if @phase != :driving { return }

  for event in events { speaker.play(tunes.for_event(@trip, event)) }
  speaker.play(tunes.for_tick(@trip))
}

fn arrive() {
  if @phase == :title { return show_title() }

  arrival = save_trip()
  is_home = arrival is :tour_has_ended(tour) and tour.is_home()
  @phase = :summit(arrival)
  speaker.play(if is_home { tunes.homecoming } else { tunes.fanfare })
}

fn save_trip() -> Arrival {
  match @outing {
    :classic(pass) => {
      saves.record(pass, @trip)
      :classic(pass)
    }
    :tour(at_foot) => {
      at_summit = saves.count_pass(at_foot, @trip) else return :uncounted
      if at_summit.has_ended() { :tour_has_ended(at_summit) } else { :tour_goes_on(at_summit) }
    }
  }
}
