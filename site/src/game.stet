// The state of the game, and the clock that drives it.
import ./rules/cupboards { Cupboard }
import ./rules/trip { Trip }
import ./rules/units { second, to_meters }
import ./scene/camera
import ./scene/happenings { Happening }

pub var trip = Trip(:meadow, 1)

pub var recent: List<Happening> = []

// The driver whose button the pointer is on.
pub var pointed_out: Int? = none

// The camera eases back as the line grows.
pub var pull_back = 1.0

pub type Action = wave(Int) | signal | pour | switch_heater | slam(Cupboard)

pub fn act(choice: Action) {
  match choice {
    :wave(number) => @trip.wave(number)
    :signal => @trip.signal()
    :pour => _ = @trip.engine.pour()
    :switch_heater => @trip.engine.switch_heater()
    :slam(cupboard) => @trip.kitchen.slam(cupboard)
  }
}

pub fn point_out(number: Int?) { @pointed_out = number }

fn tick() {
  @trip.tick()
  for event in @trip.take_events() {
    @recent.push(Happening { event, tick: @trip.ticks, van: @trip.traffic.van })
  }

  oldest = @trip.ticks - happenings.lifetime
  @recent.retain(happening => happening.tick > oldest)
  line_length = @trip.traffic.line.sum(follower => follower.next_slot() - follower.behind)
  @pull_back += (camera.pull_back_for(to_meters(line_length)) - @pull_back) * 0.01
}

task drive {
  // Starting half a tick in keeps a 60 Hz screen at one tick a frame, in spite of jitter.
  var ticks_owed = 0.5
  var last_frame = await Window.next_frame()
  loop {
    now = await Window.next_frame()

    // A hidden tab gets no frames, so a long gap counts as a short one.
    ticks_owed += min(now - last_frame, 500.0) * F64(second) / 1000.0
    last_frame = now
    while ticks_owed >= 1.0 {
      tick()
      ticks_owed -= 1.0
    }
  }
}
