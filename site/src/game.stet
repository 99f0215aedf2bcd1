// The state of the game, and the clock that drives it.
import ./rules/trip { Trip }
import ./rules/units { second }

pub var trip = Trip(:meadow, 1)

task drive {
  // Starting half a tick in keeps a 60 Hz screen at one tick a frame, in spite of jitter.
  var ticks_owed = 0.5
  var last_frame = await Window.next_frame()
  loop {
    now = await Window.next_frame()

    // A hidden tab gets no frames, so a long gap counts as a short one.
    ticks_owed += min(now - last_frame, 500.0) * F64(second) / 1000.0
    last_frame = now
    while ticks_owed >= 1.0 {
      @trip.tick()
      ticks_owed -= 1.0
    }
  }
}
