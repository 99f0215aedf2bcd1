// Turns the browser's frames, which come at any rate, into the game's ticks.
import ./rules/units { second }

// A hidden tab gets no frames, so a longer gap counts as this many milliseconds.
const longest_gap = 500.0

// Starting half a tick in keeps a 60 Hz screen at one tick a frame, in spite of jitter.
pub type FrameClock { last_frame: F64, ticks_owed: F64 = 0.5 }

// A frame's time is in milliseconds.
pub fn FrameClock.new(first_frame: F64) -> FrameClock { FrameClock { last_frame: first_frame } }

// Returns how many ticks to run for this frame.
pub fn FrameClock.advance_to(edit self, frame: F64) -> Int {
  @ticks_owed += min(frame - @last_frame, longest_gap) * F64(second) / 1000.0
  @last_frame = frame
  var ticks = 0
  while @ticks_owed >= 1.0 {
    ticks += 1
    @ticks_owed -= 1.0
  }

  ticks
}

test "a jittery 60 Hz screen gets one tick a frame, and a minute's gap gets half a second's" {
  var clock = FrameClock(0.0)
  for frame in [12.0, 38.0, 47.0, 70.0] { expect clock.advance_to(frame) == 1 }
  expect clock.advance_to(60_070.0) == 30
}
