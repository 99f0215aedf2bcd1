// The rules count in whole millimeters and ticks, so that their claims are exact. A speed is in
// millimeters a tick.

pub const meter = 1000
pub const second = 60

pub fn to_meters(distance: Int) -> F64 { F64(distance) / F64(meter) }

pub fn to_seconds(ticks: Int) -> F64 { F64(ticks) / F64(second) }

pub fn to_kilometers_an_hour(speed: Int) -> Int { speed * second * 3600 / (1000 * meter) }

// Writes a time as minutes and seconds.
pub fn clock_text(ticks: Int) -> Text {
  seconds = ticks / second
  "{seconds / 60}:{(seconds % 60).zero_pad(2)}"
}

expect to_kilometers_an_hour(70) == 15
expect clock_text(125 * second + 59) == "2:05"
