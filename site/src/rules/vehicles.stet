// What drives on the pass, and how much road each kind needs to get past the van.
import json { Json }
import ./units { meter, second }

pub const van_length = 5000
pub const van_top_speed = 70
pub const oncoming_length = 4200
pub const oncoming_speed = 140

// The road between the van and an oncoming car never shrinks faster than this, until it's floored.
const closing_speed: Int = van_top_speed + oncoming_speed

// Flooring it adds half to the van's speed, for this long.
pub const flooring_time: Int = 10 * second
pub const most_extra_speed: Int = van_top_speed / 2

// A driver pulls back in with this much room between their tail and the van's nose.
pub const cut_in_gap = 2500

// The van's usual speed, before anything is added for flooring it.
pub type VanSpeed = Int where 0 <= it <= van_top_speed
pub type FlooredTicks = Int where 0 <= it <= flooring_time

// `gain` is how much faster than the van it goes while it overtakes.
pub table Kind | label: Str      | length: Int | gain: Int {
  motorcycle   | "Motorcycle"    | 2400        | 190
  roadster     | "Roadster"      | 4200        | 155
  car          | "Car"           | 4200        | 115
  bus          | "Bus"           | 9000        | 105
  milk_truck   | "Milk truck"    | 8000        | 80
  wedding      | "Wedding party" | 15000       | 100
}

pub Kind is Json

// How far its nose is ahead of the van's when it has finished overtaking.
pub fn Kind.final_lead(self) -> Int { @length + cut_in_gap }

// How long an overtake takes if its nose starts this far behind the van's.
pub fn Kind.ticks_to_overtake(self, behind: Int) -> Int { (behind + @final_lead()) / @gain }

// The road ahead of the van that an overtake uses up in its last `ticks`, if the van is floored for
// the next `floored` ticks. It allows for the worst case, in which the van is at its top speed and
// a car is coming from just beyond that road.
pub fn Kind.road_to_finish(self, ticks: Int, floored: FlooredTicks) -> Int {
  @final_lead() + ticks * closing_speed + min(ticks, floored) * most_extra_speed
}

// The clear road that a whole overtake needs. It's in whole meters, so that the figure which the
// player reads is the one that decides.
pub fn Kind.road_needed(self, behind: Int, floored: FlooredTicks) -> Int {
  claim result >= @road_to_finish(@ticks_to_overtake(behind), floored)
  claim result % meter == 0
  claim result == road_to_overtake(self, behind, floored)

  @road_to_finish(@ticks_to_overtake(behind), floored).ceil_div(meter) * meter
}

// The same for claims to use, where it can't overflow, and doesn't change if the code does.
pub spec fn road_to_overtake(kind: Kind, behind: Int, floored: Int) -> Int {
  lead = kind.length + cut_in_gap
  ticks = (behind + lead) / kind.gain
  extra = min(ticks, floored) * van_top_speed / 2
  (lead + ticks * (van_top_speed + oncoming_speed) + extra).ceil_div(meter) * meter
}

// A motorcycle makes up 7 + 2.4 + 2.5 m in 62 ticks, which uses 4.9 + 62 × 0.21 = 17.92 m.
expect Kind.all.map(kind => kind.road_needed(7000, 0) / meter) == [18, 26, 32, 49, 57, 69]

// Beside a floored van, it uses 62 × 0.035 = 2.17 m more.
expect Kind.all.map(kind => kind.road_needed(7000, flooring_time) / meter)
  == [21, 29, 36, 55, 64, 78]
