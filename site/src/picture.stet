// What the picture keeps from one frame to the next. None of it affects a trip.
import ./rules/trip { Event, Trip }
import ./rules/units { to_meters }
import ./scene/camera
import ./scene/happenings { Happening }

pub var recent: List<Happening> = []

// The driver whose button the pointer is on.
pub var pointed_out: Int? = none

// The camera eases back as the line grows.
pub var pull_back = 1.0

pub fn point_out(number: Int?) { @pointed_out = number }

// The camera isn't put back, and eases in from wherever the last trip left it.
pub fn forget_trip() {
  @recent = []
  @pointed_out = none
}

// Keeps up with one tick, in which these events happened.
pub fn follow(trip: Trip, events: [Event]) {
  for event in events {
    @recent.push(Happening { event, tick: trip.ticks, van: trip.traffic.van })
  }

  oldest = trip.ticks - happenings.lifetime
  @recent.retain(happening => happening.tick > oldest)
  line_length = trip.traffic.line.sum(follower => follower.next_slot() - follower.behind)
  @pull_back += (camera.pull_back_for(to_meters(line_length)) - @pull_back) * 0.01
}
