// Pulling in and out, and the water at a spring.
part of trip

pub fn Trip.signal(edit self) {
  claim identical(self, Trip { ..old self, van: @van })

  @van.signal(@route, @traffic.van)
}

fn Trip.steer(edit self) {
  match @van.maneuver {
    :signaling(turnout) if turnout.at - @traffic.van < turnout_mouth =>
      @van.maneuver = :pulling_in(turnout)
    :pulling_in(turnout) if @traffic.van == turnout.at => {
      @van = Van { momentum: 0, maneuver: :parked(turnout), last_stop: turnout.at }
      @traffic.enter_turnout()
    }
    :pulling_out(_) => {
      @traffic.leave_turnout()
      if @traffic.berth == :on_road { @van.maneuver = :driving }
    }
    else => return
  }
}

fn Trip.fill_jug_at_spring(edit self) {
  if @van.maneuver is :parked(turnout) | :pulling_out(turnout) and turnout.stop == :spring {
    @engine.refill_jug()
  }
}

// The van never moves off from a spring without a full jug, and gets water nowhere else.
pub spec fn has_filled_jug_as_due(before: Trip, now: Trip) -> Bool {
  was_at_spring =
    before.van.maneuver is :parked(turnout) | :pulling_out(turnout) and turnout.stop == :spring
  if was_at_spring {
    now.van.is_stopped() or now.engine.cups == 2
  } else {
    now.engine.cups == before.engine.cups
  }
}
