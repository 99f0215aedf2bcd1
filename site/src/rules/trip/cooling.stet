// What the engine's heat does on a trip.
part of trip

fn Trip.run_engine(edit self, is_climbing: Bool) {
  claim identical(@traffic, old @traffic) and @waved == old @waved
  claim has_honked_as_due(old self, self)
  claim is_climbing or has_cost_nothing(old self, self)
  claim has_cooled_as_due(old @engine, @engine, @van)

  if @van.is_stopped() { return @engine.rest() }

  was_boiling = @engine.is_boiling
  if is_climbing { @engine.climb(@leg().slope) } else { @engine.run_beyond_top() }
  if not @engine.is_boiling {
    @van.momentum = min(@van.momentum + 1, full_momentum)
  } else if not was_boiling {
    @boil_over()
  }
}

// The van loses its momentum, and gains none until the engine has cooled.
fn Trip.boil_over(edit self) {
  @van.momentum = 0
  @events.push(:boiled_over)
}

// Standing in a turnout, the engine loses 3.3 °C a second, heater or not. Limping, it loses 2.1,
// and 1.02 more with the heater on, even beyond the top.
pub spec fn has_cooled_as_due(before: Engine, now: Engine, van: Van) -> Bool {
  loss = if van.is_stopped() { 55 } else if before.is_heater_on { 35 + 17 } else { 35 }
  if van.is_stopped() or before.is_boiling { now.heat == max(70_000, before.heat - loss) }
}
