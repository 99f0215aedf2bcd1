// The engine, and the ways to keep it from boiling. Heat is in thousandths of a degree Celsius.
import ./route { Slope }
import ./traffic { Sight }
import ./units { meter }

pub const degree = 1000
pub const cold: Int = 70 * degree
pub const worrying: Int = 108 * degree
pub const boiling: Int = 120 * degree
const recovered: Int = 98 * degree

pub const full_jug = 2
pub const cup_cooling: Int = 20 * degree

const flooring_heat: Int = 10 * degree

// The heater draws heat from the engine, but it leaks, and steams up the windshield.
const heater_cooling = 17
pub const steamed_up_sight: Int = 30 * meter

const parked_cooling = 55
const boiling_cooling = 35

pub type Heat = Int where cold <= it <= boiling
pub type Cups = Int where 0 <= it <= full_jug

pub type Engine {
  pub readonly heat: Heat = 80 * degree,
  pub readonly cups: Cups = full_jug,
  pub readonly is_heater_on: Bool = false,
  pub readonly is_boiling: Bool = false,
  pub readonly boil_overs: Int = 0,
}

pub fn Engine.new(cups: Cups = full_jug) -> Engine { Engine { cups } }

// One tick of climbing. Once it has boiled over, the van limps along until it has cooled.
pub fn Engine.climb(edit self, slope: Slope) {
  if @is_boiling { @limp() } else { @warm(slope.warming - @heater_relief()) }
}

// What it costs to floor it.
pub fn Engine.strain(edit self) {
  require not @is_boiling

  @warm(flooring_heat)
}

// One tick beyond the top, where the engine can cool, but doesn't heat.
pub fn Engine.run_beyond_top(edit self) {
  if @is_boiling { @limp() } else { @cool(@heater_relief()) }
}

// One tick in a turnout, where the heater makes no difference.
pub fn Engine.rest(edit self) { @cool(parked_cooling) }

// Water is scarce, so none is poured on an engine that's too cool to get the good of it.
pub fn Engine.can_pour(self) -> Bool { @cups > 0 and @heat >= cold + cup_cooling }

pub fn Engine.pour(edit self) -> Bool {
  claim result == old @can_pour()
  claim result == (old @cups > 0 and old @heat >= 90 * degree)
  claim if result {
    @cups == old @cups - 1 and @heat == old @heat - 20 * degree
  } else {
    identical(self, old self)
  }

  if not @can_pour() { return false }
  @cups -= 1
  @cool(cup_cooling)
  true
}

pub fn Engine.refill_jug(edit self) { @cups = full_jug }

pub fn Engine.switch_heater(edit self) { @is_heater_on = not @is_heater_on }

pub fn Engine.limit_sight(self, sight: Sight) -> Sight {
  claim result <= sight and (if @is_heater_on { result <= 30 * meter } else { result == sight })

  if @is_heater_on { min(sight, steamed_up_sight) } else { sight }
}

// One tick after boiling over, on any slope.
fn Engine.limp(edit self) { @cool(boiling_cooling + @heater_relief()) }

fn Engine.heater_relief(self) -> Size {
  if @is_heater_on { heater_cooling } else { 0 }
}

fn Engine.warm(edit self, amount: Int) {
  @heat = (@heat + amount).clamp(cold, boiling)
  if @heat == boiling {
    @is_boiling = true
    @boil_overs += 1
  }
}

fn Engine.cool(edit self, amount: Size) {
  @heat = max(cold, @heat - amount)
  if @heat <= recovered { @is_boiling = false }
}
