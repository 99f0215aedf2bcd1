// The van's own controls: the accelerator, the turn signal, the radiator and the cupboards.
import icons { Icon }
import ../game
import ../rules/cupboards { Cupboard }
import ../rules/engine
import ../rules/units { meter, second, to_kilometers_an_hour }
import ../rules/van { full_momentum, next_turnout }
import ./symbols { ItemIcon }

pub view Controls() {
  <div class="controls">
    <Turnouts/>
    <Radiator/>
    <div class="cupboards" role="group" aria-label="Cupboards">
      for cupboard in Cupboard.all { <CupboardDoor cupboard={cupboard}/> }
    </div>
  </div>
}

view Turnouts() {
  live maneuver = game.trip.van.maneuver
  live next = next_turnout(game.trip.route, game.trip.traffic.van)
  live is_usable =
    @maneuver is :signaling(_) | :parked(_) or (@maneuver == :driving and @next is not none)
  live whereabouts = match @next {
    some(turnout) => "{turnout.stop.label} in {(turnout.at - game.trip.traffic.van) / meter} m"
    none => "No more turnouts"
  }

  live words: (Text, Text) = match @maneuver {
    :driving => ("Pull in", @whereabouts)
    :signaling(_) => ("Don't pull in", @whereabouts)
    :pulling_in(_) => ("Pulling in", "Braking")
    :parked(_) => ("Pull out", "{game.trip.traffic.line.size} still to go by")
    :pulling_out(_) => ("Pulling out", "After this one")
  }

  <div class="panel momentum">
    <Dial
      label="Momentum"
      reading="{to_kilometers_an_hour(game.trip.speed())} km/h"
      percent={game.trip.van.momentum * 100 / full_momentum}
    />
    <FloorIt/>
    <button
      class="plain control"
      id="turnout"
      class.lit={@maneuver != :driving}
      disabled={not @is_usable}
      on.click={game.act(:signal)}
    >
      <b><Icon name={icons.circle_parking}/>{@words.0}<kbd>"T"</kbd></b>
      <small>{@words.1}</small>
    </button>
  </div>
}

view FloorIt() {
  live is_ready = game.trip.can_floor_it()
  live ticks_left = game.trip.traffic.floored_ticks

  <button
    class="plain control"
    id="floor-it"
    class.lit={@ticks_left > 0}
    disabled={not @is_ready}
    on.click={game.act(:floor_it)}
  >
    <b><Icon name={icons.chevrons_up}/>"Floor it"<kbd>"F"</kbd></b>
    <small>
      if @ticks_left > 0 {
        "{@ticks_left.ceil_div(second)} s left"
      } else if game.trip.has_floored_it {
        "Used"
      } else if @is_ready {
        "Ready"
      } else {
        "Not now"
      }
    </small>
  </button>
}

view Radiator() {
  live motor = game.trip.engine

  <div class="panel radiator" class.hot={@motor.heat >= engine.worrying or @motor.is_boiling}>
    <Dial
      label={if @motor.is_boiling { "Boiled over" } else { "Radiator" }}
      reading="{@motor.heat / engine.degree} °C"
      percent={(@motor.heat - engine.cold) * 100 / (engine.boiling - engine.cold)}
    />
    <button
      class="plain control"
      id="water"
      disabled={not @motor.can_pour()}
      on.click={game.act(:pour)}
    >
      <b><Icon name={icons.droplet}/>"Water"<kbd>"W"</kbd></b>
      <small>
        if @motor.cups == 0 { "Jug empty" } else { "{@motor.cups.with_noun("cup", "cups")} left" }
      </small>
    </button>
    <button
      class="plain control"
      id="heater"
      class.lit={@motor.is_heater_on}
      aria-pressed={@motor.is_heater_on}
      on.click={game.act(:switch_heater)}
    >
      <b><Icon name={icons.fan}/>"Heater"<kbd>"E"</kbd></b>
      <small>
        if @motor.is_heater_on { "Steamed up" } else { "Cools, but fogs" }
      </small>
    </button>
  </div>
}

view Dial(label: Str, reading: Str, percent: Int) {
  <div class="dial">
    <div class="face"><div class="needle" style.rotate="{percent * 17 / 10 - 85}deg"></div></div>
    <strong>{reading}</strong>
    <small>{label}</small>
  </div>
}

view CupboardDoor(cupboard: Cupboard) {
  live door = game.trip.kitchen.door(cupboard)
  live stock = game.trip.kitchen.stock(cupboard)

  // An open cupboard shows what's left in it. Otherwise one icon says what it's for.
  live icon_count = if @door == :open { max(@stock, 1) } else { 1 }

  <button
    class="plain cupboard is-{@door.name}"
    id={cupboard.name}
    disabled={@stock == 0}
    aria-label="{cupboard.label} cupboard: {@door.name}, {@stock} left"
    on.click={game.act(:slam(cupboard))}
  >
    <span class="door"></span>
    <span class="sign">
      <span class="shelf">
        for _ in 0..@icon_count { <ItemIcon cupboard={cupboard}/> }
      </span>
      <b>{cupboard.label}</b>
      if @stock == 0 {
        <small>"Empty"</small>
      } else {
        <kbd>{cupboard.shortcut.upper_ascii()}</kbd>
      }
    </span>
  </button>
}
