// The keyboard. One list of commands feeds both the keys and the help on the pause screen.
import widgets/shortcuts { Command }
import ./game { Action }
import ./rules/cupboards { Cupboard }

pub type Shortcut = wave_on(place: Int) | act(Action) | pause

pub live van_commands = [
  Command { id: Shortcut.act(:signal), label: "Pull in or out", keys: "t" },
  Command { id: Shortcut.act(:floor_it), label: "Floor it", keys: "f" },
  Command { id: Shortcut.act(:pour), label: "Pour water", keys: "w" },
  Command { id: Shortcut.act(:switch_heater), label: "Heater on or off", keys: "e" },
  Command { id: Shortcut.pause, label: "Pause", keys: "p" },
] + Cupboard.all.map(slam_command)

live commands = @van_commands + List.filled_by(9, wave_command)

var listener = shortcuts.Listener()

fn slam_command(cupboard: Cupboard) -> Command<Shortcut> {
  Command { id: :act(:slam(cupboard)), label: "{cupboard.label} cupboard", keys: cupboard.shortcut }
}

fn wave_command(place: Int) -> Command<Shortcut> {
  Command { id: :wave_on(place), label: "Wave on driver {place + 1}", keys: "{place + 1}" }
}

pub fn press(event: KeyEvent) {
  // A key that's held would otherwise wave on each driver who moves up, gap or no gap.
  if game.phase != :driving or event.repeat { return }

  match @listener.press(event, @commands) {
    some(:wave_on(place)) => if game.trip.traffic.line.get(place) is some(follower) {
      game.act(:wave(follower.number))
    }
    some(:act(choice)) => game.act(choice)
    some(:pause) => game.pause()
    none => return
  }
}
