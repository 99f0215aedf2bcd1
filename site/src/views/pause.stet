// The pause screen, which doubles as the instructions.
import widgets/dialog
import widgets/shortcuts
import ../game
import ../keys

pub view Pause() {
  <dialog.Dialog
    aria-label="Paused"
    on.close={game.drive_on()}
    on.keydown={if shortcuts.keys_of(event) == "p" and not event.repeat { game.drive_on() }}
  >
    <h2>"Paused"</h2>
    <div class="row">
      <button class="primary" autofocus on.click={game.drive_on()}>"Drive on"</button>
      <button on.click={game.start_again()}>"Start again"</button>
      <button on.click={game.show_title()}>"Choose a pass"</button>
    </div>
    <p>
      <b>"Waving. "</b>
      "A driver's tag says how much clear road they need, which is more from further back. Click them, or press their number, when you have that much. A false wave annoys them. A figure over 98 m is struck out, since the clear road is never that long."
    </p>
    <p>
      <b>"Turnouts. "</b>
      "Signal any time before one. The whole line goes by and the engine cools, but you lose your momentum. A spring refills your jug too."
    </p>
    <p>
      <b>"Flooring it. "</b>
      "Once on each pass, you can go half as fast again for ten seconds. It adds 10 °C, and what's left is lost if you boil over or pull in. Drivers need more road to get by you meanwhile, so it isn't ready while someone is passing in a tight gap."
    </p>
    <p>
      <b>"The radiator. "</b>
      "It boils at 120 °C, soonest on the red parts of the map. Water cools it at once. The heater draws heat off slowly, but while it's on, no new road comes into view beyond 30 m. Road that you've already seen stays seen. The heater also shortens a boil-over. Standing in a turnout, the engine cools just as fast without it."
    </p>
    <p><b>"The cupboards. "</b>"Shut one when it rattles. Cobbles shake them loose."</p>
    if game.outing is :tour(_) {
      <p>
        <b>"The tour. "</b>
        "Whoever is behind you at the top follows you up the next pass, and the jug isn't refilled. It's a black mark to be thanked by fewer than four in five, and another to miss the sunset. The third ends the tour."
      </p>
    }
    <div class="keys"><shortcuts.Sheet commands={keys.van_commands}/></div>
  </dialog.Dialog>
}
