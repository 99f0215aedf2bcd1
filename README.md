# The Slowest Van

Your old camper drives itself over a mountain pass at 15 km/h, and everyone behind it has somewhere to be. Get them past, keep the radiator from boiling and the cupboards shut, and reach the top by sunset, where the guest book has everyone's thanks and complaints. There are three passes, of two to five minutes each.

It's a web page that draws on a 2D canvas, written in Stet. Stet's pages are experimental, and this one has only been tried in Chromium.

    stet run --watch    # serves it at http://127.0.0.1:8080, and needs Node 22.15 or later
    stet prove          # proves the claims
    stet test           # runs the tests, some of them in Chromium

## How to play

| To | Click | Or press |
|-|-|-|
| Wave a driver past | their vehicle, its tag or their card | 1 to 9 |
| Pull in at the next turnout, and out again | Pull in | T |
| Cool the engine at once, with one of two cups | Water | W |
| Draw heat off slowly, and see less far | Heater | E |
| Shut a cupboard | its door | A, S, D |
| Pause, and read the instructions | the pause button | P |

The green stretch is the road that you can see is clear, and cloud hides the rest. Each driver's tag says how much they need: from just behind you that's 18 m for a motorcycle, 57 m for a milk truck and 69 m for the wedding party, and it's more from further back. Waving someone into too short a gap annoys them. One driver passes at a time, and others that you wave wait their turn for as long as the gap lasts.

A turnout lets the whole line by and cools the engine, and one with a spring refills your jug, but it takes 26 seconds to get your momentum back. Your best score and stickers for each pass are kept in the browser.

## The rules that it keeps

These are proved of `Traffic`, in [site/src/rules/traffic.stet](site/src/rules/traffic.stet), which only its own methods can change.

- **A waved driver goes only if the clear road is as long as they need.** If it is, they go, unless the van is in a turnout, someone is already passing, or an oncoming car is still beside the line.
- **The line changes order only by a finished pass or a turnout.** Newcomers join at the back. A driver leaves only when their pass has run its course, or from the front while the van is off the road, and is then wholly ahead of the van. The rest stay in the order that they came in.
- **Hidden traffic never appears in the clear stretch.** A new oncoming car starts beyond the horizon. None is ever in the clear stretch, or in the one from the tick before. A car that comes into view shortens the stretch from its far end.
- **Nobody crashes.** A passer never meets an oncoming car, even one that was hidden when they set off. The line keeps its distance, and stays behind the van while that's on the road.

It's also proved that nothing falls from a closed cupboard, that a cup of water takes off 20 °C, and that a driver who never got past, or ran out of patience, doesn't thank you. The proofs assume that no distance overflows a 64-bit count of millimeters.

**Only tested:** that the picture and the figures on the page match `Traffic`, and that a click means the right driver; how far each bend lets you see; the van's momentum and its way into a turnout; the rates of heat, rattling and patience; the scores and their saving; and that a scripted player can earn every sticker on every pass. The sounds run in the tests, but nobody has listened to them.

## The code

In site/src, rules/ is the game with no page in it, scene/ paints it, sound/ plays it, and views/ has the markup. game.stet holds the state and the clock.

It uses Stet's look, icons, dialog and shortcuts. It leaves out toasts, since a piece of advice has to last exactly as long as its cause; tooltips, since the dashboard's hints are written on its buttons, where they show on a phone too; and data_table, since the score is four fixed lines with nothing to sort or filter.
