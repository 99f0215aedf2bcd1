# The Slowest Van

Your old camper drives itself over a mountain pass at 15 km/h, and everyone behind it has somewhere to be. Get them past, keep the radiator from boiling and the cupboards shut, and reach the top by sunset, where the guest book has everyone's thanks and complaints. There are three passes, of two to five minutes each, and a tour of seven more that are drawn from a number.

It's a web page that draws on a 2D canvas, written in Stet. Stet's pages are experimental, and this one has only been tried in Chromium.

    stet run --watch    # serves it at http://127.0.0.1:8080, and needs Node 22.15 or later
    stet prove          # proves the claims
    stet test           # runs the tests, some of them in Chromium

## How to play

| To | Click | Or press |
|-|-|-|
| Wave a driver past | their vehicle, its tag or their card | 1 to 9 |
| See the cards that don't fit | their count, such as +2, or swipe the row | Tab |
| Pull in at the next turnout, and out again | Pull in | T |
| Go half as fast again for ten seconds, once a pass | Floor it | F |
| Cool the engine at once, with one of two cups | Water | W |
| Draw heat off slowly, and see new road only 30 m ahead | Heater | E |
| Shut a cupboard | its door | A, S, D |
| Pause, and read the instructions | the pause button | P |

The green stretch is the road that you can see is clear, and cloud hides the rest. Each driver's tag says how much they need: from just behind you that's 18 m for a motorcycle, 57 m for a milk truck and 69 m for the wedding party, and it's more from further back. The clear road is never over 98 m, so a larger figure is struck out until its driver closes up. Waving someone into too short a gap annoys them, whether or not their figure is struck out. One driver passes at a time, and others that you wave wait their turn for as long as the gap lasts.

A turnout lets the whole line by and cools the engine, and one with a spring refills your jug, but it takes 26 seconds to get your momentum back. Your best score and stickers for each pass are kept in the browser.

- **Road that's been seen stays seen.** While the heater is on, no more comes into view beyond 30 m, but it hides none that you've seen already.
- **The heater takes 1.02 °C a second off a van that's moving.** One that has boiled over gets that on top of its own 2.1, and so limps for 7.1 s in place of 10.5, until it's down to 98 °C. Standing in a turnout, the engine loses 3.3 °C a second, heater or not.
- **A spring keeps the jug full for as long as the van stands there,** so you move off with two cups however short the stop. Other turnouts give no water.
- **A driver honks once, when their patience runs out,** whether a wait, a false wave or something falling ends it. If it's a false wave, they honk in place of saying "Not in that gap!". One who leaves with a complaint groans, and doesn't honk again.
- **Nothing counts beyond the top.** After the tick in which the van gets there, the engine doesn't heat, no cupboard loosens or spills, nobody loses patience, and a false wave costs nothing. A pass that's under way still finishes, and its driver has got past. The engine can still cool, and a driver who hasn't room still refuses.
- **A tag is always wholly in sight.** One that would be covered or cut off moves to the nearest room. Each of the first four drivers has a tag whenever their vehicle is in the picture, and the rest go without if there's no room nearby.
- **What a driver says keeps off the tags and the "N m clear" label** wherever there's room, and goes under them where there's none. No leader line crosses any words.
- **The map of the climb keeps its turnouts apart,** with a P for a plain one and a drop for a spring. Its marks, with the van's, hide half of the road at most. In a window under 560 px wide it has a row to itself, and the turnouts stand above the road.
- **The cards shrink as the line grows,** until nine fit in a window that's 1280 wide and five at 390. Each keeps its kind, its figure and its patience, and any that are out of sight are counted.
- **An open cupboard shows its name and what's left in it,** and an empty one says so.

## Floor it

Once on each pass, of the three or of a tour, the van has ten seconds at one and a half times the speed that it would otherwise have. Momentum builds as usual. It isn't kept for the next pass, and starting a pass again gives it back.

- **It adds 10 °C to the radiator,** which boils over if that takes it to 120 °C.
- **What's left of it is lost** when the van boils over, or starts to steer into a turnout.
- **It can't be pressed** while the van is boiling, or steering into a turnout, standing in one or leaving one. Trying costs nothing. The van has left a turnout as soon as it moves off.

The ticket didn't speak of these, where it meets an older rule, and the older rule is kept:

- **A faster van takes more road to pass.** While it's floored, each figure allows for what's left of the ten seconds: from just behind you, up to 21 m for a motorcycle, 64 m for a milk truck and 78 m for the wedding party. With the usual figures, a passer could meet a car head on. A driver who's waiting their turn stands down, with no hard feelings, if the gap is then too short.
- **While someone is passing, it can be pressed only if the clear road is long enough for them to finish beside the faster van.** Otherwise it says "Not now" until it is, or until they're past, and trying costs nothing.
- **It can't be pressed beyond the top,** where the engine mustn't heat.

## The Long Way Home

The title's fourth choice is a tour of seven new passes. Type a number from 1 to 99999, or leave the box blank to have one drawn. The number alone settles the roads, so friends can compare.

- **The roads.** The first is 500 m long, with 10 drivers and an oncoming car every 17 s on average. Each later one has 50 m and two drivers more and a second less between cars, and tends to be steeper. Straights are 35 to 100 m long, and no more than 200 m go by without one of 80 m or more. Turnouts are 100 to 300 m apart, with one within 300 m of each end, and at least one has a spring. Each pass has a name, some cobbles and one of the three landscapes. Daylight is the time that it takes at full momentum, plus a quarter, rounded up to a second. Tags don't turn green.
- **The drivers.** There are 18 who only turn up on tours. The wedding party is on every pass, and nobody is on one twice.
- **What follows you.** Whoever is still behind you at a summit signs its book, and starts the next pass close behind the van, in the same order, unwaved, with the patience that they had left. They count among its drivers, and sign its book too. One who has honked doesn't honk again. The jug keeps its cups, and everything else starts afresh.
- **Black marks.** Each pass's points go to the total. Missing Good Manners is a black mark, and so is missing Home by Dusk. The third ends the tour at that summit, even the seventh. Top the seventh with fewer, and you're home.
- **Stopping for the night.** A tour is saved when it starts and at each summit. Until it ends, the title and "Start again" both take you to the foot of the first unfinished pass, and you're asked before a new tour replaces it. A yes gives up only the tour whose number the question named, however far that has got since. If another tab has saved a different unfinished one by then, you're asked about that one too. Each pass counts exactly once, and the same number and play give the same tour, with or without a reload.
- **The best tour.** The title shows the best total of any tour that has ended, with its number, and a tie keeps the older. A saved tour that can't be read is dropped, and nothing else is lost. No tour alters the three passes' records.

The ticket left these open, and they're settled so:

- A pass's first straight is 80 m or more, so that whoever has followed you can be waved past at once. The number settles the oncoming cars too, and the drivers but for those who follow you.
- A follower keeps their mood, so one who was furious doesn't cheer up overnight. Their wait, their false waves and what hit them are told in the book of the pass where they happened, and something else can hit them on the next.
- A driver who has got past can turn up on a later pass, with all their patience, and so can honk again. The wedding party always does turn up.
- A cup that's poured beyond the top isn't missed the next day, since nothing counts there.
- A summit can give two marks, so a tour can end with four.
- If two tabs drive the same pass, it counts for the first to reach the top, and the other is told so. It's the same if one tab replaces the other's tour.

## The rules that it keeps

The game moves in ticks, 60 to a second, and the horizon is where the cloud begins. These four rules of the road are proved, whether or not the van is floored. The first three are the brief's, from SPEC.md.

- **Only a driver who's been waved starts a pass, and only if the clear road is as long as they need.** If it is, they go, unless the van is in a turnout, someone is already passing, an oncoming car is still beside the line, or the trip is over. They set off from their place in the line, and finish inside the stretch that was clear, however fast the van goes.
- **The line changes order only by a finished pass or a turnout.** Newcomers join at the back. A driver leaves only when their pass has run its course, or from the front while the van stands at one of the route's turnouts, and is then wholly ahead of the van. The rest stay in the order that they came in.
- **Hidden traffic never appears in the clear stretch.** A new oncoming car starts beyond the horizon. None is ever in the clear stretch, or in the one from the tick before. A car that comes into view shortens the stretch from its far end, and drives on steadily until it's 300 m below the van.
- **Nobody meets a car head on, or runs into the back of the line.** No oncoming car touches any part of a passer, even one that was hidden when they set off. The line keeps 2 m between bumpers, and stays behind the van while that's on the road or anyone is passing.

Their claims are in [traffic.stet](site/src/rules/traffic.stet) and [trip.stet](site/src/rules/trip.stet). The compiler also checks that, during a trip, the page changes the traffic only by a tick, a wave or Floor it.

These are proved too:

- **What's shown as clear is clear.** The green runs from the van to the end of the clear road, and its label gives that length in whole meters, if it's 1 or more. A driver has room just when that figure is at least the one on their tag, and a tag is green only if they have room.
- The label and the tags are painted after all speech, and every leader line before any words.
- The clear road is never over 98 m, and a tag is struck out just when its figure is more than that.
- The view is at most 100 m. As the van drives on, the green doesn't reach round a bend until the van is within 12 m of it. That the view at the very start of a pass stops at the first bend isn't proved.
- The sunset clock loses a tick for each tick of the climb, and stops when the van is at the top.
- **Once the van is at the top,** no tick, wave, press of Floor it or shutting of a door heats the engine, loosens or spills a cupboard, or counts against anyone's patience. So none lowers the score or loses a sticker. That the water, the heater and the signal don't is only tested.
- **Each tick and each wave gives one honk for each driver whose patience it ends,** and no others. One who has run out of patience never gets any back, so nobody honks twice on a pass. No other event has the honk's sound.
- The guest book has each driver as having got past just when they've left the line. They thank you just when they got past with patience to spare.
- **Floor it works once on a trip, for ten seconds at most.** A press is refused just in the cases under [Floor it](#floor-it), and then changes nothing. Otherwise it adds 10 °C, and boils the van over if that makes 120. The van goes one and a half times its usual speed until the ten seconds are up, or it boils over or steers into a turnout. Until it's pressed, the van has its usual speed and the tags have their usual figures.
- **The van never moves off from a spring without two cups,** and the jug is refilled nowhere else.
- In each tick of limping the engine cools by 2.1 °C a second, and by 1.02 more with the heater on. Standing in a turnout it cools by 3.3, heater or not, down to 70 °C.
- Nothing falls from a closed cupboard, an empty one never rattles, and a cup of water takes off 20 °C.
- Each sticker is earned just when its goal is met, going by the trip's time and its counts of thanks, breakages and boil-overs. Making those counts is only tested.
- Recording a trip keeps the best score and every sticker, and leaves the other passes alone.

And these, of a tour, in [tour.stet](site/src/rules/tour.stet):

- **The line is kept overnight.** A pass starts with just the drivers who were in line at the last summit, in the same order, 2 m apart, unwaved, and with the same patience left. So none of them who has honked can honk again. No pass is under way and no car is coming, and from there the brief's three rules hold as on any trip.
- The jug starts with the cups that it had at the top, the radiator at 80 °C, each cupboard shut and full, and Floor it unused.
- **A summit adds one pass, its points and its black marks,** and leaves the earlier passes alone. The tour ends just at the third mark or the seventh summit, and you're home just when it's the seventh with fewer.
- A summit counts just when the saved tour is still as it was at the foot of that pass, or there's none. So a summit never overwrites another tour, or a pass that has been counted.
- **A new tour replaces an unfinished one only after a yes to a question that named its number.** With that yes, or with no unfinished tour, it does take the saved one's place. That the page writes the saved tour only at a start and at a summit isn't proved.
- The best tour changes just when one ends with a higher total, or is the first to end.
- A tour's road is never taken for one of the three passes, so its tags don't turn green.

**The limits on the roads are tested on every one of the 699,993,** and not proved.

### Where the proofs stop

- **At the brush.** The proofs cover the distances and the words that are handed to the painting code. They don't cover the pixels, or that the page keeps the picture up to date. Tests in Chromium look at the green, the cloud, an oncoming car and the tags. One reads each of the ten digits back from a tag's pixels. That the tags and the label are in sight, and that the label keeps 6 px clear of the car that ends the green, is tested on eight screens, from 320x568 up, along the three passes and 28 roads of tours. That speech keeps off the label and the tags is tested on the same screens, along the three passes and seven roads of tours.
- **At a stalled picture.** The rules hold from one tick to the next. If the browser paints nothing for a quarter of a second or more, a car can drive up to 2.2 m into the green of the last picture.
- **At the lanes.** The rules only know distances along the road, and forget a driver who has got past. That vehicles are drawn where the rules have them, and never touch while changing lanes or driving off, is tested on whole trips of random play.
- **At the player's hand.** `game.act` is proved to wave no driver but the one that it's given, and to floor it only when it's told to. That a click, a card or a key gives it the right one is tested, as are the dashboard's figures, the size of its controls, the count of the cards that are out of sight, and that a late click on the road presses no button at the summit.
- **At the browser's storage.** That the page saves a tour when it should, reads it back the same, goes by what's saved at that moment and leaves the logbook alone is tested, with reloads, two tabs, damaged saves and full storage. With full storage the player is warned, and a reload goes back to the last save. The browser has no lock, so two tabs that reach the same summit within a few milliseconds could both be told that it counted, though just one would be kept. Likewise, if two start a tour within a few milliseconds, just one is kept.
- **At a panic.** The proofs say nothing of a call that panics. Overflows, indexes and ranges that the compiler can't prove safe are checked at run time.

These are also only tested:

- **Driving.** That the page runs 60 ticks a second, and none in a pause; that a waved driver keeps their turn while the gap lasts; how fast the view opens up, and that the heater limits it; the van's momentum, its usual speed and its way into a turnout; that a trip ends; and that four trips with no heater while limping, and no hurry at a spring, have the same heat, water, tags, time and score as they always had.
- **Scoring.** The other rates of heat, and those of rattling and patience; that a driver who's going by waits no longer; the points and their saving; and that a scripted player can earn every sticker on each of the three passes.
- **The map.** That it, the distance, the sunset clock and a tour's plate can be read on the eight screens, by touch and by mouse, for the three passes and the most crowded roads of any tour.
- **Floor it.** What its button says, its smoke and its roar; and that four trips on which it's never pressed have the same tags, time and score as before there was one.
- **A tour.** The reading of its number; that each pass has its count of drivers, one wedding party and nobody twice; that the same number and play give the same tour; and how hard it is. On tours 1 to 100 the scripted player, who never floors it, gets home 66 times, once if they never pull in, and never if they never wave.

The sounds run in the tests, but nobody has listened to them.

## The code

In site/src, rules/ is the game with no page in it, scene/ paints it, sound/ plays it, and views/ has the markup. game.stet holds the state and the clock. A saved tour keeps its number and not its roads, so a change to how rules/roads.stet draws them changes every player's.

It uses Stet's look, icons, dialog and shortcuts, and data_table for a tour's passes. It leaves out toasts, since a piece of advice has to last exactly as long as its cause; tooltips, since the dashboard's hints are written on its buttons, where they show on a phone too; and data_table for the score, which is four fixed lines with nothing to sort or filter.
