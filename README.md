# The Slowest Van

This is a game about being in everyone's way, politely. Your old camper drives itself over a mountain pass at 15 km/h, and everyone behind it has somewhere to be. You wave them past, keep the radiator from boiling and the cupboards shut, and try to reach the top by sunset, where the guest book has their thanks and complaints. There are three passes of two to five minutes each, and a tour of seven more.

## Running it

It's a web page that draws on a 2D canvas. It's written in Stet, and needs Node 22.15 or later.

    stet run --watch    # serves it at http://127.0.0.1:8080
    stet prove          # proves the claims
    stet test           # runs the tests, many of them in Chromium

For a first drive, choose Cowbell Saddle. At 10 s the clear road is 60 m, Zuzu's tag says 18 m, and the advice is "When a driver's tag turns green, click them to wave them past." Press 1. At 12 s the row of cards says "Nobody in the mirror. Enjoy it while it lasts." At 20 s Dr. Okafor is behind you, and there's no advice.

| To | Click | Or press |
|-|-|-|
| Wave a driver past | their vehicle, its tag or their card | 1 to 9 |
| See the cards that don't fit | their count, such as +2, or swipe the row | Tab |
| Pull in at the next turnout, and out again | Pull in | T |
| Speed up | Floor it | F |
| Cool the engine | Water or Heater | W or E |
| Shut a cupboard | its door | A, S or D |
| Pause, and read the instructions | the pause button | P |

## The rules

The game moves in ticks, 60 to a second. The first three rules are the brief's, from [SPEC.md](SPEC.md).

### The road

1. **A driver overtakes only if they've been waved, and the clear road is long enough.** Then they do go, unless the van is in a turnout, someone else is overtaking, an oncoming car is beside the line, or the trip is over. They set off from their place, and finish inside the stretch that was clear.
2. **The line changes order only by a finished overtake or a turnout.** Newcomers join at the back, and a turnout lets drivers by from the front.
3. **Hidden traffic never appears in the clear stretch.** An oncoming car starts in the cloud, shortens the stretch from its far end, and drives on steadily until it's 300 m below the van.
4. **Nobody crashes.** No oncoming car touches an overtaker. The line keeps 2 m between bumpers, and stays behind the van while that's on the road or anyone is overtaking.
5. **The green stretch is the clear road,** and its label gives its length in whole meters, from 1 to 98. Cloud hides what you can't see. You see at most 100 m, and round a bend only from 12 m away. Road that's been seen stays seen.

### The drivers

6. **A tag says how much clear road its driver needs.** From just behind you, that's 18 m for a motorcycle, 57 m for a milk truck and 69 m for the wedding party, and it's more from further back. A figure over 98 m is struck out. Only Cowbell Saddle teaches, with a beginner's advice and tags that turn green when there's room.
7. **Drivers who've been waved wait their turn** for as long as the gap lasts, and stand down with no hard feelings if it closes. A wave into too short a gap annoys them, even if their figure is struck out.
8. **A driver honks once, when their patience runs out,** whether from waiting, a false wave or being hit by something. If it's a false wave, they honk in place of saying "Not in that gap!". They thank you if they get past with patience to spare, and otherwise they complain, with a groan as they go by.

### The van

9. **A turnout lets the whole line by,** but your momentum takes 26 seconds to come back. A spring keeps the jug full until you move off, however short the stop, and other turnouts give no water.
10. **The radiator boils over at 120 °C,** and the van limps until it's down to 98. It loses 2.1 °C a second while limping, and 3.3 while standing in a turnout, down to 70. Each of the jug's two cups takes off 20 °C.
11. **The heater takes 1.02 °C a second off a moving van,** even a limping one, and none off one that stands. While it's on, no new road comes into view beyond 30 m.
12. **The cupboards shake loose,** and rattle before they open. Nothing falls from a closed one, and an empty one never rattles.
13. **Floor it makes the van half as fast again for ten seconds,** once on each trip up a pass. Momentum builds as usual. It adds 10 °C, and what's left is lost if the van boils over or steers into a turnout. Meanwhile the tags allow for the faster van, so the figures in rule 6 rise to as much as 21, 64 and 78 m.
14. **Floor it is refused, at no cost,** while the van is boiling, from when it steers into a turnout until it moves off, and beyond the top. It also says "Not now" while an overtaker couldn't finish beside the faster van.

### The summit

15. **Nothing counts beyond the top.** After the tick in which the van gets there, the sunset clock stops, the engine doesn't heat, no cupboard loosens or spills, and nobody loses patience. The engine can still cool, a driver without room still refuses, and an overtake that's under way finishes and counts.
16. **There are three stickers.** Good Manners is for thanks from four drivers in five, Home by Dusk for beating the sunset, and In One Piece for neither breaking anything nor boiling over. The browser keeps your best score and every sticker for each of the three passes.

### The tour

The title's fourth choice is The Long Way Home. Type a number from 1 to 99999, or leave the box blank to have one drawn.

17. **The number settles the roads, the oncoming cars and the newcomers,** so the same play gives the same tour, with or without a reload. The wedding party is on every pass, nobody is on one twice, and 18 drivers turn up only on tours.
18. **The roads get harder.** The first is 500 m long, with 10 drivers and an oncoming car every 17 s on average. Each later one has 50 m and two drivers more and a second less between cars, and tends to be steeper. Straights are 35 to 100 m long. The first is 80 m or more, and no more than 200 m go by without another such. Turnouts are 100 to 300 m apart, with one within 300 m of each end, and at least one is a spring. Each road has a name, some cobbles and one of three landscapes. Daylight is the time at full momentum plus a quarter, rounded up to a second.
19. **Whoever is behind you at a summit follows you up the next pass,** close behind, in the same order, unwaved, and with the patience that they had left. They count among its drivers and sign both books, each of which tells what happened on its own pass. A driver who got past can turn up again, with fresh patience. The jug keeps the cups that it had at the top, the radiator is back at 80 °C, and all else starts afresh.
20. **Each summit adds its points to the total,** and a black mark each for missing Good Manners and Home by Dusk. The third mark ends the tour at that summit, even the seventh, and so a tour can end with four. If you top the seventh with fewer than three, you're home.
21. **A tour is saved when it starts and at each summit.** The title and "Start again" take you to the foot of its first unfinished pass. Each pass counts once, for the first tab to reach the top, and not at all if another tab has replaced the tour. You're told if it doesn't count, or if storage is full. A saved tour that can't be read is dropped, and nothing else is lost.
22. **You're asked before a new tour replaces an unfinished one.** A yes gives up only the tour whose number the question named, however far it has got since. If another tab has saved a different one by then, you're asked about that too.
23. **The title shows the best total of any tour that has ended,** with its number, and a tie keeps the older. No tour alters the three passes' records.

### The screen

24. **Every tag is wholly in sight,** and so is the label, which keeps 6 px clear of the car that ends the green. The first four drivers have a tag whenever their vehicle is in the picture, and the rest do if there's room nearby. Speech keeps off the tags and the label wherever there's room, and otherwise goes under them. No leader line crosses any words.
25. **The map keeps its turnouts apart,** with a P for a plain one and a drop for a spring, and its marks hide half of the road at most. In a window under 560 px wide it has a row to itself, with the turnouts above the road.
26. **The cards shrink as the line grows,** until nine fit at 1280 px and five at 390. Each keeps its kind, its figure and its patience, and any that are out of sight are counted. An open cupboard shows its name and what's left, and an empty one says so.

## What's proved, and what's only tested

A proof covers every input, and a test covers the cases that it tries. Rules 1 to 4 are proved, whether or not the van is floored. The compiler also checks that the page changes the traffic only by a tick, a wave or Floor it. This is how the other rules stand.

| Rule | Proved | Only tested |
|-|-|-|
| 5 | The green and its label match the clear road, and the view keeps its limits as the van drives on. | The first view of a pass stops at a bend, the view opens up, and seen road stays seen. |
| 6 | A driver has room just when the clear road's figure reaches theirs. A tag is green or struck out just when it should be. | The advice is right. |
| 7 | The other lane is never idle while a waved driver could use it. | They keep their turn, and stand down or are annoyed. |
| 8 | Each honk comes just when it's due, and no other event has its sound. The guest book agrees with the road, and has just the thanks that are due. | Patience wears at the right times, and drivers say the right words. |
| 9 | The van never leaves a spring without two cups, and gets water nowhere else. | It steers in, lets everyone by and regains its momentum. |
| 10, 11 | Limping, standing and a cup cool it by the amounts given. | The other rates of heat are right, and the heater limits the view. |
| 12 | Closed and empty cupboards behave as stated. | They loosen at the right rate. |
| 13, 14 | Its speed, time, heat and refusals are as stated, and the tags allow for it. | Momentum builds, and its button, smoke and roar follow it. |
| 15 | The sunset clock counts just the climb. No tick, wave, press of Floor it or shutting of a door lowers the score or loses a sticker there. | The water, the heater and the signal cost nothing there either. |
| 16 | Each sticker follows from the trip's time and counts, and the logbook keeps the best. | The counts and the points are right, and are saved. |
| 17, 18 | A tour's road is never taken for one of the three passes. | The limits hold on all 699,993 roads, and the drivers are dealt as stated. |
| 19, 20 | The line, its patience and the jug carry over, and the total, the marks and the ending are as stated. | The guest books tell of the right pass. |
| 21 to 23 | Counting a pass never overwrites another tour or a counted pass. Starting a tour replaces an unfinished one only after its yes. The best total is worked out as stated. | The page saves just when it should and reads it back, through reloads, two tabs, damaged saves and full storage. |
| 24 to 26 | The tags and the label are painted after speech, and leaders before all words. | Everything is placed as stated, in windows as small as 320x568. |

The proofs stop at the distances and words that are handed to the painting code. Tests check the pixels, that vehicles are drawn where the rules have them and never touch, and that a click or a key means the right driver. They also check that the page keeps time, that every trip ends, that a scripted player can earn every sticker, and that this player gets home on 40 to 80 of tours 1 to 100. A proof says nothing of a call that panics, and an overflow or an index that isn't proved safe is checked as the game runs.

## Known limits

- Stet's pages are experimental, and this one has only been tried in Chromium. Nobody has listened to the sounds.
- "Start again" leaves the cards on the page that they were turned to.
- With a 24 px font the dashboard's figures spill, and forced colors hide the slopes, the patience bars and the dials.
- On a small screen, two drivers' words can overlap, and the tags can stand out of order.
- The advice can warn of boiling or falling things beyond the top.
- If the browser paints nothing for a quarter of a second, a car can drive up to 2.2 m into the last picture's green.
- The browser's storage has no lock. If two tabs start a tour or reach a summit within a few milliseconds, just one is kept, though both may be told that it counted.

## Where things are

The code is in site/src, and the tests are in the .tests files beside it.

- **rules/** is the game with no page in it. There, traffic.stet keeps rules 1 to 4, trip.stet has the tick, and trip/ has a file for each subject, such as waving or turnouts.
- **game.stet** holds the trip that's under way, and leads from one screen to the next.
- **saves.stet** has what the browser keeps, **frame_clock.stet** paces the ticks, and **picture.stet** has what the picture remembers between frames.
- **views/** has the markup, **keys.stet** has the keyboard, and **app.stet** puts the page together and has the claims about all of it.
- **scene/** paints the picture, and **sound/** plays the sounds.

In the code, a *pass* is always a mountain, and going by the van is an *overtake*. A *sprite* is a vehicle in the picture, and a *figure* is a number. A saved tour keeps its number and not its roads, so a change to how rules/roads.stet draws them changes every player's.

The page uses Stet's look, icons, dialog and shortcuts, and data_table for a tour's passes. It leaves out toasts, since a piece of advice has to last exactly as long as its cause. It leaves out tooltips, since hints that are written on the buttons show on a phone too. The score isn't a data_table, since it's four fixed lines with nothing to sort.
