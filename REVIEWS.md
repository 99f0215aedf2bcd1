# Reviews

## 2027-01-08, at 01b4a0f, a second look

I found two more small bugs. Neither loses saved work or breaks one of the brief's three rules. The code hasn't changed since the review below, so its two bugs are still open.

### Bugs

1. **A quick stop at a spring can give no water.**
   - **Input:** on Cowbell Saddle, press W at 30 s, which leaves one cup, and then T for the spring. While the button says "Pulling in", keep tapping T, to get away as soon as the van has stopped.
   - **Right answer:** "2 cups left". README.md says that a turnout "with a spring refills your jug", and so do the instructions. Neither asks for a wait.
   - **What it did:** the van stopped at the spring, lost all of its momentum, and drove off with "1 cup left" and no word of it. That was 2 of 50 stops in real time, at about five taps a second. With frames stepped by hand, a T in the first tick of "Pull out" gave one cup, and a T one tick later gave two. It didn't happen in 30 stops by touch.
2. **On a small screen, what a driver says hides the "N m clear" label.**
   - **Input:** at 320x568 with a touch screen, start tour 417 and do nothing for 56 s. Or start it, wave the first driver as soon as there's room, and look at 8.75 s.
   - **Right answer:** the label can be read. The tour's ticket has it keep in sight at this size, and README.md says that this is tested.
   - **What it did:** "HONK! HONK!" lay on the label for over a second, and left just "lear" of "12 m clear". In the second case, "Thank you! ♥" hid all of "64 m clear". With the first in line waved whenever they had room, about a third or more of its words were hidden for 6 s of that pass, and for under 1 s at 800x370. I didn't see it at 390x800 or 1280x800. The dashboard still has the figure.

### For the owner to decide

1. **The heater does nothing for a van that has boiled over.** On Cowbell Saddle it limps for 10.4 s, with the heater on or off. The button still offers "Cools, but fogs", and README.md gives no exception.
2. **"Start again" leaves the cards on the page that they were turned to.** At 390x800, with ten following you on a tour, tap "+5", pause, and start again. The pass begins with cards 6 to 10 showing. They have no numbers at that width, so the sixth looks like the front of the line.
3. **The dashboard doesn't follow the browser's settings for poor sight.** With a default font of 24 px, at 1280x640, "23 m" spills out of the clear road's box, and the cards' figures are cut off at the foot. With forced colors, the map has no slopes, the cards have no patience, and the dials have no faces.

### What I tried

All of it was in Chromium, on the built page, and mostly with its frames stepped by a script.

- **Storage:** blocked altogether; full for two passes of a tour, with another tab writing, and with a visit to another page and back; going Back to the title after another tab had started a tour; and a logbook that's cut short. Each tour went on and counted. The damaged logbook's text was kept aside.
- **Doing it twice:** double taps on "The Old Kettle" and "On to", where the second lands on Floor it or Pull in, and does nothing; Enter held down on "Give up tour 417?"; and ten changes of pass, which leave no extra drawing running.
- **Keys:** the number pad and AZERTY's shifted digits both wave, and keys still work once a clicked button is disabled. On a Russian layout the heater's key does nothing.
- **Screens:** phones on their side, from 568x320 up; turning one during a drive; dark mode; and reduced motion, through to "Welcome home!". The count of hidden cards stayed right through paging, resizing and a turnout. At 540x300, which no ticket names, the road is all but covered.
- **Sound,** rendered to samples for a whole pass with Floor it. It peaks at 0.18 of full scale, and no note starts while it's paused or turned off.

I didn't listen to the sounds, try another browser, or repeat the last review's checks of the proved rules.

## 2027-01-08, at 105790a, after Floor it

I found two small bugs, and none in the brief's three rules, the scoring or the ten seconds.

### Bugs

1. **A question about one tour can throw away another.**
   - **Input:** start tour 417, and go back to the title. Ask for tour 5, and leave "Give up tour 417?" open. In a second tab, replace 417 with tour 9, drive its first pass, and stop for the night. Go back to the first tab, which still asks "Give up tour 417?", and press "Start tour 5".
   - **Right answer:** tour 9 is kept, or the player is asked about it. README.md says of an unfinished tour that "you're asked before a new tour replaces it", and they agreed only to give up 417.
   - **What it did:** tour 5 started, with no word of tour 9. That tour and its finished pass were gone after a reload, and storage had no copy.
2. **On the smallest phone, the map of the climb can't be read.**
   - **Input:** start the Old Kettle at 320x568 with a touch screen, and look at the top bar.
   - **Right answer:** the slopes and turnouts can be made out. The instructions send the player to "the red parts of the map", it's the only place that shows the turnouts beyond the next, and the tickets name this size.
   - **What it did:** the map was 42 px wide. Its four turnouts, of 18 px each, lay on one another and hid all of the road. It was the same on the third pass of tour 417. With a mouse the map is 80 px wide, and by touch at 390 it's 112.

### For the owner to decide

README.md gives each of these as a rule, but the ticket could be read the other way.

1. **Floor it can be pressed while the van is still drawn in a turnout.** The ticket refuses it while "leaving one", and has it ready "once the van is back on the road". On Cowbell Saddle, stop at the spring, let everyone by, and press T and then F. It's taken 0.05 s after the T, with the van wholly off the road, and the pass's one use goes on 7 km/h in place of 4. Steering in counts for 9 m, but the 9 m of steering out, some 6 s, doesn't count.
2. **It's refused during a tight pass,** which isn't among the ticket's refusals. The button says "Not now", and an F that's pressed then is dropped. For the scripted player on tours 1 to 100, that's 0.6% of the time, and 4.2 s at the longest, which is about the size of the near misses that the ticket wants to save.
3. **Pressing it can turn a good wave into a false one.** On Cowbell Saddle, do nothing for 19.5 s. Zuzu needs 18 m and has 20. Press F and then 1, and she needs 21 m, refuses and is annoyed. Her tag does change first, and the instructions warn of it.

### What I tried

- **In Chromium, by mouse, touch and keys,** in windows from 320x568 to 1920x950: F when paused, in a turnout and after starting again; Caps Lock; double taps on "Carry on" and "Set off", whose second tap does nothing; odd tour numbers; paging through 14 cards; and half an hour in a turnout.
- **Five whole seventh passes,** three of them with 20 followers. Twice a second, each tag and the label were in sight, and their figures were on the dashboard too.
- **Storage:** damaged saves, two tabs on different passes, and full storage, of which the player is told.
- **The proved rules, against checks of my own,** on 600 trips of busy random play. They had 9,028 passes, of which 667 ended beside a floored van. Each stayed inside the stretch that had been clear, and none came within 2.3 m of an oncoming car. The line kept its order, and no score fell at the top.
- **The two gaps that README.md names** are as it says, and I don't think that either hurts. At two pictures a second, a car gets 2.2 m into the last one's green. Two tabs that are made to reach a summit in the same millisecond are both told that it counted, and one is kept.

I didn't listen to the sounds, or try another browser.
