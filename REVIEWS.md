# Reviews

## 2027-01-08, at 105790a, after Floor it

I found two small bugs, and none in the brief's three rules, the scoring or the ten seconds.

### Bugs

1. **A question about one tour can throw away another.**
   - **Input:** start tour 417, and go back to the title. Ask for tour 5, and leave "Give up tour 417?" open. In a second tab, replace 417 with tour 9, drive its first pass, and stop for the night. Go back to the first tab, which still asks "Give up tour 417?", and press "Start tour 5".
   - **Right answer:** tour 9 is kept, or the player is asked about it. README.md says of an unfinished tour that "you're asked before a new tour replaces it", and they agreed only to give up 417.
   - **What it did:** tour 5 started, with no word of tour 9. That tour and its finished pass were gone after a reload, and storage had no copy.
2. **On the smallest phone, the map of the climb can't be read.**
   - **Input:** start the Old Kettle at 320x568 with a touch screen, and look at the top bar.
   - **Right answer:** the slopes and turnouts can be made out. The instructions send the player to "the red parts of the map", it's the only place that shows the turnouts beyond the next, and the tickets name this size.
   - **What it did:** the map was 42 px wide. Its four turnouts, of 18 px each, lay on one another and hid all of the road. It was the same on the third pass of tour 417. With a mouse the map is 80 px wide, and by touch at 390 it's 112.

### For the owner to decide

README.md gives each of these as a rule, but the ticket could be read the other way.

1. **Floor it can be pressed while the van is still drawn in a turnout.** The ticket refuses it while "leaving one", and has it ready "once the van is back on the road". On Cowbell Saddle, stop at the spring, let everyone by, and press T and then F. It's taken 0.05 s after the T, with the van wholly off the road, and the pass's one use goes on 7 km/h in place of 4. Steering in counts for 9 m, but the 9 m of steering out, some 6 s, doesn't count.
2. **It's refused during a tight pass,** which isn't among the ticket's refusals. The button says "Not now", and an F that's pressed then is dropped. For the scripted player on tours 1 to 100, that's 0.6% of the time, and 4.2 s at the longest, which is about the size of the near misses that the ticket wants to save.
3. **Pressing it can turn a good wave into a false one.** On Cowbell Saddle, do nothing for 19.5 s. Zuzu needs 18 m and has 20. Press F and then 1, and she needs 21 m, refuses and is annoyed. Her tag does change first, and the instructions warn of it.

### What I tried

- **In Chromium, by mouse, touch and keys,** in windows from 320x568 to 1920x950: F when paused, in a turnout and after starting again; Caps Lock; double taps on "Carry on" and "Set off", whose second tap does nothing; odd tour numbers; paging through 14 cards; and half an hour in a turnout.
- **Five whole seventh passes,** three of them with 20 followers. Twice a second, each tag and the label were in sight, and their figures were on the dashboard too.
- **Storage:** damaged saves, two tabs on different passes, and full storage, of which the player is told.
- **The proved rules, against checks of my own,** on 600 trips of busy random play. They had 9,028 passes, of which 667 ended beside a floored van. Each stayed inside the stretch that had been clear, and none came within 2.3 m of an oncoming car. The line kept its order, and no score fell at the top.
- **The two gaps that README.md names** are as it says, and I don't think that either hurts. At two pictures a second, a car gets 2.2 m into the last one's green. Two tabs that are made to reach a summit in the same millisecond are both told that it counted, and one is kept.

I didn't listen to the sounds, or try another browser.
