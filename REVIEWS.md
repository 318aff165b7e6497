# Reviews

Bugs 1 to 5 below have since been fixed, and the owner has decided all four questions. README.md has the rules as they are now.

## 9 January 2027, of 22be6ed

Two bugs, both seen on the built page in Chromium. Neither is a fault in working out an amount. Every case starts from the sample draft, and times are local, as on the tickets.

### Bugs

**1. A reason blames the wrong connection, and gives a false day of the stay.**

- Input: from Ottawa, in 2025. Leave on 2 Jun at 08:00, and reach Vancouver (marked) at 10:00; leave at 11:00, and reach Victoria at 11:30; leave on 6 Jun at 09:00, and reach Vancouver at 09:30; leave on 11 Jul at 08:00, and reach Toronto (marked) at 15:30; leave at 19:00, and be home at 20:00.
- Right: lunch and dinner on Fri 11 Jul cite only the connection in Toronto. README.md says that an earlier connection is cited on the days that would pay another amount if it had been a stay, and the one in Vancouver changes nothing. Unmark it, and both meals are still day 36, at $21 and $42.75, and the trip still pays $13,070.
- The page: both meals also say "The connection in Vancouver lasts 1 h, under 8 h, so it counts as travel. If it were a stay, this would be day 1. §7.1". So the officer is told that this connection costs the traveller the full rate.
- It happens on the way to a stay too. From Ottawa, in 2025: leave on 2 Jun at 08:00, and reach Calgary (marked) at 10:00; leave at 11:00, and reach Vancouver at 11:30; leave on 10 Jul at 08:00, and reach Victoria at 08:30; leave on 11 Jul at 10:00, and reach Vancouver (marked) at 10:30; leave at 15:00, and reach Calgary at 17:30; leave on 12 Jul at 19:00, and be home on 13 Jul at 01:00. Lunch on Fri 11 Jul is on the way to Calgary, so it's day 1. It says that it "would be day 40" if the hour in Calgary on 2 Jun were a stay.

**2. A double click on a clause's Delete button deletes the next clause too, without a word.**

- Input: double-click Delete on 4.2, the provincial rates.
- Right: only 4.2 goes, since it's the only one that she chose. "Five weeks in Iqaluit" still pays $15,849. A double click on Delete trip removes just one trip.
- The page: 4.3, the territorial rates, goes as well, with no notice, and that trip pays $14,066.25. Undo brings it back if she notices before a reload. The same happens on 2.1, 2.2 and 4.1.

### For the owner to decide

README.md names each of these gaps, and each could hurt a user.

1. **Should changing one stop's city take away another city's night?** From Ottawa, in June 2025: leave on the 2nd at 08:00, and reach Tokyo on the 3rd at 11:00; leave on the 6th at 09:00, and reach Honolulu on the 5th at 21:30; leave on the 6th at 15:00, and be home on the 7th at 08:00. With the night of Thu 5 Jun ticked in Tokyo, it pays $1,555. Change Tokyo to Beijing, which has the same rates. Honolulu's night becomes provided too, and the trip pays $1,295, with no notice. Unticking Honolulu then unticks Beijing as well, and it pays $1,815.
2. **Should a maximum cut the only meal that the traveller buys?** This is README.md's open question, at its worst. In the Iqaluit trip of the ticket's case 2, at $60, tick breakfast and lunch on Tue 3 Jun. Dinner is cut from $96 to $0, though the day's meals then pay only $6.40.
3. **Should the page say when ticks stay behind on a trip that has moved?** In one edit, move "Conference in Vancouver" a day later, and add a stop on the way home. The ticks keep their dates, as the settled rule says. So the conference lunch is now on the day of the flight out, and there's no notice.

### What was tried, and held

- 957 generated drafts and trips, read off the page and compared with a model written for this review, which watches every minute. They had every kind of clause, ticks, connections, the date line and changes of the clocks, in 2024 and 2025. Every total, and each day's amount and hours, agreed. So did each chart's nearest changes, and how far off each day's is.
- The ticket's cases 1 to 4, in their totals and nearest changes.
- Empty, out-of-range and oddly written figures, in English and French. Typing in a blank and going straight to another control. Ctrl+Z inside the trip editor.
- A file cut short, the same file twice, replacing the work and undoing that, two tabs, and full storage.
- Dragging a chart past both ends, keeping that time and undoing it. The print layout.
- A year-long trip under 60 clauses, with every meal and night ticked: no step took over 6 s. With 60 short trips, none took over 2 s.

## 9 January 2027, a second review, of c86d546

Three more bugs, all seen on the built page in Chromium. None is a fault in working out an amount, and none loses work. The first two are in the same sentence as bug 1 above, on inputs that it doesn't cover. Both bugs above are still open. Every case starts from the sample draft, and times are local, as on the tickets.

### Bugs

**3. After two connections in one city, a reason says of one what's only true of both.** Unlike bug 1, this is on an ordinary day of a stay, and on its night too.

- Input: from Ottawa, in 2025. Leave on 2 Jun at 08:00, and reach Vancouver at 10:00; leave on 7 Jul at 08:00, and reach Victoria at 08:30; leave on 8 Jul at 16:00, and reach Vancouver (marked) at 16:30; leave at 17:30, and reach Whitehorse at 20:00; leave on 10 Jul at 08:00, and reach Vancouver (marked) at 10:30; leave at 12:30, and reach Victoria at 13:00; leave on 11 Jul at 16:00, and reach Vancouver at 16:30; leave on 14 Jul at 08:00, and be home at 15:40.
- Right: nothing says that the two hours on 10 Jul would make Sat 12 Jul day 41. If that stop were a stay, it would be day 3. Unmark it, and the day still pays $25, $28, $57 and $240, and the trip $14,408.25. It's only day 41 when both stops are unmarked, and then the trip pays $14,085.50.
- The page: all three meals and the night of Sat 12 Jul say "The connection in Vancouver lasts 2 h, under 8 h, so it counts as travel. If it were a stay, this would be day 41. §7.1".

**4. A connection that does change a meal's amount isn't named, if the way home has a connection too.** This is the reverse of bug 1.

- Input: the same trip as far as Whitehorse. Then leave on 10 Jul at 08:00, and reach Vancouver (not marked) at 10:30; leave on 12 Jul at 08:00, and reach Toronto (marked) at 15:30; leave at 19:00, and be home at 20:00.
- Right: lunch and dinner on Sat 12 Jul name the hour in Vancouver on 8 Jul, as that day's breakfast does. Unmark it, and they go from $28 and $57 to $21 and $42.75, as day 41. README.md says that an earlier connection is cited on the days that would pay another amount if it had been a stay, and the ticket on connections asked for a reason wherever one changes an amount.
- The page: both name only the connection in Toronto, with "This is on the way home, as day 3 in Vancouver". So breakfast seems to be the only meal that day which the hour in Vancouver affects.

**5. A double click on Save trip can start a trial of some other time.** This one is small: the trial's notice shows, and the saved trip is right.

- Input: in a window of 1366 × 650, press Edit trip on "Conference in Vancouver", and double-click Save trip.
- Right: the trip shows as it was saved, at $680, since she chose no other time.
- The page: it shows a return at 01:43 on Wednesday and an entitlement of $407, and offers to keep those times. It depends on the window: it happens at 1280 × 720 and 390 × 800, and not at 1400 × 900. A double click on Cancel, or on "Replace them", can do the same. So does a swipe to scroll that begins on a chart, on a phone of 390 × 800 (emulated): one over the departure chart left the trip showing $652.

### For the owner to decide

README.md gives this as a settled rule, but it could hurt a user.

4. **Should a tick on a connection's night take away the hotel that follows it?** From Ottawa, in June 2025: leave on the 2nd at 22:30, and reach Calgary (marked) on the 3rd at 00:45; leave at 01:45, and reach Vancouver at 02:15; leave on the 4th at 12:00, and be home at 19:40. Calgary's night earns nothing, but has a checkbox. Tick it, and the trip goes from $700 to $460. Vancouver's night says "Provided, so nothing is paid" beside its own empty checkbox, and nothing says where the tick came from.

### What was tried, and held

- The ticket's cases 5 to 8, in their totals, with the trips entered in the editor and the file really downloaded and opened again.
- 266 generated drafts and trips, from 2020 to 2059, many with a home abroad. This compared the page with itself, and not with a model. The figures in a paid item's reasons came to its amount. *Try it* gave the difference that it promised. Both ends of each step of each chart paid what the step said. Each clause's difference matched switching it. Folded days were alike and added up, as did meals and lodging. Saving a trip untouched changed neither its legs nor its total.
- Typing dates a key at a time, sliders by keyboard, fast drags on a slowed processor, and typing a figure and then tapping another control. Double clicks on Remove stop, Duplicate trip and a tick, and on a chart where "Keep these times" appears under the pointer.
- Sorting Compare all by each column, and with 60 trips. Its print layout has only the page of rows that's showing, and says so.
- Ticks, switches and blanks in a tab that's out of date. Saved work that can't be read, whose text is still in the browser after the next change. A notice of lost ticks among seven others.
- Phone widths and dark mode. At 320 px wide, a rate such as 190.00 shows as "190…".
- A year-long trip of 207 legs, and twelve year-long trips of 51 legs each: no step took over 5 s.
