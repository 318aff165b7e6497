# Reviews

## 9 January 2027, of 22be6ed

Two bugs, both seen on the built page in Chromium. Neither is a fault in working out an amount. Every case starts from the sample draft, and times are local, as on the tickets.

### Bugs

**1. A reason blames the wrong connection, and gives a false day of the stay.**

- Input: from Ottawa, in 2025. Leave on 2 Jun at 08:00, and reach Vancouver (marked) at 10:00; leave at 11:00, and reach Victoria at 11:30; leave on 6 Jun at 09:00, and reach Vancouver at 09:30; leave on 11 Jul at 08:00, and reach Toronto (marked) at 15:30; leave at 19:00, and be home at 20:00.
- Right: lunch and dinner on Fri 11 Jul cite only the connection in Toronto. README.md says that an earlier connection is cited on the days that would pay another amount if it had been a stay, and the one in Vancouver changes nothing. Unmark it, and both meals are still day 36, at $21 and $42.75, and the trip still pays $13,070.
- The page: both meals also say "The connection in Vancouver lasts 1 h, under 8 h, so it counts as travel. If it were a stay, this would be day 1. §7.1". So the officer is told that this connection costs the traveller the full rate.
- It happens on the way to a stay too. From Ottawa, in 2025: leave on 2 Jun at 08:00, and reach Calgary (marked) at 10:00; leave at 11:00, and reach Vancouver at 11:30; leave on 10 Jul at 08:00, and reach Victoria at 08:30; leave on 11 Jul at 10:00, and reach Vancouver (marked) at 10:30; leave at 15:00, and reach Calgary at 17:30; leave on 12 Jul at 19:00, and be home on 13 Jul at 01:00. Lunch on Fri 11 Jul is on the way to Calgary, so it's day 1. It says that it "would be day 40" if the hour in Calgary on 2 Jun were a stay.

**2. A double click on a clause's Delete button deletes the next clause too, without a word.**

- Input: double-click Delete on 4.2, the provincial rates.
- Right: only 4.2 goes, since it's the only one that she chose. "Five weeks in Iqaluit" still pays $15,849. A double click on Delete trip removes just one trip.
- The page: 4.3, the territorial rates, goes as well, with no notice, and that trip pays $14,066.25. Undo brings it back if she notices before a reload. The same happens on 2.1, 2.2 and 4.1.

### For the owner to decide

README.md names each of these gaps, and each could hurt a user.

1. **Should changing one stop's city take away another city's night?** From Ottawa, in June 2025: leave on the 2nd at 08:00, and reach Tokyo on the 3rd at 11:00; leave on the 6th at 09:00, and reach Honolulu on the 5th at 21:30; leave on the 6th at 15:00, and be home on the 7th at 08:00. With the night of Thu 5 Jun ticked in Tokyo, it pays $1,555. Change Tokyo to Beijing, which has the same rates. Honolulu's night becomes provided too, and the trip pays $1,295, with no notice. Unticking Honolulu then unticks Beijing as well, and it pays $1,815.
2. **Should a maximum cut the only meal that the traveller buys?** This is README.md's open question, at its worst. In the Iqaluit trip of the ticket's case 2, at $60, tick breakfast and lunch on Tue 3 Jun. Dinner is cut from $96 to $0, though the day's meals then pay only $6.40.
3. **Should the page say when ticks stay behind on a trip that has moved?** In one edit, move "Conference in Vancouver" a day later, and add a stop on the way home. The ticks keep their dates, as the settled rule says. So the conference lunch is now on the day of the flight out, and there's no notice.

### What was tried, and held

- 957 generated drafts and trips, read off the page and compared with a model written for this review, which watches every minute. They had every kind of clause, ticks, connections, the date line and changes of the clocks, in 2024 and 2025. Every total, and each day's amount and hours, agreed. So did each chart's nearest changes, and how far off each day's is.
- The ticket's cases 1 to 4, in their totals and nearest changes.
- Empty, out-of-range and oddly written figures, in English and French. Typing in a blank and going straight to another control. Ctrl+Z inside the trip editor.
- A file cut short, the same file twice, replacing the work and undoing that, two tabs, and full storage.
- Dragging a chart past both ends, keeping that time and undoing it. The print layout.
- A year-long trip under 60 clauses, with every meal and night ticked: no step took over 6 s. With 60 short trips, none took over 2 s.
