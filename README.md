# Travel Allowance Rule Builder

This page is for a travel officer who wants to test draft guidance on meals and lodging before anyone claims under it. She writes the clauses, and the page applies them to sample trips. It cuts each trip into local days, judges each meal and night, gives its reasons, and shows the nearest departure or return that would change the payment.

It has no server, and saves its work in the browser. The figures that it starts with are made up.

## A first trip

The page is written in Stet. Run `stet run --watch` in this folder, and open http://127.0.0.1:8080. The draft is on the left and the trips are on the right. In a narrow window, the buttons *Trips* and *Draft* switch between them.

1. **Open a sample trip.** Press *Conference in Vancouver*, which leaves Ottawa at 07:10 on a Monday. Its three days pay $325.00, $322.00 and $33.00, so the entitlement is $680.00.
2. **Read a day's reasons.** On Mon 8 Feb, breakfast pays $0.00, and says "Left at 07:10, not before 07:00. §2.1". The night pays $240.00, and says "In Vancouver, at the city rate of $240.00. §4.4". Pressing a § number takes you to its clause.
3. **Try its nearest change.** The foot of that day says "Leave 11 min earlier, at 06:59 +$25.00". Press *Try it*. Breakfast now pays $25.00, and the entitlement is $705.00. The saved trip only changes if you press *Keep these times*, so press *Back to booked times* to return to $680.00.
4. **Change a clause.** In clause 2.1, change 07:00 to 07:30, and press Enter. The trip now pays $705.00 as booked, and Monday's nearest change is "Leave 20 min later, at 07:30 −$25.00". Press *Undo*, at the top, and it pays $680.00 again.

## The words that it uses

- A **leg** takes the traveller from one city to the next, and a **stop** is the time between two legs.
- A **connection** is a stop that you've marked, in the trip editor, as only a place to pass through. The draft may count it as travel.
- A **stay** is any stop that doesn't count as travel. It sets the rates and earns nights, and its days are counted so that a long one can be paid less.
- A **tick** is a check in the *Provided* box of a meal or night. It says that the traveller was given it.
- An **item** is a meal or a night. It's **due** if nothing refuses it, even if it's provided or has no rate.

## What else you can do

- **Write the draft** by changing its shaded blanks. You can add, delete or switch off clauses on departure and return (section 2), hours away (3), rates by location (4), long stays (5), what's provided (6), connections (7), side trips (8) and a daily maximum for meals (9). Each clause says what difference it makes to the trips.
- **Add your own trip** from the times on its tickets. If you give it no name, it's named for its first stop that isn't a connection. A name that's been saved stays.
- **Try any other time** by tapping a chart or dragging across it. A swipe up or down only scrolls.
- **Compare all** lists the trips by their closest call, and measures the draft against a baseline that you set.
- **Print the work or save it as a file** from the menu at the top. A file from an older version of the page opens with no connections, or with sections 7 to 9 empty, if it didn't have them.
- **Use several tabs,** which share one workspace. A tab that missed another's changes catches up and asks you to try again. If a trip changes while you're editing it, yours is saved as a new trip, with the ticks that it had when you began.

The second click of a double click or tap does nothing if something else has come under the pointer. That includes the next row's *Delete* or *Remove stop*, and the next time that *Try it* or a chart's button offers. Two quick clicks on *Undo* undo two steps.

## What's proved, and what's only tested

Stet's compiler proves, for every draft and trip, that no meal is paid twice, that a provided meal is handled exactly as its clause says, that hours away are real elapsed time, and that the daily amounts sum to the total. Each subject below says just what's proved of it, and the rest of its rules are only tested.

The proofs end at the amounts and the clauses that decide them. Only tests cover the reasons, the difference that each clause makes, *Compare all*, the charts, the forms, double clicks and swipes, saving, *Undo* and all that the page draws.

The proofs show that an answer is right if there is one, and don't rule out the page stopping with an error. Whenever something is entered or a file is opened, the page checks that each figure is in range, that no two trips share an id, and that a trip's legs make a journey with a stop that isn't a connection.

## The rules

Where a rule has an odd result, that's meant, since the page shows what the draft's words do. The amounts here are under the sample draft.

### Days and hours

The traveller's clock changes on arrival, so a date can be short, or last well over 24 hours. A flight home can reach a date that hasn't begun at home, and that date is listed too.

**It's proved** that a trip's hours are the real time from departure to return, and a day's are the real time for which the traveller's clock shows that date. The days add up to the trip, and section 3 goes by these figures. Each date is listed once, with the sum of its items, and the total is the sum of the days. Folding days that are alike loses none and repeats none. **Only tests cover** turning a ticket's local time into real time, the split into meals and lodging, which days are folded, and a fold's subtotal. The proofs take each city's offset from UTC on trust. It's tested against the tz database, and against a table written by hand.

### Which meals and nights are due

- A mealtime that the clock jumps over is still judged, unless it was over before the trip began.
- A date that's lived twice has one set of meals, even when the date line makes it 40 hours long. Two real nights in hotels are both paid, though they share a date.
- Any stay that touches paragraph 1.2's hours earns a night, however short it is. Changing planes in Toronto from 00:10 to 01:05 pays $190 if the stop isn't marked.
- Cutoffs mean just what they say, by the clocks at home, so leaving at 07:00 isn't leaving before 07:00. They also refuse what's dated before the day of departure, or after the day of return.
- A return cutoff applies to every meal of its date. If the traveller leaves Tokyo at 18:00 on Thursday and lands in Ottawa at 16:00 on Thursday, dinner in Tokyo is refused.

**It's proved** that just the mealtimes and nights that come round on the traveller's clock are judged, each under the right date and at the right leg or stop, and that each overlaps the trip in real time. One is refused under section 2 or 3 just when it fails a clause there that's switched on, and no cutoff touches the dates between departure and return. Two paid breakfasts, lunches or dinners never share a date, and never begin closer in real time than paragraph 1.3 allows. A meal is only refused as a repeat if the same one is already due. **Only tests cover** that each is listed once and in order, which decides which of two repeats is paid.

### Stays, connections and side trips

- Each stop begins a new stay, even in a city that was visited before, unless section 7 or 8 says otherwise. The local date of arrival is day 1.
- A leg has its destination's rates, as day 1. The way home is part of the last stay.
- Any stop can be marked as a connection, but not all of a trip's. It stays marked through edits, copies, files and *Undo*.
- A connection counts as travel for an item if any clause in section 7 that's switched on covers that item, and the stop lasts under its hours in real time. Otherwise it's a stay. The clock changes either way, so the same meals are due. Where it counts as travel:
  - A night there is shown and refused, and makes no other night a repeat. A failed condition in section 2 or 3 is cited first.
  - A meal there, or on a leg to or from it, has the rates of the next stay, as day 1. If there's none, it has the rates and the day count of the last.
  - The stop neither starts nor resumes a stay.
- A side trip doesn't end a stay if the traveller arrives in its city again in under the hours of any clause in section 8 that's switched on, in real time since last leaving a stay there. Each absence is judged alone.
- A resumed stay keeps its day 1, so the dates away count too. The legs and cities in between aren't part of it, so dinner on the flight back is day 1. A mealtime that the clock jumps over on landing belongs to the stay.

**It's proved** that a stop counts as travel just when section 7 says so, and then never earns a night, sets a rate or starts a stay for the items that it covers. A stay is resumed just when section 8 says so, through any number of absences. Each item has the city and the day that these rules give it, and a night is only paid at a stay, at that city's rate. **Only tests cover** that a stop stays marked.

### Prices

- A price starts from the location's rate. A long stay's share comes next, then the daily maximum, and then what's provided. Half a cent is rounded up at each step. Everything is in one currency.
- A city's rate beats its region's, and a region's beats the general one. Of the long-stay clauses, the latest day that's been reached wins, and then the narrowest wording. Of those on what's provided, the narrowest wins. Ties go to the first.
- Where the draft is silent, the page says so. With no rate, nothing is paid. With no clause on provision, a provided meal is paid in full.

**It's proved** that the right clause is applied at each step, to the cent. A clause on provision never raises an amount or takes it below zero. **Only tests cover** which region each city is in.

### The daily maximum

- A date's maximum goes by the city whose rates its dinner has, or its lunch if no dinner is due, or else its breakfast. Among the clauses in section 9 that are switched on, a city beats its region, and a region beats general. If none applies, there's no maximum. The sample draft has none.
- Just the excess comes off: from dinner, then lunch, then breakfast, and none goes below zero. Only a meal that's cut cites the clause. A long stay doesn't reduce the maximum.
- Provided meals count in full toward the excess, so providing one meal changes no other's amount. A date can then be cut though it pays less than its maximum. In Iqaluit, at $60 with breakfast and lunch provided, dinner is still cut from $96 to nothing.

**It's proved** that each meal is cut by just that much, and that no date's meals come to more than its maximum. A maximum never raises an amount, changes lodging or changes which meals are due. If no clause in section 9 is switched on, nothing is cut.

### Ticks

- **A tick is for one payment.** Each meal has a box of its own, and so does each city's night. If the ticked item isn't due, the tick passes to the first that's due and is the same under paragraph 1.3, whose reasons then name it. A night at a connection that counts as travel passes on no tick, whichever clause refuses it.
- **Ticks move with a whole trip.** If a saved edit keeps the number of legs, and moves every date on the tickets by the same number of days, the ticks move by as many, whatever else changed. The page says so, and one *Undo* takes back both. Any other edit leaves ticks on their dates. So does keeping a tried time, which can therefore pay differently from typing it in.
- **A night's tick can change city.** It does so if an edit takes its city out of the trip, on every date, and exactly one city that's new to the trip has a night on the tick's date, after any move. With none or several, it's lost, and waits for its own city: no later edit sends it to a new one.
- **A tick that's lost is kept,** and counts again if its item comes back. If it showed on the trip as booked, a notice names it as the edit is saved or the tried time is kept. The notice stays until it's dismissed, a trip is edited again, or this edit is undone. There's none for ticks that keep their dates and still have an item, even if the trip has moved around them, or for a change to the draft's mealtimes.
- **A night's tick that an older version saved with no city** never gains one. It covers all of its date's nights, so it can cost two, and unticking either clears both.

**It's proved** that an item is provided just when it's ticked or a tick passes to it as above. One tick never costs two meals, or nights in two cities unless it has no city. In an edit, a tick changes its date or its city just as above, and none is dropped, changes its meal, or loses or gains a city. The ticks that are found to be lost are just those that had an item before, and have none after. **Only tests cover** the boxes, the notices, that a reason names the tick that passed, that the page saves an edit in that way, and that a kept time leaves ticks alone.

### Reasons about connections and side trips

- Sections 7 and 8 are cited where they decide a price, even if it comes out the same. A meal cites the connection that it's at or on the way to, or the last one if it's on the leg home. An item in a resumed stay cites the latest absence, once a long-stay clause applies. A meal whose cut changes only because another's price did may leave that one to cite the clause.
- "If it were a stay, this would be day 41" is said of an earlier connection just where unmarking that one alone would change the item's day of the stay, and so its amount or a later meal's, after any maximum. It gives the day that would then show. It isn't said of what only two connections do together, of a change that comes only from another city's rates, or of the item's own connection or a later one.

**Only tests cover** these. They compare what's said with really unmarking each stop, on generated trips.

### The nearest change

- It's sought within 24 hours. Whatever the draft says, another departure moves every leg up to the first stop that isn't a connection, and another return moves every leg after the last. No leg or connection changes its length, and a move goes only as far as the rest of the trip allows.
- Where the page finds no change and a move had to stop short, it says which way and how far that move could go, or that no time fits. While another time is being tried, that's measured from it.

**It's proved** which legs a tried time moves, and that no leg or connection changes its length. Of the search's results, the change is the nearest, and the limit on each side is the furthest move. **Only tests cover** that the search misses no change up to that limit and gets each amount right, that each chart, day and row gives the limit, and that a tried time pays what it would if it were typed in. The search is compared with trying every minute, on generated drafts and trips. Those seldom hit a change that lasts only minutes, so the known kinds have their own tests.

## Limits

- A trip lasts up to 366 days, from 2020 to 2059, among 44 cities. Their clocks come from release 2026f of the tz database, so a later change in the law needs a new build.
- In a window 320 px wide, a rate such as 190.00 is cut short.
- Stet's pages are experimental, and this one has only been tried in Chromium.

## The code

    stet test       # runs the tests
    stet prove      # proves the claims
    stet release    # writes the site to site/dist

| In site/src | What's there |
|-|-|
| rules/ | The rules and their claims. Start at `assess` in statement.stet. |
| rules/promises, whereabouts, encounters, stopovers, cuts and meaning | The descriptions that the claims use. They're never built, and must not call the code that they check. |
| rules/proofs/ | Lemmas. |
| views/ | The views and their styles. |
| state.stet, workspace.stet | What's saved, and undo. |
| The other files | Plain functions that turn a form into a trip, and results into words and layouts. |

Tests are filed by subject. The daily maximum, for one, is tested in rules/maximums.tests, and on the page in views/maximums.tests. Their shared helpers are in rules/journeys.tests, rules/drafts.tests and views/browsing.tests.

The page uses Stet's look, data table, dialogs, tabs, menus, toasts, tooltips, shortcuts, file button, icons and undo. It leaves three parts that might have fitted:

- extra/panes, since the draft and the trips take turns on a phone, and follow each other on paper.
- extra/sortable, since clauses rank by how specific they are, and legs are ordered by their times.
- The combobox, since the cities fit in a select, which can sit inside a sentence.
