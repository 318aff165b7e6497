# Travel Allowance Rule Builder

A page for testing draft guidance on meals and lodging before anyone claims under it. It cuts sample trips into local days, judges each meal and night, gives its reasons, and shows the nearest departure or return that would change the payment. It has no server, and saves its work in the browser. The figures that it starts with are made up.

It's written in Stet, whose pages are experimental. It has only been tried in Chromium.

    stet run --watch    # serves it at http://127.0.0.1:8080
    stet test
    stet prove
    stet release        # writes the site to site/dist

## Using it

- **Write the draft** by changing its shaded blanks. Add, delete or switch off clauses about departure and return, hours away, rates by location, long stays, what's provided, connections, side trips and a daily maximum for meals. Each says what difference it makes to the trips.
- **Pick a trip,** or add your own from the times on its tickets, marking the stops that are connections. Tick what was provided. Each reason cites its clause.
- **Tap a chart or drag across it,** or press *Try it* on a day, to see another time. The trip isn't changed unless you keep it.
- **Compare all** lists the trips by their closest call, and measures the draft against a baseline that you set.
- **The second click of a double click or tap** does nothing if something else has come under the pointer. That includes the next row's Delete or Remove stop, and the next time that *Try it* or a chart's button offers. Two quick clicks on Undo undo two steps. A swipe up or down over a chart only scrolls.
- Undo is at the top, with a menu to print the work or save it as a file.
- Tabs share one workspace. A tab that missed another's changes catches up and asks you to try again. If a trip changes while you're editing it, yours is saved as a new trip, with the ticks that it had when you began.

## The rules that it keeps

The middle column is proved for every draft and trip. Where a rule says more than that, the rest is only tested.

| Rule | What's proved | What's only tested |
|-|-|-|
| A trip has just the meals and nights that its legs give it. | Every mealtime and night that comes round on the traveller's clock is judged, under the right date and at the right leg or stop. Nothing else is. Each overlaps the trip in real time. | That each is listed once and in order, which decides which of two repeats is paid. |
| No meal is paid twice. | Two paid breakfasts, lunches or dinners never share a date, and never begin closer in real time than paragraph 1.3 allows. A meal is only refused as a repeat if the same one is already due. | |
| Conditions mean what they say. | A meal or night is refused under section 2 or 3 just when it fails a clause there that's switched on. No cutoff touches the dates between departure and return. | |
| A connection that counts as travel never earns a night, sets a rate or starts a stay. | The rule holds for the meals or nights that the clause covers. A stop counts as travel just when section 7 says so. A meal there has the rates of the next stay, or of the last if there's none. A night is only paid at a stay, at that city's rate. | That a stop stays marked as a connection through edits, copies, files and Undo. |
| A short absence doesn't end a stay. | A stay is resumed just when section 8 says so, through any number of absences, and its days count from the first arrival. The way there is day 1. With no connections and no such clause, each stop is a stay of its own. | |
| The right clause sets each price. | A city's rate beats its region's, and a region's beats the general one. Of the long-stay clauses, the latest day that's been reached wins, and then the narrowest wording. Of those on what's provided, the narrowest wins. Ties go to the first. | Which region each city is in. |
| No date's meals come to more than its maximum. | The rule holds, for the maximum of the city whose rates the date's last due meal has. Just the excess comes off: from dinner, then lunch, then breakfast. Provided meals count in full toward that excess, so a date can be cut though it pays less than its maximum. | |
| A maximum never raises an amount, and never changes lodging. | The rule holds, and the same meals are due with a maximum as without. If no clause in section 9 is switched on, nothing is cut. | |
| A provided meal is handled exactly as its clause says. | The clause is applied, to the cent, to what's left of the meal after any maximum. That never raises it or takes it below zero. A meal is provided just when it's ticked, or a tick passes to it from the same meal that isn't due. A tick on a night at a connection that counts as travel passes to no other. One tick never costs two meals. A night's tick never costs nights in two cities, unless it was saved with no city. | That each meal, and each city's night, has a checkbox of its own, and that a reason names the tick that passed. |
| Ticks keep their place through an edit. | Ticks move just when an edit keeps the number of legs and moves every date on the tickets alike, and then by as many days. None is dropped or changes its meal. No tick loses its city or gains one, so no edit makes a tick that has a city cost nights in two. It changes city just when the edit takes its own out of the trip, and exactly one city that's new to the trip has a night on its date. The ticks that are found to be lost are just those that had a meal or night before, and have none after. | That the page saves an edit in that way, leaves ticks alone when a tried time is kept, and says what moved and what was lost. |
| Hours away are real elapsed time. | A trip's hours are the real time from departure to return. A day's are the real time for which the traveller's clock shows that date. The days add up to the trip, and section 3 goes by these figures. | Turning a ticket's local time into real time. |
| Daily amounts sum to the total. | Each date is listed once, with the sum of its meals and nights, and the total is the sum of the days. Folding days that are alike loses none and repeats none. | The split into meals and lodging, which days are alike enough to fold, and a fold's subtotal. |
| The change that's shown is the nearest. | Only that it's the nearest of those that the search found, and what a tried time moves: the legs up to the first stop that isn't a connection, or those after the last. No leg or connection changes its length. | That the search misses no change and gets each amount right, and that a tried time pays what it would if it were typed in. The search is compared with trying every minute, on generated drafts and trips. Those seldom hit a change that lasts only minutes, so the known kinds have their own tests. |
| The page rules out only the times that it tried. | Only that the limit on each side is the furthest move in the search's results. | That the search leaves no gap up to that limit, and that each chart, day and row gives it. |

Where the proofs stop:

- They end at the amounts, and the clauses that decide them. The reasons, with their citations and what they say would happen otherwise, are only tested. What they say of an earlier connection is compared with unmarking it, on generated trips. Also only tested are the difference that each clause makes, Compare all, the charts, the forms, double clicks and swipes, saving, Undo and all that the page draws. REVIEWS.md has the bugs that have been found there.
- They take each city's offset from UTC on trust. It's tested against the tz database, and against a table written by hand.
- They show that an answer is right if there is one. They don't rule out the page stopping with an error.
- That a trip's legs make a journey with a stop that isn't a connection, that a figure is in range and that no two trips share an id are checked as the page runs, whenever something is entered or a file is opened.

## Settled rules

The brief doesn't give these. Where one has an odd result, that's meant: the page shows what the draft's words do. The amounts are under the sample draft.

- **The traveller's clock changes on arrival.** A date can be short, or last well over 24 hours. A flight home can reach a date that hasn't begun at home, and that date is listed too.
- **A date that's lived twice has one set of meals,** even when the date line makes it 40 hours long. Two real nights in hotels are both paid, though they share a date, and each has its own checkbox.
- **A tick is for one payment.** If the meal or night that's ticked isn't due, the tick passes to the first that's the same under paragraph 1.3 and is due, whose reasons then name it. But a tick on a night at a connection that counts as travel passes to no other, whichever clause refuses that night. A night's tick that was saved with no city, by an older version of the page, keeps none through any edit. It covers all of its date's nights, so it can cost two, and unticking either clears both.
- **A night's tick follows a stop to another city.** When an edit takes its city out of the trip, it goes to that date's night in a city where the trip didn't stop before, if there's exactly one such city. If the whole trip moves, that's the tick's new date. With none or several, it keeps its city and is named as lost, and then waits for that city: no later edit moves it to a new one. It doesn't move while the trip still stops in its city, even on other dates.
- **Ticks move with a whole trip.** When a saved edit keeps the number of legs, and moves every date on the tickets by the same number of days, all of the trip's ticks move by that many days, and the page says so. It doesn't matter whether times, cities or the name changed too. Any other edit, and keeping a tried time, leaves ticks on their dates. So tried times that move every date by a day can pay differently from typing them in, if anything is ticked. One Undo takes back an edit and the move of its ticks together.
- **A tick that loses its meal or night is named,** as an edit is saved or a tried time is kept, if it showed on the trip as booked. The notice stays until it's dismissed, or until the next edit of a trip, or an Undo of this one. The tick is kept, and counts again if its meal or night comes back. Ticks that stay on their dates, and still have a meal or night, get no notice, even if the trip has moved around them. Changing the draft's mealtimes isn't an edit of a trip, and gives no notice.
- **A mealtime that the clock jumps over is still judged,** unless it was over before the trip began.
- **Cutoffs mean just what they say,** by the clocks at home. Leaving at 07:00 isn't leaving before 07:00. A return cutoff applies to every meal of that date, even one that was eaten across the date line: leaving Tokyo at 18:00 on Thursday and landing in Ottawa at 16:00 on Thursday, dinner in Tokyo is refused. A cutoff also refuses what's dated before the day of departure, or after the day of return.
- **A leg has its destination's rates,** and the way home has those of the last stay. Everything is in one currency.
- **Each stop begins a new stay,** even in a city that was visited before, unless section 7 or 8 says otherwise. The local date of arrival is day 1, and the way home counts as part of the last stay.
- **Any stay that touches paragraph 1.2's hours earns a night,** however short it is. Changing planes in Toronto from 00:10 to 01:05 pays $190 if the stop isn't marked.
- **Any stop can be marked as a connection,** but not all of a trip's. A mark stays with its stop through edits, copies, files and Undo. Work that was saved before there were marks has none, and its sections 7 and 8 are empty.
- **A connection counts as travel** for a meal or night when any clause in section 7 that's switched on covers that item, and the stop lasts under its hours in real time. Any other is a stay. The clock changes at every stop, so the same meals are due. For that item:
  - A night there is shown and refused, and makes no other night a repeat. A failed condition in section 2 or 3 is cited first.
  - A meal there, or on a leg to or from it, has the rates of the next stay, as day 1. If there's none, it has the rates and the day count of the last.
  - The stop neither starts nor resumes a stay.
- **A side trip doesn't end a stay** if the traveller arrives in its city again in under the hours of any clause in section 8 that's switched on, in real time since last leaving a stay there. Day 1 is unchanged, so the dates away count too. The legs and the cities in between aren't part of the stay, so dinner on the flight back is day 1. A mealtime that the clock jumps over on landing belongs to the stay. Each absence is judged alone.
- **Sections 7 and 8 are cited where they decide a price,** even if it comes out the same. A meal cites the connection that it's at or on the way to, or the last one if it's on the leg home. An item in a resumed stay cites the latest absence, once a long-stay clause applies. A meal whose cut changes only because another's price did may leave that one to cite the clause.
- **"If it were a stay, this would be day 41"** is said of an earlier connection just where unmarking that one alone would change the item's day of the stay, and so its amount or a later meal's, after any maximum. It gives the day that would then show. It isn't said of what only two connections do together, of a change that comes only from another city's rates, or of the item's own connection or a later one.
- **A date's maximum goes by the city whose rates its dinner has,** or its lunch if no dinner is due, or else its breakfast. A meal that's provided, or has no rate, is still due. Among the clauses in section 9 that are switched on, a city beats its region, and a region beats general. If none applies, that date has no maximum. Section 9 is empty in the sample draft, and in work that was saved before it.
- **The excess over a maximum comes off dinner, then lunch, then breakfast,** and none goes below zero. A long stay doesn't reduce the maximum. Only a meal that's cut cites the clause. The same meals are due, and lodging is never cut.
- **A daily maximum comes before what's provided,** even if that cuts the only meal that the traveller buys. In Iqaluit, at $60 with breakfast and lunch provided, dinner is still cut from $96 to nothing.
- **A price is worked out in order:** the location's rate, a long stay's share, the daily maximum, and then what's provided. So providing one meal changes no other's amount. Half a cent is rounded up at each step. Of two clauses that rank alike, the first wins.
- **Where the draft is silent, the page says so.** With no rate, nothing is paid. With no clause on provision, a provided meal is paid in full.
- **The nearest change is sought within 24 hours.** Whatever the draft says, another departure moves every leg up to the first unmarked stop, and another return moves every leg after the last. No leg or connection changes its length, and a move goes only as far as the rest of the trip allows. Where the page finds no change and a move had to stop short, it says which way and how far that move could go, or that no time fits. During a trial, that's measured from the times being tried.
- **A trip that's given no name** is named for its first stop that isn't marked as a connection. A name that's been saved stays.
- **A trip** lasts up to 366 days, from 2020 to 2059, among 44 cities. Their clocks come from release 2026f of the tz database, so a later change in the law needs a new build.

## The code

| In site/src | |
|-|-|
| rules/ | The rules and their claims. Start at `assess` in statement.stet |
| rules/whereabouts, encounters, stopovers, cuts and meaning | The descriptions that the claims use, in terms of the legs and the clauses. They're never built, and must not call the code that they check |
| rules/proofs/ | Lemmas |
| views/ | The views, each with its styles and its page tests |
| state.stet, workspace.stet | What's saved, and undo |
| The other files | Plain functions that turn results into words and layouts |

It uses Stet's look, data table, dialogs, tabs, menus, toasts, tooltips, shortcuts, file button, icons and undo. It leaves three parts that might have fitted:

- extra/panes, since the draft and the trips take turns on a phone, and follow each other on paper.
- extra/sortable, since clauses rank by how specific they are, and legs are ordered by their times.
- The combobox, since the cities fit in a select, which can sit inside a sentence.
