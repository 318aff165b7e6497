// Puts each verdict into words.
import ./numbering { Paragraph }
import ./recounts { Recount }
import ./rules/clauses { Area, Cutoff, Dollars, Item, MinimumAway, Treatment }
import ./rules/clock { date_of, reading_at }
import ./rules/draft { Draft }
import ./rules/itinerary { Itinerary }
import ./rules/judging { Case, Line }
import ./rules/occasions { Occasion }
import ./rules/pricing { Price, Step }
import ./rules/statement { Statement }
import ./rules/stays { Basis, Resumption, own_stop }
import ./rules/ticks { ticks_passed_to }
import ./rules/trip { Tick, Trip }
import ./tick_report { name_of }
import ./words { clock_time, duration, money, short_date, time_seen_from }

// A reason that's about something the draft leaves unsaid has no paragraph to cite.
pub data Reason { text: Text, paragraph: Paragraph? }

pub type Outcome = paid | reduced | refused | repeated | unsaid | not_met

pub data Ruling { outcome: Outcome, amount: Dollars, reasons: List<Reason> }

// There's a ruling for each time that the item came round on that date, or one that says why it
// never did.
pub fn rulings_on(
  draft: Draft,
  trip: Trip,
  statement: Statement,
  recounts: [Recount],
  date: Int,
  item: Item,
) -> List<Ruling> {
  lines = statement.lines_on(date).filter(line => line.case.occasion.item == item)
  if lines.is_empty() {
    return [
      Ruling {
        outcome: :not_met,
        amount: 0,
        reasons: [why_not_met(draft, trip.itinerary, date, item)],
      },
    ]
  }

  lines.map(line => ruling_of(draft, trip, statement, recounts, line))
}

pub fn ruling_of(
  draft: Draft,
  trip: Trip,
  statement: Statement,
  recounts: [Recount],
  line: Line,
) -> Ruling {
  (outcome, reasons): (Outcome, List<Reason>) = match line.verdict {
    :due(price) => (outcome_of(price), why_priced(draft, trip, statement, recounts, line, price))
    :barred(index) => (:refused, [why_barred(draft, line.case, index)])
    :connecting(index) => (:refused, [why_connecting(draft, trip.itinerary, line.case, index)])
    :repeat(index) =>
      (:repeated, [why_repeated(line.case.occasion, statement.lines[index].case.occasion)])
  }

  Ruling { outcome, amount: line.amount(), reasons }
}

fn outcome_of(price: Price) -> Outcome {
  if price.rate.clause is none { return :unsaid }
  if price.amount() < price.rate.amount { :reduced } else { :paid }
}

fn why_not_met(draft: Draft, itinerary: Itinerary, date: Int, item: Item) -> Reason {
  window = draft.definitions.window(item)
  (from, to) = (clock_time(window.from), clock_time(window.to))
  is_home = itinerary.return_reading() <= reading_at(date, window.from)
  if item == :night {
    text = if is_home {
      "Home for the night."
    } else {
      "Not at a destination between {from} and {to}."
    }

    return Reason { text, paragraph: :nights }
  }

  text = if reading_at(date, window.to) <= itinerary.departure_reading() {
    "Over at {to}, before the trip."
  } else if is_home {
    "Begins at {from}, after the trip."
  } else {
    "Lost to the change of clocks."
  }

  Reason { text, paragraph: :mealtimes }
}

fn why_barred(draft: Draft, case: Case, index: Size) -> Reason {
  text = match draft.clauses[index].rule {
    :cutoff(cutoff) => missed_cutoff(case, cutoff)
    :minimum_away(minimum) => too_few_hours(case, minimum)
    else => panic("only a condition bars anything")
  }

  Reason { text, paragraph: :clause(index) }
}

fn missed_cutoff(case: Case, cutoff: Cutoff) -> Text {
  (verb, reading, side) = match cutoff.end {
    :departure => ("Left", case.absence.departure_reading, "before")
    :homecoming => ("Back", case.absence.return_reading, "after")
  }

  date = case.occasion.date
  limit = time_seen_from(date_of(reading), reading_at(date, cutoff.time))
  "{verb} at {time_seen_from(date, reading)}, not {side} {limit}."
}

fn too_few_hours(case: Case, minimum: MinimumAway) -> Text {
  away = duration(case.absence.minutes_for(minimum))
  "Away {away} {minimum.period.label}, short of {duration(minimum.minutes())}."
}

fn counts_as_travel(draft: Draft, itinerary: Itinerary, stop: Int, index: Size) -> Text {
  :connection(terms) = draft.clauses[index].rule else panic("only that clause makes a stop travel")
  (city, lasts) = (itinerary.legs[stop].to.label, duration(itinerary.minutes_at(stop)))
  "The connection in {city} lasts {lasts}, under {duration(terms.minutes())}, so it counts as travel."
}

fn why_connecting(draft: Draft, itinerary: Itinerary, case: Case, index: Size) -> Reason {
  (stop, basis) = (own_stop(itinerary, case.occasion), case.basis)
  effect = if case.occasion.item == :night {
    "It earns no night."
  } else if basis.stop > stop {
    "This is on the way to {basis.place.label}, and has its rates."
  } else {
    "This is on the way home, as day {basis.stay_day} in {basis.place.label}."
  }

  Reason {
    text: "{counts_as_travel(draft, itinerary, stop, index)} {effect}",
    paragraph: :clause(index),
  }
}

fn why_recounted(draft: Draft, itinerary: Itinerary, recount: Recount) -> Reason {
  cause = counts_as_travel(draft, itinerary, recount.stop, recount.clause)
  Reason {
    text: "{cause} If it were a stay, this would be day {recount.stay_day}.",
    paragraph: :clause(recount.clause),
  }
}

fn why_resumed(draft: Draft, itinerary: Itinerary, basis: Basis, resumed: Resumption) -> Reason {
  :side_trip(terms) =
    draft.clauses[resumed.clause].rule else panic("only that clause resumes a stay")
  (away, limit) =
    (duration(itinerary.minutes_between(resumed.from, basis.stop)), duration(terms.minutes()))
  Reason {
    text: "Away from {basis.place.label} for {away}, under {limit}, so the stay still counts from {short_date(basis.stay.since)}.",
    paragraph: :clause(resumed.clause),
  }
}

fn why_repeated(again: Occasion, first: Occasion) -> Reason {
  text = if again.date == first.date {
    "Comes round again on {again.clock.label} time, and is counted once."
  } else {
    gap = duration((again.opens - first.opens).abs())
    "The same {again.item.noun} as on {short_date(first.date)}, only {gap} apart."
  }

  Reason { text, paragraph: :same_meal }
}

fn why_passed_on(ticked: Tick) -> Reason {
  Reason {
    text: "The {name_of(ticked)} was ticked, and this is the same {ticked.item.noun}.",
    paragraph: :same_meal,
  }
}

fn why_priced(
  draft: Draft,
  trip: Trip,
  statement: Statement,
  recounts: [Recount],
  line: Line,
  price: Price,
) -> List<Reason> {
  (case, itinerary) = (line.case, trip.itinerary)
  var reasons: List<Reason> = [why_rated(draft, case, price.rate)]
  if case.basis.connection is some(index) {
    reasons.push(why_connecting(draft, itinerary, case, index))
  }

  passed_on =
    ticks_passed_to(draft.definitions, trip.provided, statement.lines, case).map(why_passed_on)
  if price.rate.clause is none { return reasons + passed_on }

  reasons += recounts
    .filter(it => it.occasion == case.occasion)
    .map(it => why_recounted(draft, itinerary, it))
  if price.after_stay.clause is some(index) and draft.clauses[index].rule is :long_stay(stay) {
    if case.basis.stay.resumed is some(resumed) {
      reasons.push(why_resumed(draft, itinerary, case.basis, resumed))
    }

    text = "Day {case.basis.stay_day} of the stay, so {stay.percent}% is paid."
    reasons.push(Reason { text, paragraph: :clause(index) })
  }

  if price.after_maximum.clause is some(index) {
    reasons.push(why_cut(draft, statement.lines_on(case.occasion.date), price, index))
  }

  reasons += passed_on
  if price.after_provision.clause is some(index)
      and draft.clauses[index].rule is :provision(given) {
    reasons.push(Reason { text: why_treated(given.treatment), paragraph: :clause(index) })
  } else if case.is_provided {
    reasons.push(Reason { text: "Provided, but no clause says what follows.", paragraph: none })
  }

  reasons
}

fn why_rated(draft: Draft, case: Case, rate: Step) -> Reason {
  if rate.clause is some(index) and draft.clauses[index].rule is :rates(rates) {
    text = "{whereabouts(case)}, at the {area_adjective(rates.area)} rate of {money(rate.amount)}."
    return Reason { text, paragraph: :clause(index) }
  }

  Reason { text: "No clause gives a rate for {case.basis.place.label}.", paragraph: none }
}

fn whereabouts(case: Case) -> Text {
  match case.occasion.setting {
    :staying if case.basis.connection is not none => "Connecting in {case.occasion.clock.label}"
    :staying => "In {case.occasion.clock.label}"
    :travelling => "En route"
    :jumped => "While the clocks jump"
  }
}

fn area_adjective(area: Area) -> Str {
  match area {
    :anywhere => "general"
    :region(region) => region.adjective
    :city(_) => "city"
  }
}

fn why_cut(draft: Draft, same_day: [Line], price: Price, index: Size) -> Reason {
  :daily_maximum(maximum) = draft.clauses[index].rule else panic("only that clause cuts a meal")
  meals = same_day.filter(line => line.is_due() and line.case.occasion.item != :night)
  sum = meals.sum(line => if line.verdict is :due(other) { other.after_stay.amount } else { 0 })
  opening = if meals.any(line => line.case.is_provided) {
    "Before what’s provided, the"
  } else {
    "The"
  }

  limit = match maximum.area {
    :city(city) => "{city.label}’s maximum"
    else => "the {area_adjective(maximum.area)} maximum"
  }

  cut = price.after_stay.amount - price.after_maximum.amount
  Reason {
    text: "{opening} day’s meals come to {money(sum)}, over {limit} of {money(maximum.amount)}, so {money(cut)} comes off.",
    paragraph: :clause(index),
  }
}

fn why_treated(treatment: Treatment) -> Text {
  match treatment {
    :not_paid => "Provided, so nothing is paid."
    :share(percent) => "Provided, so {percent}% is paid."
    :less(deduction) => "Provided, so {money(deduction)} comes off."
    :in_full => "Provided, and still paid in full."
  }
}
