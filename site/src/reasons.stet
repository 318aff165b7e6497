// Puts each verdict into words.
import ./findings { Findings }
import ./numbering { Paragraph }
import ./recounts { Recount }
import ./rules/clauses { Area, Cutoff, Dollars, Item, MinimumAway, Treatment }
import ./rules/clock { date_of, reading_at }
import ./rules/draft { Draft }
import ./rules/itinerary { Itinerary }
import ./rules/judging { Case, Line }
import ./rules/occasions { Occasion }
import ./rules/pricing { Price, Step }
import ./rules/stays { Basis, Resumption, own_stop }
import ./rules/ticks { ticks_passed_to }
import ./rules/trip { Tick }
import ./tick_report { name_of }
import ./words { clock_time, duration, money, short_date, time_seen_from }

// A reason that's about something the draft leaves unsaid has no paragraph to cite.
pub data Reason { text: Text, paragraph: Paragraph? }

pub type Outcome = paid | reduced | refused | repeated | unsaid | not_met

pub data Ruling { outcome: Outcome, amount: Dollars, reasons: List<Reason> }

// There's a ruling for each time that the item came round on that date, or one that says why it
// never did.
pub fn rulings_on(findings: Findings, date: Int, item: Item) -> List<Ruling> {
  lines = findings.statement.lines_on(date).filter(line => line.case.occasion.item == item)
  if lines.is_empty() {
    reason = why_not_met(findings.draft, findings.trip.itinerary, date, item)
    return [Ruling { outcome: :not_met, amount: 0, reasons: [reason] }]
  }

  lines.map(line => ruling_of(findings, line))
}

fn ruling_of(findings: Findings, line: Line) -> Ruling {
  (outcome, reasons): (Outcome, List<Reason>) = match line.verdict {
    :due(price) => (outcome_of(price), why_priced(findings, line.case, price))
    :barred(index) => (:refused, [why_barred(findings.draft, line.case, index)])
    :connecting(index) => (:refused, [why_connecting(findings, line.case, index)])
    :repeat(index) => {
      first = findings.statement.lines[index].case.occasion
      (:repeated, [why_repeated(line.case.occasion, first)])
    }
  }

  Ruling { outcome, amount: line.amount(), reasons }
}

// With no rate nothing is paid, whatever else the draft says, so no other clause on price is cited.
fn has_rate(price: Price) -> Bool { price.rate.clause is not none }

fn outcome_of(price: Price) -> Outcome {
  if not has_rate(price) { return :unsaid }
  if price.amount() < price.rate.amount { :reduced } else { :paid }
}

fn why_not_met(draft: Draft, itinerary: Itinerary, date: Int, item: Item) -> Reason {
  window = draft.definitions.window(item)
  (from, to) = (clock_time(window.from), clock_time(window.to))
  is_home = itinerary.return_reading() <= reading_at(date, window.from)
  if item == :night {
    text = if is_home {
      "Home for the night."
    } else {
      "Not at a destination between {from} and {to}."
    }

    return Reason { text, paragraph: :nights }
  }

  text = if reading_at(date, window.to) <= itinerary.departure_reading() {
    "Over at {to}, before the trip."
  } else if is_home {
    "Begins at {from}, after the trip."
  } else {
    "Lost to the change of clocks."
  }

  Reason { text, paragraph: :mealtimes }
}

fn why_barred(draft: Draft, case: Case, index: Size) -> Reason {
  text = match draft.clauses[index].rule {
    :cutoff(cutoff) => missed_cutoff(case, cutoff)
    :minimum_away(minimum) => too_few_hours(case, minimum)
    else => panic("only a condition bars anything")
  }

  Reason { text, paragraph: :clause(index) }
}

fn missed_cutoff(case: Case, cutoff: Cutoff) -> Text {
  (verb, reading, side) = match cutoff.end {
    :departure => ("Left", case.absence.departure_reading, "before")
    :homecoming => ("Back", case.absence.return_reading, "after")
  }

  date = case.occasion.date
  limit = time_seen_from(date_of(reading), reading_at(date, cutoff.time))
  "{verb} at {time_seen_from(date, reading)}, not {side} {limit}."
}

fn too_few_hours(case: Case, minimum: MinimumAway) -> Text {
  away = duration(case.absence.minutes_for(minimum))
  "Away {away} {minimum.period.label}, short of {duration(minimum.minutes())}."
}

fn counts_as_travel(findings: Findings, stop: Int, index: Size) -> Text {
  (draft, itinerary) = (findings.draft, findings.trip.itinerary)
  :connection(terms) = draft.clauses[index].rule else panic("only that clause makes a stop travel")
  (city, lasts) = (itinerary.legs[stop].to.label, duration(itinerary.minutes_at(stop)))
  "The connection in {city} lasts {lasts}, under {duration(terms.minutes())}, so it counts as travel."
}

fn why_connecting(findings: Findings, case: Case, index: Size) -> Reason {
  (stop, basis) = (own_stop(findings.trip.itinerary, case.occasion), case.basis)
  effect = if case.occasion.item == :night {
    "It earns no night."
  } else if basis.stop > stop {
    "This is on the way to {basis.place.label}, and has its rates."
  } else {
    "This is on the way home, as day {basis.stay_day} in {basis.place.label}."
  }

  Reason { text: "{counts_as_travel(findings, stop, index)} {effect}", paragraph: :clause(index) }
}

fn why_recounted(findings: Findings, recount: Recount) -> Reason {
  cause = counts_as_travel(findings, recount.stop, recount.clause)
  Reason {
    text: "{cause} If it were a stay, this would be day {recount.stay_day}.",
    paragraph: :clause(recount.clause),
  }
}

fn why_resumed(findings: Findings, basis: Basis, resumed: Resumption) -> Reason {
  (draft, itinerary) = (findings.draft, findings.trip.itinerary)
  :side_trip(terms) =
    draft.clauses[resumed.clause].rule else panic("only that clause resumes a stay")
  (away, limit) =
    (duration(itinerary.minutes_between(resumed.from, basis.stop)), duration(terms.minutes()))
  Reason {
    text: "Away from {basis.place.label} for {away}, under {limit}, so the stay still counts from {short_date(basis.stay.since)}.",
    paragraph: :clause(resumed.clause),
  }
}

fn why_repeated(again: Occasion, first: Occasion) -> Reason {
  text = if again.date == first.date {
    "Comes round again on {again.clock.label} time, and is counted once."
  } else {
    gap = duration((again.opens - first.opens).abs())
    "The same {again.item.noun} as on {short_date(first.date)}, only {gap} apart."
  }

  Reason { text, paragraph: :same_meal }
}

fn why_passed_on(ticked: Tick) -> Reason {
  Reason {
    text: "The {name_of(ticked)} was ticked, and this is the same {ticked.item.noun}.",
    paragraph: :same_meal,
  }
}

// The reasons come in the order in which a price is worked out.
fn why_priced(findings: Findings, case: Case, price: Price) -> List<Reason> {
  about_rate(findings, case, price)
    + about_stay(findings, case, price)
    + about_maximum(findings, case, price)
    + about_provision(findings, case, price)
}

// The rate, and the connection that decided whose it is.
fn about_rate(findings: Findings, case: Case, price: Price) -> List<Reason> {
  rated = why_rated(findings.draft, case, price.rate)
  index = case.basis.connection else return [rated]
  [rated, why_connecting(findings, case, index)]
}

// What decided the day of the stay, and the share that's paid on that day.
fn about_stay(findings: Findings, case: Case, price: Price) -> List<Reason> {
  if not has_rate(price) { return [] }
  var reasons = findings.recounts
    .filter(it => it.occasion == case.occasion)
    .map(it => why_recounted(findings, it))
  if price.after_stay.clause is some(index)
      and findings.draft.clauses[index].rule is :long_stay(stay) {
    if case.basis.stay.resumed is some(resumed) {
      reasons.push(why_resumed(findings, case.basis, resumed))
    }

    text = "Day {case.basis.stay_day} of the stay, so {stay.percent}% is paid."
    reasons.push(Reason { text, paragraph: :clause(index) })
  }

  reasons
}

fn about_maximum(findings: Findings, case: Case, price: Price) -> List<Reason> {
  index = price.after_maximum.clause else return []
  [why_cut(findings.draft, findings.statement.lines_on(case.occasion.date), price, index)]
}

// Any tick that passed here from another meal or night, and what follows from being provided.
fn about_provision(findings: Findings, case: Case, price: Price) -> List<Reason> {
  if not case.is_provided { return [] }
  var reasons = ticks_passed_to(
    findings.draft.definitions, findings.trip.provided, findings.statement.lines, case,
  ).map(why_passed_on)
  if has_rate(price) {
    reasons.push(why_provided(findings.draft, price.after_provision))
  }

  reasons
}

fn why_rated(draft: Draft, case: Case, rate: Step) -> Reason {
  if rate.clause is some(index) and draft.clauses[index].rule is :rates(rates) {
    text = "{whereabouts(case)}, at the {area_adjective(rates.area)} rate of {money(rate.amount)}."
    return Reason { text, paragraph: :clause(index) }
  }

  Reason { text: "No clause gives a rate for {case.basis.place.label}.", paragraph: none }
}

fn whereabouts(case: Case) -> Text {
  match case.occasion.setting {
    :staying if case.basis.connection is not none => "Connecting in {case.occasion.clock.label}"
    :staying => "In {case.occasion.clock.label}"
    :travelling => "En route"
    :jumped => "While the clocks jump"
  }
}

fn area_adjective(area: Area) -> Str {
  match area {
    :anywhere => "general"
    :region(region) => region.adjective
    :city(_) => "city"
  }
}

fn why_cut(draft: Draft, same_day: [Line], price: Price, index: Size) -> Reason {
  :daily_maximum(maximum) = draft.clauses[index].rule else panic("only that clause cuts a meal")
  meals = same_day.filter(line => line.is_due() and line.case.occasion.item != :night)
  sum = meals.sum(line => if line.verdict is :due(other) { other.after_stay.amount } else { 0 })
  opening = if meals.any(line => line.case.is_provided) {
    "Before what’s provided, the"
  } else {
    "The"
  }

  limit = match maximum.area {
    :city(city) => "{city.label}’s maximum"
    else => "the {area_adjective(maximum.area)} maximum"
  }

  cut = price.after_stay.amount - price.after_maximum.amount
  Reason {
    text: "{opening} day’s meals come to {money(sum)}, over {limit} of {money(maximum.amount)}, so {money(cut)} comes off.",
    paragraph: :clause(index),
  }
}

fn why_provided(draft: Draft, step: Step) -> Reason {
  if step.clause is some(index) and draft.clauses[index].rule is :provision(given) {
    return Reason { text: why_treated(given.treatment), paragraph: :clause(index) }
  }

  Reason { text: "Provided, but no clause says what follows.", paragraph: none }
}

fn why_treated(treatment: Treatment) -> Text {
  match treatment {
    :not_paid => "Provided, so nothing is paid."
    :share(percent) => "Provided, so {percent}% is paid."
    :less(deduction) => "Provided, so {money(deduction)} comes off."
    :in_full => "Provided, and still paid in full."
  }
}
