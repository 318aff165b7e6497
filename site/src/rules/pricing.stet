// Works out what one meal or night is worth, once it's known to be due. The location's rate is
// reduced for a long stay, then cut to fit its date's maximum, and then treated as provided.
import ./clauses { Amount, Area, Clause, Dollars, Item, Percent, Section, Treatment, covers }
import ./meaning { applies, governs, outranks, rate_for }
import ./places { Place }

pub data Facts { item: Item, place: Place, stay_day: Int, is_provided: Bool }

// What's left after one section of the draft, and the position of the clause that decided it.
pub data Step { amount: Amount, clause: Size? }

pub data Price { rate: Step, after_stay: Step, after_maximum: Step, after_provision: Step }

pub fn Price.amount(self) -> Amount { @after_provision.amount }

fn closeness(area: Area, place: Place) -> Int? {
  match area {
    :anywhere => 0
    :region(region) if region == place.region => 1
    :city(city) if city == place => 2
    else => none
  }
}

// How strongly a clause applies, or none if it doesn't. A city beats its region, a later day of a
// stay beats an earlier one, and otherwise a narrow scope beats a wide one.
fn strength(clause: Clause, section: Section, facts: Facts) -> Int? {
  claim (result is not none) == applies(clause, section, facts)

  if not clause.is_on or clause.section() != section { return none }
  match clause.rule {
    :rates(rates) if rates.of(facts.item) is not none => closeness(rates.area, facts.place)
    :long_stay(stay) if covers(stay.scope, facts.item) and facts.stay_day >= stay.from_day => {
      3 * stay.from_day + stay.scope.narrowness
    }
    :provision(provision) if covers(provision.scope, facts.item) and facts.is_provided => {
      provision.scope.narrowness
    }
    :daily_maximum(maximum) => closeness(maximum.area, facts.place)
    else => none
  }
}

pub fn governing(clauses: [Clause], section: Section, facts: Facts) -> Size? {
  claim if result is some(index) {
    governs(clauses, index, section, facts)
  } else {
    every clause in clauses { not applies(clause, section, facts) }
  }

  var best: Size? = none, best_strength = 0
  for index, clause in clauses {
    invariant if best is some(at) {
      governs(clauses[..index], at, section, facts)
        and (every earlier in clauses[..index] {
          (strength(earlier, section, facts) else best_strength) <= best_strength
        })
        and strength(clauses[at], section, facts) == best_strength
    } else {
      every earlier in clauses[..index] { not applies(earlier, section, facts) }
    }

    found = strength(clause, section, facts) else continue
    if best is none or found > best_strength { (best, best_strength) = (some(index), found) }
  }

  best
}

// Half a cent is rounded up.
fn share_of(amount: Amount, percent: Percent) -> Amount {
  claim -50 < result.units * 100 - amount.units * percent <= 50
  claim result <= amount

  Dollars.units((amount.units * percent + 50) / 100)
}

fn treat(amount: Amount, treatment: Treatment) -> Amount {
  match treatment {
    :not_paid => 0
    :share(percent) => share_of(amount, percent)
    :less(deduction) => if deduction < amount { amount - deduction } else { 0 }
    :in_full => amount
  }
}

// Applies the clause that governs in one section. Without one, the amount is left as it was.
fn apply(clauses: [Clause], section: Section, facts: Facts, amount: Amount) -> Step {
  index = governing(clauses, section, facts) else return Step { amount, clause: none }
  after: Amount = match clauses[index].rule {
    :rates(rates) => rates.of(facts.item) else panic("a clause with no rate doesn't apply")
    :long_stay(stay) => share_of(amount, stay.percent)
    :provision(provision) => treat(amount, provision.treatment)
    :cutoff(_) | :minimum_away(_) | :connection(_) | :side_trip(_) | :daily_maximum(_) =>
      panic("only a clause about one item's price is applied here")
  }

  Step { amount: after, clause: index }
}

// Whether `paid` is `percent` of `amount`, to the nearest cent.
spec fn is_share(paid: Dollars, amount: Dollars, percent: Int) -> Bool {
  -50 < paid.units * 100 - amount.units * percent <= 50
}

// Whether `step` is just what a section says should become of `before`.
spec fn follows(
  clauses: [Clause],
  section: Section,
  facts: Facts,
  before: Dollars,
  step: Step,
) -> Bool {
  index = step.clause
    else return step.amount == before
      and every clause in clauses { not applies(clause, section, facts) }

  governs(clauses, index, section, facts) and match clauses[index].rule {
    :rates(rates) => rate_for(rates, facts.item) == step.amount
    :long_stay(stay) => is_share(step.amount, before, stay.percent)
    :provision(provision) => match provision.treatment {
      :not_paid => step.amount == 0
      :share(percent) => is_share(step.amount, before, percent)
      :less(deduction) => step.amount.units == max(0, before.units - deduction.units)
      :in_full => step.amount == before
    }
    else => false
  }
}

// How much a maximum cuts depends on the date's other meals, so that's claimed in maximums.stet.
pub spec fn is_right_price(clauses: [Clause], facts: Facts, price: Price) -> Bool {
  follows(clauses, :rates, facts, 0, price.rate)
    and follows(clauses, :long_stays, facts, price.rate.amount, price.after_stay)
    and price.after_maximum.amount <= price.after_stay.amount
    and follows(clauses, :provisions, facts, price.after_maximum.amount, price.after_provision)
}

pub spec fn is_uncut(price: Price) -> Bool {
  price.after_maximum.amount == price.after_stay.amount and price.after_maximum.clause is none
}

// The price of an item on a date that has no maximum.
pub fn price_of(clauses: [Clause], facts: Facts) -> Price {
  claim is_right_price(clauses, facts, result) and is_uncut(result)

  // Nobody owes money or gains any by a long stay or a provided meal, and nobody loses any for a
  // meal that they weren't given.
  claim 0 <= result.amount() <= result.after_stay.amount <= result.rate.amount
  claim if not facts.is_provided { result.amount() == result.after_stay.amount }

  rate = apply(clauses, :rates, facts, 0)
  after_stay = apply(clauses, :long_stays, facts, rate.amount)
  after_provision = apply(clauses, :provisions, facts, after_stay.amount)
  Price { rate, after_stay, after_maximum: Step { ..after_stay, clause: none }, after_provision }
}

// What a price becomes when a maximum leaves only `room` for it.
pub fn cut_to(clauses: [Clause], facts: Facts, price: Price, room: Step) -> Price {
  claim result.rate == price.rate
    and result.after_stay == price.after_stay
    and result.after_maximum == room
  claim if is_right_price(clauses, facts, price) and room.amount <= price.after_stay.amount {
    is_right_price(clauses, facts, result)
  }

  Price {
    ..price,
    after_maximum: room,
    after_provision: apply(clauses, :provisions, facts, room.amount),
  }
}
