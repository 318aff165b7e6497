// Each kind of clause as a sentence with blanks. `number` goes in the blanks' labels.
import ./fields { AreaField, HoursField, ScopeField, TimeField }
import ../rules/clauses {
  Connection, Cutoff, DailyMaximum, Item, LongStay, MinimumAway, Period, Provision, Rates, Rule,
  SideTrip, Treatment,
}

pub view Sentence(rule: Rule, number: Str, on.change: Rule) {
  match rule {
    :cutoff(terms) => <CutoffSentence
      terms={terms}
      number={number}
      on.change={on.change(:cutoff(value))}
    />
    :minimum_away(terms) => <HoursSentence
      terms={terms}
      number={number}
      on.change={on.change(:minimum_away(value))}
    />
    :rates(terms) => <RatesSentence
      terms={terms}
      number={number}
      on.change={on.change(:rates(value))}
    />
    :long_stay(terms) => <StaySentence
      terms={terms}
      number={number}
      on.change={on.change(:long_stay(value))}
    />
    :provision(terms) => <ProvisionSentence
      terms={terms}
      number={number}
      on.change={on.change(:provision(value))}
    />
    :connection(terms) => <ConnectionSentence
      terms={terms}
      number={number}
      on.change={on.change(:connection(value))}
    />
    :side_trip(terms) => <SideTripSentence
      terms={terms}
      number={number}
      on.change={on.change(:side_trip(value))}
    />
    :daily_maximum(terms) => <MaximumSentence
      terms={terms}
      number={number}
      on.change={on.change(:daily_maximum(value))}
    />
  }
}

view CutoffSentence(terms: Cutoff, number: Str, on.change: Cutoff) {
  "On the day of "
  <select
    class="blank"
    aria-label="Day in {number}"
    value={terms.end}
    on.change={on.change(Cutoff { ..terms, end: value })}
  >
    <option value="departure">"departure"</option>
    <option value="homecoming">"return"</option>
  </select>
  ", pay for "
  <ScopeField
    scope={terms.scope}
    label="Item in {number}"
    on.change={on.change(Cutoff { ..terms, scope: value })}
  />
  " only if the traveller "
  if terms.end == :departure { "leaves before " } else { "gets back after " }
  <TimeField
    minutes={terms.time}
    label="Time in {number}"
    on.change={on.change(Cutoff { ..terms, time: value })}
  />
  "."
}

view HoursSentence(terms: MinimumAway, number: Str, on.change: MinimumAway) {
  "Pay for "
  <ScopeField
    scope={terms.scope}
    label="Item in {number}"
    on.change={on.change(MinimumAway { ..terms, scope: value })}
  />
  " only if the traveller is away for at least "
  <HoursField
    hours={terms.hours}
    label="Hours in {number}"
    on.change={on.change(MinimumAway { ..terms, hours: value })}
  />
  " hours "
  <select
    class="blank"
    aria-label="Period in {number}"
    value={terms.period}
    on.change={on.change(MinimumAway { ..terms, period: value })}
  >
    for period in Period.all { <option value={period.name}>{period.label}</option> }
  </select>
  "."
}

view RatesSentence(terms: Rates, number: Str, on.change: Rates) {
  "In "
  <AreaField
    area={terms.area}
    label="Location in {number}"
    on.change={on.change(Rates { ..terms, area: value })}
  />
  ", pay in dollars:"
  <span class="rates">
    for item in Item.all {
      <label>
        {item.label}
        <input
          class="blank"
          inputmode="decimal"
          placeholder="—"
          aria-label="{item.label} rate in {number}"
          value={terms.of(item)}
          on.change={on.change(terms.setting(item, value))}
        />
      </label>
    }
  </span>
}

view StaySentence(terms: LongStay, number: Str, on.change: LongStay) {
  "From day "
  <input
    class="blank"
    inputmode="numeric"
    aria-label="First day in {number}"
    value={terms.from_day}
    on.change={on.change(LongStay { ..terms, from_day: value })}
  />
  " in one place, pay for "
  <ScopeField
    scope={terms.scope}
    label="Item in {number}"
    on.change={on.change(LongStay { ..terms, scope: value })}
  />
  " at "
  <input
    class="blank"
    inputmode="numeric"
    aria-label="Percentage in {number}"
    value={terms.percent}
    on.change={on.change(LongStay { ..terms, percent: value })}
  />
  "% of the rate."
}

// The choices of treatment, each with the figure that it starts from.
table Choice | label: Str         | treatment: Treatment {
  not_paid   | "nothing"          | :not_paid
  share      | "a share"          | :share(25)
  less       | "a reduced amount" | :less(10)
  in_full    | "in full"          | :in_full
}

table choice_of(treatment: Treatment) -> Choice {
  :not_paid => :not_paid
  :share(_) => :share
  :less(_)  => :less
  :in_full  => :in_full
}

view ProvisionSentence(terms: Provision, number: Str, on.change: Provision) {
  fn treat(treatment: Treatment) { on.change(Provision { ..terms, treatment }) }

  "When "
  <ScopeField
    scope={terms.scope}
    label="Item in {number}"
    on.change={on.change(Provision { ..terms, scope: value })}
  />
  " is provided, pay "
  <select
    class="blank"
    aria-label="Treatment in {number}"
    value={choice_of(terms.treatment)}
    on.change={treat(value.treatment)}
  >
    for choice in Choice.all { <option value={choice.name}>{choice.label}</option> }
  </select>
  if terms.treatment is :share(percent) {
    " of "
    <input
      class="blank"
      inputmode="numeric"
      aria-label="Percentage in {number}"
      value={percent}
      on.change={treat(:share(value))}
    />
    "%"
  } else if terms.treatment is :less(deduction) {
    ", with $"
    <input
      class="blank"
      inputmode="decimal"
      aria-label="Deduction in {number}"
      value={deduction}
      on.change={treat(:less(value))}
    />
    " taken off"
  }
  "."
}

view ConnectionSentence(terms: Connection, number: Str, on.change: Connection) {
  "For "
  <ScopeField
    scope={terms.scope}
    label="Item in {number}"
    on.change={on.change(Connection { ..terms, scope: value })}
  />
  ", a connection of under "
  <HoursField
    hours={terms.hours}
    label="Hours in {number}"
    on.change={on.change(Connection { ..terms, hours: value })}
  />
  " hours counts as travel."
}

view SideTripSentence(terms: SideTrip, number: Str, on.change: SideTrip) {
  "An absence of under "
  <HoursField
    hours={terms.hours}
    label="Hours in {number}"
    on.change={on.change(SideTrip { hours: value })}
  />
  " hours doesn’t end a stay."
}

view MaximumSentence(terms: DailyMaximum, number: Str, on.change: DailyMaximum) {
  "In "
  <AreaField
    area={terms.area}
    label="Location in {number}"
    on.change={on.change(DailyMaximum { ..terms, area: value })}
  />
  ", pay no more than $"
  <input
    class="blank"
    inputmode="decimal"
    aria-label="Maximum in {number}"
    value={terms.amount}
    on.change={on.change(DailyMaximum { ..terms, amount: value })}
  />
  " for one day’s meals."
}
