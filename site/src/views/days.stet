// A trip's days, and their sum.
import ./day_card { DayCard }
import ../advice { no_change_to_day }
import ../findings { Findings }
import ../ledger { Entry, ledger_of }
import ../rules/cliffs { Cliff, Plateau }
import ../rules/statement { Statement }
import ../words { money, short_date }

pub view Days(findings: Findings, as_booked: Statement, plateaus: [Plateau], on.pick: Cliff) {
  var should_fold = true

  live no_change = no_change_to_day(plateaus)

  <header tabindex="-1">
    <h3>"Day by day"</h3>
    if not @should_fold {
      <button class="small ghost" on.click={@should_fold = true}>"Fold days that are alike"</button>
    }
  </header>
  for entry in ledger_of(findings, plateaus, @should_fold) key entry.day.date {
    <DayCard
      findings={findings}
      day={entry.day}
      as_booked={as_booked.amount_on(entry.day.date)}
      cliff={entry.cliff}
      if_no_cliff={@no_change}
      on.pick={on.pick(value)}
    />
    <Folded entry={entry} on.unfold={@should_fold = false}/>
  }
  <p class="sum">
    <span>"Total for {findings.statement.days.size.with_noun("day", "days")}"</span>
    <strong>{money(findings.statement.total)}</strong>
  </p>
}

view Folded(entry: Entry, on.unfold) {
  last = entry.folded.last() else return

  <div class="folded">
    <p><b>"{entry.folded.size} more days like it"</b> ", to {short_date(last.date)}"</p>
    <button
      class="small ghost"
      aria-label="Show every day to {short_date(last.date)}"
      on.click={on.unfold()}
    >
      "Show every day"
    </button>
    <strong>{money(entry.folded_amount())}</strong>
  </div>
}
