import ./clauses { Clause, Cutoff, LongStay, MinimumAway, Rates, Rule }
import ./clock { hours }
import ./drafts { draft_of }
import ./itinerary { Itinerary }
import ./journeys { day, journey, to_sydney, trip_of, via_auckland }

// Each item has a digit of its own, so a day's amount shows which were paid.
pub const digits = Rates { area: :anywhere, breakfast: 1, lunch: 10, dinner: 100, night: 1000 }

pub fn assessed(rules: [Rule], itinerary: Itinerary, provided: List<Tick> = []) -> Statement {
  assess(draft_of(rules.list() + [:rates(digits)]), trip_of(itinerary, provided: provided))
}

pub fn daily(statement: Statement) -> List<Int> {
  statement.days.map(it => it.amount.to_int(:down))
}

fn overnight(leaves: Str, returns: Str) -> Itinerary {
  journey(:ottawa, [
    ("2027-03-13T{leaves}", :toronto, "2027-03-13T12:00"),
    ("2027-03-14T15:00", :ottawa, "2027-03-14T{returns}"),
  ])
}

test "a cutoff has to be beaten, and only matters on the day of departure or return" {
  cutoffs: List<Rule> = [
    :cutoff(Cutoff { end: :departure, scope: :breakfast, time: hours(7) }),
    :cutoff(Cutoff { end: :homecoming, scope: :dinner, time: hours(19) }),
  ]
  expect daily(assessed(cutoffs, overnight("06:59", "19:01"))) == [1111, 111]
  expect daily(assessed(cutoffs, overnight("07:00", "19:00"))) == [1110, 11]
}

test "hours away leave out the hour that the clocks skip" {
  whole: Rule = :minimum_away(MinimumAway { scope: :meals, hours: 35.5, period: :trip })
  expect assessed([], overnight("07:00", "19:30")).minutes_away == hours(35, minutes: 30)
  expect daily(assessed([whole], overnight("07:00", "19:30"))) == [1111, 111]
  expect daily(assessed([whole], overnight("07:00", "19:29"))) == [1000, 0]

  each_day: Rule = :minimum_away(MinimumAway { scope: :meals, hours: 17, period: :day })
  expect daily(assessed([each_day], overnight("07:00", "17:59"))) == [1111, 0]
  expect daily(assessed([each_day], overnight("07:01", "18:00"))) == [1000, 111]
}

test "a lunch that comes round again on the way west is paid once" {
  west = journey(:paris, [
    ("2027-02-01T13:00", :vancouver, "2027-02-01T13:30"),
    ("2027-02-02T10:00", :paris, "2027-02-03T04:00"),
  ])
  statement = assessed([], west)
  expect daily(statement) == [1110, 111, 0]
  expect statement.lines.count(line => line.verdict is :repeat(_)) == 2
}

test "meals that are six hours apart under two dates are paid once" {
  // Tuesday's breakfast and lunch are in the air, and Wednesday's follow six hours after them.
  // Tuesday's dinner is jumped over. Monday's was over before the flight, so it repeats nothing.
  expect daily(assessed([], to_sydney)) == [0, 111, 1100, 111, 0]
}

test "a meal that's barred under its first date can be paid under its second" {
  early: Rule = :cutoff(Cutoff { end: :departure, scope: :lunch, time: hours(11) })
  hop = journey(:honolulu, [
    ("2027-02-01T11:00", :auckland, "2027-02-02T12:00"),
    ("2027-02-03T00:00", :honolulu, "2027-02-02T03:00"),
  ])
  expect daily(assessed([], hop)) == [10, 100, 0]
  expect daily(assessed([early], hop)) == [0, 110, 0]
}

test "two nights in hotels are both paid, though they have one date" {
  statement = assessed([], via_auckland)
  expect statement.amount_on(day("2027-02-05")) == 2111
  expect statement.lodging() == 6000
}

test "a night that belongs to the date before departure gets a day of its own" {
  late = journey(:ottawa, [
    ("2027-02-02T00:30", :montreal, "2027-02-02T02:30"),
    ("2027-02-02T08:00", :ottawa, "2027-02-02T10:00"),
  ])
  expect assessed([], late).days.map(it => it.minutes) == [0, hours(9, minutes: 30)]
  expect daily(assessed([], late)) == [1000, 1]
}

test "a long stay's reduction begins afresh at a second stop, and lasts through the way home" {
  nothing: Rule = :long_stay(LongStay { scope: :everything, from_day: 3, percent: 0 })
  tour = journey(:ottawa, [
    ("2027-02-01T07:00", :toronto, "2027-02-01T08:00"),
    ("2027-02-04T10:30", :montreal, "2027-02-04T12:00"),
    ("2027-02-06T16:00", :ottawa, "2027-02-06T18:00"),
  ])
  expect daily(assessed([nothing], tour)) == [1111, 1111, 0, 1110, 1111, 0]
}

test "a refusal cites the first condition that's failed, and never one that's switched off" {
  late: Rule = :cutoff(Cutoff { end: :departure, scope: :meals, time: hours(7) })
  brief: Rule = :minimum_away(MinimumAway { scope: :breakfast, hours: 99, period: :trip })
  clauses = [Clause { rule: late, is_on: false }, Clause { rule: brief }, Clause { rule: late }]
  sample = trip_of(overnight("07:00", "19:00"))
  verdicts =
    assess(Draft { title: "", clauses }, sample).lines_on(day("2027-03-13")).map(it => it.verdict)
  expect verdicts[..3] == [:barred(1), :barred(2), :barred(2)]
  expect verdicts[3] is :due(_)
}

test "a cutoff refuses what's dated before the day of departure, or after the day of return" {
  leaving: Rule = :cutoff(Cutoff { end: :departure, scope: :lodging, time: hours(23) })
  after_midnight = journey(:ottawa, [
    ("2027-02-02T00:30", :montreal, "2027-02-02T02:30"),
    ("2027-02-03T08:00", :ottawa, "2027-02-03T10:00"),
  ])
  expect daily(assessed([], after_midnight)) == [1000, 1111, 1]
  expect daily(assessed([leaving], after_midnight)) == [0, 1111, 1]

  // Friday's breakfast begins in Tokyo before the flight lands, on Thursday, in Ottawa.
  returning: Rule = :cutoff(Cutoff { end: :homecoming, scope: :breakfast, time: hours(1) })
  tokyo = journey(:ottawa, [
    ("2027-02-01T13:00", :tokyo, "2027-02-02T16:00"),
    ("2027-02-04T18:00", :ottawa, "2027-02-04T16:00"),
  ])
  expect daily(assessed([], tokyo))[3..] == [111, 1]
  expect daily(assessed([returning], tokyo))[3..] == [111, 0]
}
