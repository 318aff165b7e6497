import ./clauses { LongStay, Provision, Rates, Scope }

const base = Clause { rule: :rates(Rates { area: :anywhere, lunch: 20.10, night: 100 }) }
const lunch = Facts { item: :lunch, place: :iqaluit, stay_day: 1, is_provided: false }

fn lunch_rate(area: Area, amount: Amount) -> Clause {
  Clause { rule: :rates(Rates { area, lunch: amount }) }
}

fn long_stay(scope: Scope, from_day: Int, percent: Percent) -> Clause {
  Clause { rule: :long_stay(LongStay { scope, from_day, percent }) }
}

fn provision(scope: Scope, treatment: Treatment) -> Clause {
  Clause { rule: :provision(Provision { scope, treatment }) }
}

test "a city's rate beats its region's, and a rate that's left out falls through" {
  clauses = [lunch_rate(:city(:iqaluit), 50), base, lunch_rate(:region(:territories), 35)]
  expect price_of(clauses, lunch).amount() == 50
  expect price_of(clauses, Facts { ..lunch, place: :inuvik }).amount() == 35
  expect price_of(clauses, Facts { ..lunch, place: :regina }).amount() == 20.10
  expect price_of(clauses, Facts { ..lunch, item: :night }).amount() == 100
  expect price_of(clauses, Facts { ..lunch, item: :dinner }).rate
    == Step { amount: 0, clause: none }
}

test "of two equal clauses the first wins, unless it's switched off" {
  other = lunch_rate(:anywhere, 99)
  expect price_of([base, other], lunch).amount() == 20.10
  expect price_of([Clause { ..base, is_on: false }, other], lunch).amount() == 99
}

test "the latest reduction that has been reached applies, and half a cent is rounded up" {
  clauses = [base, long_stay(:lunch, 31, 75), long_stay(:everything, 32, 50)]
  expect price_of(clauses, Facts { ..lunch, stay_day: 30 }).amount() == 20.10
  expect price_of(clauses, Facts { ..lunch, stay_day: 31 }).amount() == 15.08
  expect price_of(clauses, Facts { ..lunch, stay_day: 32 }).amount() == 10.05
}

test "a provided meal is treated after the reduction for a long stay" {
  given = Facts { ..lunch, stay_day: 2, is_provided: true }
  cases: List<(Treatment, Dollars)> = [
    (:not_paid, 0), (:share(20), 2.01), (:less(4), 6.05), (:less(11), 0), (:in_full, 10.05),
  ]
  for (treatment, paid) in cases {
    clauses = [base, provision(:lunch, treatment), long_stay(:meals, 2, 50)]
    expect price_of(clauses, given).amount() == paid
  }
}

test "a clause about lunch beats one about any meal, and one about dinner doesn't count" {
  given = Facts { ..lunch, is_provided: true }
  both = [base, provision(:meals, :not_paid), provision(:lunch, :less(0.10))]
  expect price_of(both, given).amount() == 20
  expect price_of([base, provision(:dinner, :not_paid)], given).amount() == 20.10
}

test "each scope covers what its name says" {
  expect Scope.all.map(
    scope => Item.all.filter(item => covers(scope, item)).map(it => it.noun).join(" ")
  )
    == [
      "breakfast",
      "lunch",
      "dinner",
      "breakfast lunch dinner",
      "night",
      "breakfast lunch dinner night",
    ]
}

test "of reductions that begin on the same day the narrowest wins, in whatever order they stand" {
  (wide, middling, narrow) =
    (long_stay(:everything, 5, 10), long_stay(:meals, 5, 20), long_stay(:lunch, 5, 30))
  fifth = Facts { ..lunch, stay_day: 5 }
  for clauses in [[base, wide, middling, narrow], [base, narrow, middling, wide]] {
    expect price_of(clauses, fifth).amount() == 6.03
  }

  expect price_of([base, wide, middling], fifth).amount() == 4.02
  expect price_of([base, wide, long_stay(:lodging, 5, 40)], Facts { ..fifth, item: :night })
      .amount()
    == 40
}
