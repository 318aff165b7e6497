// Ticking what was provided, as the officer sees it. edited_ticks.tests has what an edit then does.
import test_tabs { css, open_tab }
import ./browsing { nights, open_journey, open_with, ruled, total, totals }
import ../rules/journeys { day, through_calgary, trip_of, via_auckland }
import ../rules/trip { Tick }

with test_tabs

test "ticking a meal as provided changes its day and the total, and is kept" {
  tab = open_tab("/")
  tab.click("Dinner provided on Tue 9 Feb")
  tab.click("Breakfast provided on Wed 10 Feb")
  tab.reload()
  expect tab.texts(css(".day-amount")) == ["$325.00", "$265.00", "$53.00"]
  expect totals(tab)[0] == "$643.00"
  expect tab.is_checked("Dinner provided on Tue 9 Feb")
}

test "two nights that share a date are ticked separately" {
  tab = open_journey(via_auckland)
  expect nights(tab, "Fri 5 Feb") == ["$260.00", "$260.00"]
  expect tab.count(css(`[aria-label="Fri 5 Feb"] .item:last-child input`)) == 2
  tab.click("Night provided in Honolulu on Fri 5 Feb")
  expect nights(tab, "Fri 5 Feb") == ["$260.00", "$0.00"]
  tab.click("Night provided in Auckland on Fri 5 Feb")
  tab.click("Night provided in Honolulu on Fri 5 Feb")
  tab.reload()
  expect nights(tab, "Fri 5 Feb") == ["$0.00", "$260.00"]
  expect tab.is_checked("Night provided in Auckland on Fri 5 Feb")
  expect not tab.is_checked("Night provided in Honolulu on Fri 5 Feb")
}

test "a night's tick that was saved without a city still counts, and can be taken off" {
  tab = open_with(trip_of(via_auckland, provided: [Tick { date: day("2027-02-05"), item: :night }]))
  expect nights(tab, "Fri 5 Feb") == ["$0.00", "$0.00"]
  expect tab.is_checked("Night provided in Honolulu on Fri 5 Feb")
  tab.click("Night provided in Auckland on Fri 5 Feb")
  expect nights(tab, "Fri 5 Feb") == ["$260.00", "$260.00"]
}

test "a tick on a connection's night takes away no other" {
  tab = open_journey(through_calgary)
  tab.click("Night provided in Calgary on Mon 2 Jun")
  expect ruled(tab, "Mon 2 Jun", :night)[2..]
    == ["$240.00", "In Vancouver, at the city rate of $240.00. §4.4"]
  expect total(tab) == "$700.00"
}

test "a night that a tick passes to says which night was ticked" {
  tab = open_journey(through_calgary)
  tab.click("Night provided in Vancouver on Mon 2 Jun")
  expect total(tab) == "$460.00"
  tab.click("Apply 7.1")
  expect ruled(tab, "Mon 2 Jun", :night)[..4] == [
    "$0.00",
    "In Calgary, at the provincial rate of $190.00. §4.2",
    "The night in Vancouver on Mon 2 Jun was ticked, and this is the same night. §1.3",
    "Provided, so nothing is paid. §6.1",
  ]
  expect total(tab) == "$460.00"
}
