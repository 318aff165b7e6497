import json
import test_tabs { BrowserTab, css, open_tab }
import ../rules/journeys { journey }
import ../rules/trip { Trip }
import ../workspace { Workspace, sample_workspace }

with test_tabs

// Friday night is slept in Auckland, and again in Honolulu.
const pacific = Trip {
  id: 1,
  name: "Pacific",
  itinerary: journey(:vancouver, [
    ("2027-02-01T20:00", :auckland, "2027-02-03T06:00"),
    ("2027-02-06T10:00", :honolulu, "2027-02-05T20:00"),
    ("2027-02-08T10:00", :vancouver, "2027-02-08T19:00"),
  ]),
}

fn open_with(sample: Trip) -> BrowserTab {
  tab = open_tab("/")
  saved = Workspace { ..sample_workspace, trips: [sample] }
  tab.store(:local, "travel-allowances", json.encode(saved))
  tab
}

fn friday_nights(tab: BrowserTab) -> List<Text> {
  tab.texts(css(`[aria-label="Fri 5 Feb"] .item:last-child .amount`))
}

test "two nights that share a date are ticked separately" {
  tab = open_with(pacific)
  expect friday_nights(tab) == ["$260.00", "$260.00"]
  expect tab.count(css(`[aria-label="Fri 5 Feb"] .item:last-child input`)) == 2
  tab.click("Night provided in Honolulu on Fri 5 Feb")
  expect friday_nights(tab) == ["$260.00", "$0.00"]
  tab.click("Night provided in Auckland on Fri 5 Feb")
  tab.click("Night provided in Honolulu on Fri 5 Feb")
  tab.reload()
  expect friday_nights(tab) == ["$0.00", "$260.00"]
  expect tab.is_checked("Night provided in Auckland on Fri 5 Feb")
  expect not tab.is_checked("Night provided in Honolulu on Fri 5 Feb")
}
