// With every meal and night ticked, each way of saving other times has to account for each tick:
// it still shows, on the date that the rule gives it, or else the page names it.
import test_tabs { BrowserTab, css, open_tab, wait }
import ./browsing { notices, open_with, set_leg, ticked }
import ../rules/journeys { day }
import ../rules/statement { assess }
import ../rules/ticks { tick_for }
import ../rules/trip { Trip }
import ../samples { sample_draft, sample_trips }
import ../words { iso_date, short_date }

with test_tabs

fn with_all_provided(sample: Trip) -> Trip {
  ticks = assess(sample_draft, sample).lines.map(line => tick_for(line.case.occasion))
  Trip { ..sample, provided: Set.of(ticks).keys() }
}

const all_provided = with_all_provided(sample_trips[0])

fn expect_accounted_for(tab: BrowserTab, days_moved: Int) {
  (showing, said) = (ticked(tab), notices(tab).join(" "))
  expect said.contains("ticks moved") == (days_moved != 0)
  var still_showing = 0
  for tick in all_provided.provided {
    date = short_date(tick.date + days_moved)
    city = if tick.item == :night { " in Vancouver" } else { "" }
    shows = showing.has("{tick.item.label} provided on {date}")
    expect shows != said.contains("{tick.item.noun}{city} on {date}")
    still_showing += Int(shows)
  }

  expect showing.size == still_showing
}

test "no saved edit takes a tick out of sight without saying so" {
  set_time_limit(180s)
  (out_by, back_by) = each((0, 0), (7, 7), (-1, -1), (1, 0), (0, -1), (1, 2), (7, 8))
  (out, back) =
    each((("07:10", "10:30"), ("12:05", "18:45")), (("15:00", "18:20"), ("00:30", "07:10")))
  tab = open_with(all_provided)
  tab.click("Edit trip")
  if each(false, true) { open_tab("/").click("Delete trip") }
  (first, last) = (iso_date(day("2027-02-08") + out_by), iso_date(day("2027-02-10") + back_by))
  set_leg(tab, 1, leaves: "{first} {out.0}", arrives: "{first} {out.1}")
  set_leg(tab, 2, leaves: "{last} {back.0}", arrives: "{last} {back.1}")
  tab.click("Save trip")
  expect_accounted_for(tab, if out_by == back_by { out_by } else { 0 })
}

test "nor does keeping a tried time" {
  set_time_limit(120s)
  tab = open_with(all_provided)
  tab.type("{each("Departure", "Return")} time", "{each(0, 11, 23) * 60}")
  tab.click("Keep these times")
  expect_accounted_for(tab, 0)
}

test "a notice of very many ticks fits on a phone, and isn't printed over the trip" {
  set_time_limit(120s)
  tab = open_with(with_all_provided(sample_trips[5]))
  tab.resize(390, 800)
  tab.click("Edit trip")
  set_leg(tab, 2, leaves: "2027-05-04 14:00", arrives: "2027-05-04 17:10")
  tab.click("Save trip")
  expect notices(tab)[0].contains("lunch on Mon 7 Jun")
  wait(1s)
  box = tab.bounding_box(css(".toast"))
  expect box.y >= 0.0 and box.y + box.height <= 800.0
  tab.set_printing(true)
  expect not tab.is_visible(css(".toast"))
}
