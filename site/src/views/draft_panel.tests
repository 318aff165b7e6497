import test_tabs { BrowserTab, css, open_tab }
import ./browsing { enter, totals }

with test_tabs

fn open_wide() -> BrowserTab {
  tab = open_tab("/")
  tab.resize(1400, 900)
  tab
}

test "each blank of a cutoff changes what's paid" {
  tab = open_wide()
  enter(tab, "Time in 2.1", "715")
  expect tab.value("Time in 2.1") == "07:15" and totals(tab)[0] == "$705.00"
  expect tab.texts(css(".nearest"))[0] == "Nearest change: Leave 5 min later, at 07:15 −$25.00"
  tab.type("Item in 2.4", "a meal")
  expect totals(tab)[0] == "$672.00"
  tab.type("Day in 2.4", "departure")
  expect totals(tab)[0] == "$762.00"
}

test "each blank of an hours clause changes what's paid" {
  tab = open_wide()
  enter(tab, "Hours in 3.2", "11.6")
  expect totals(tab)[2] == "$272.00"
  tab.type("Period in 3.2", "on that day")
  expect totals(tab)[2] == "$82.00"
  tab.type("Item in 3.2", "dinner")
  expect totals(tab)[2] == "$215.00"
}

test "a rate can be changed, moved to another place, or left to a wider one" {
  tab = open_wide()
  enter(tab, "Dinner rate in 4.4", "60.25")
  expect totals(tab)[0] == "$686.50"
  enter(tab, "Night rate in 4.4", "")
  expect totals(tab)[0] == "$586.50"
  tab.type("Location in 4.4", "other countries")
  expect totals(tab)[0] == "$580.00" and totals(tab)[3] == "$880.50"
  enter(tab, "Breakfast rate in 4.4", "1")
  enter(tab, "Lunch rate in 4.4", "2")
  tab.reload()
  expect tab.value("Breakfast rate in 4.4") == "1.00" and totals(tab)[3] == "$649.50"
}

test "a long stay's day, share and items can be changed" {
  tab = open_wide()
  enter(tab, "First day in 5.1", "36")
  expect totals(tab)[5] == "$16,434.00"
  enter(tab, "Percentage in 5.1", "50")
  expect totals(tab)[5] == "$16,416.00"
  tab.type("Item in 5.1", "lunch")
  expect totals(tab)[5] == "$16,432.00"
}

test "a provided breakfast is paid just as its clause says" {
  tab = open_wide()
  enter(tab, "Percentage in 6.2", "50")
  expect totals(tab)[0] == "$687.50"
  tab.type("Treatment in 6.2", "a reduced amount")
  enter(tab, "Deduction in 6.2", "7")
  expect totals(tab)[0] == "$693.00"
  tab.type("Treatment in 6.2", "in full")
  expect totals(tab)[0] == "$700.00"
  tab.type("Item in 6.2", "lunch")
  expect totals(tab)[0] == "$703.00"
}

test "the definitions decide which meals come up, and which are the same" {
  tab = open_wide()
  enter(tab, "Hours in 1.3", "6")
  expect totals(tab)[4] == "$1,215.00"
  enter(tab, "Dinner ends", "20:00")
  expect totals(tab)[2] == "$25.00"
  enter(tab, "Breakfast begins", "8:40")
  expect totals(tab)[2] == "$0.00"
}

test "a night can end as late as noon, and no later" {
  tab = open_wide()
  enter(tab, "Night ends", "12:01")
  expect tab.is_visible("Night has to end at least 30 minutes after it begins, and by noon.")
  expect tab.value("Night ends") == "05:00" and totals(tab)[0] == "$680.00"

  // Arriving in Vancouver at 10:30 now earns the night before.
  enter(tab, "Night ends", "12:00")
  expect tab.value("Night ends") == "12:00" and totals(tab)[0] == "$920.00"
}

test "the draft's title is trimmed, is one step to undo, and has a hint when it's empty" {
  tab = open_wide()
  title = "Title of the draft"
  enter(tab, title, "  Spring draft ")
  expect tab.value(title) == "Spring draft"
  tab.click("Undo")
  expect tab.value(title) == "Meals and lodging on government travel" and tab.is_disabled("Undo")
  enter(tab, title, "")
  expect tab.value(title) == "" and tab.attribute(title, "placeholder") == "Untitled guidance"
}

test "a clause can be switched off, deleted and added, and the rest are renumbered" {
  tab = open_wide()
  tab.click("Apply 2.1")
  expect totals(tab)[0] == "$705.00"
  tab.click("Delete 2.1")
  expect tab.value("Time in 2.1") == "12:00" and tab.is_checked("Apply 2.1")
  expect tab.is_visible("Back at 18:45, not after 19:00. §2.3")
  tab.click("Add a clause to Departure and return")
  tab.reload()
  expect tab.value("Time in 2.4") == "18:00" and totals(tab)[2] == "$25.00"
}

test "an entry that makes no sense is turned down with a reason, and changes nothing" {
  tab = open_wide()
  before = totals(tab)
  enter(tab, "Time in 2.1", "7 pm")
  expect tab.is_visible("“7 pm” isn’t a time. Use the 24-hour clock, as in 18:30.")
  enter(tab, "Lunch ends", "10:00")
  expect tab.is_visible("Lunch has to end at least 30 minutes after it begins.")
  expect tab.value("Time in 2.1") == "07:00" and tab.value("Lunch ends") == "14:00"
  for (label, text) in [
    ("Percentage in 5.1", "150"), ("Night rate in 4.4", "-5"), ("Hours in 3.1", ""),
  ] {
    was = tab.value(label)
    tab.type(label, text)
    tab.press("tab")
    expect tab.value(label) == was
  }

  expect totals(tab) == before
}

test "each clause says what difference it makes, whether it's on or off" {
  tab = open_wide()
  expect tab.texts(css(".effect"))[..2]
    == ["Changes 2 trips, by −$50.00 in all.", "Makes no difference to any sample trip."]

  // Two nights in Vancouver are paid at $240 and not $190.
  expect tab.texts(css(".effect"))[9] == "Changes 1 trip, by +$100.00."
  tab.click("Apply 4.4")
  expect tab.texts(css(".effect"))[9] == "Would change 1 trip, by +$100.00."
}

test "a citation leads to its clause, and a clause lights up its citations" {
  tab = open_wide()
  tab.click("§2.4")
  expect tab.texts(css(".highlighted .paragraph-number")) == ["2.4"]
  expect tab.is_focused(css(".paragraph.highlighted"))
  tab.focus("Night rate in 4.4")
  expect tab.texts(css(".citation.highlighted")) == ["§4.4", "§4.4"]
}

test "on a phone, a citation switches to the draft" {
  tab = open_tab("/")
  tab.resize(390, 800)
  expect not tab.is_visible("Time in 2.4") and not tab.overflows_horizontally(css("html"))
  tab.click("§2.4")
  expect tab.is_visible("Time in 2.4") and not tab.overflows_horizontally(css("html"))
  expect tab.is_focused(css(".paragraph.highlighted"))
  tab.click("Trips")
  expect tab.is_visible("§2.4")
}

test "a rate that's moved to a city applies there alone" {
  tab = open_wide()
  tab.type("Location in 4.3", "Montréal")

  // Montréal's lunch is now $40, and Vancouver's is still the provincial $28.
  expect totals(tab)[..2] == ["$680.00", "$40.00"]
}
