import test_tabs { css }
import ./browsing { open_sample }

with test_tabs

test "a long stay folds its like days, and what's shown still adds up" {
  tab = open_sample("Five weeks in Iqaluit")

  // The days on each side of the reduction are shown, since another day of arrival would move it.
  expect tab.texts(css(".day h4"))
    == ["Mon 3 May", "Tue 4 May", "Tue 1 Jun", "Wed 2 Jun", "Thu 3 Jun", "Sun 6 Jun", "Mon 7 Jun"]
  expect tab.texts(css(".nearest"))[2]
    == "Nearest change: Leave 10 h 6 min earlier, at 20:44 on Sun −$117.00"
  expect tab.texts(css(".day-amount"))
    == ["$468.00", "$468.00", "$468.00", "$351.00", "$351.00", "$351.00", "$54.00"]
  expect tab.texts(css(".folded p"))
    == ["27 more days like it, to Mon 31 May", "2 more days like it, to Sat 5 Jun"]
  expect tab.texts(css(".folded strong")) == ["$12,636.00", "$702.00"]
  expect tab.texts(css(".sum")) == ["Total for 36 days $15,849.00"]
}

test "a day that's made to differ isn't folded away" {
  tab = open_sample("Five weeks in Iqaluit")
  tab.click("Show every day to Mon 31 May")
  expect tab.count(css(".day")) == 36
  tab.click("Night provided on Thu 20 May")
  tab.click("Fold days that are alike")
  expect tab.texts(css(".day h4"))[1..4] == ["Tue 4 May", "Thu 20 May", "Fri 21 May"]
  expect tab.texts(css(".day-amount"))[2] == "$168.00"
}
