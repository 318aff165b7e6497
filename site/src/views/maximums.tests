// Section 9, as the officer sees it.
import test_tabs { BrowserTab, css, open_tab }
import ./browsing { enter, open_file }

with test_tabs

// The samples, in the file that the page saved before it had section 9.
const saved_before_maximums: [u8] = embed "saved_before_maximums.json"

const totals_without_maximum: List<Text> = [
  "$680.00", "$28.00", "$82.00", "$910.00", "$1,060.00", "$15,849.00",
]

fn totals(tab: BrowserTab) -> List<Text> { tab.texts(css(".tile-total")) }

fn numbers(tab: BrowserTab) -> Text { tab.texts(css(".paragraph-number")).join(" ") }

fn wording(tab: BrowserTab, number: Str) -> (Text, Text) {
  (tab.value("Location in {number}"), tab.value("Maximum in {number}"))
}

test "section 9 starts empty, and a clause can be added to it, reworded and deleted" {
  tab = open_tab("/")
  expect numbers(tab).ends_with("8.1 9")
  tab.click("Add a clause to Daily maximum")
  expect wording(tab, "9.1") == ("anywhere", "140.00")
  expect tab.texts(css("[aria-label='Location in 9.1'] option"))
    == tab.texts(css("[aria-label='Location in 4.1'] option"))
  tab.type("Location in 9.1", "Iqaluit")
  enter(tab, "Maximum in 9.1", "100000")
  tab.reload()
  expect wording(tab, "9.1") == ("iqaluit", "100000.00")
  tab.click("Delete 9.1")
  expect numbers(tab).ends_with("8.1 9")
}

test "a maximum that's empty or out of range is refused, and changes no amount" {
  tab = open_tab("/")
  tab.click("Add a clause to Daily maximum")
  before = totals(tab)
  for text in ["", "-1", "100000.01"] {
    tab.type("Maximum in 9.1", text)
    tab.press("tab")
    expect tab.value("Maximum in 9.1") == "140.00" and totals(tab) == before
  }
}

test "work that was saved before section 9 has it empty, and pays what it did" {
  tab = open_tab("/")
  tab.click("Add a clause to Daily maximum")
  open_file(tab, "old.json", saved_before_maximums.utf8_lossy())
  expect numbers(tab).ends_with("8.1 9") and totals(tab) == totals_without_maximum
}
