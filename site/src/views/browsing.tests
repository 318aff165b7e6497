// Steps that several views' page tests share.
import json
import test_tabs { BrowserTab, css, open_tab }
import ../rules/clauses { Item }
import ../rules/draft { Draft }
import ../rules/itinerary { Itinerary }
import ../rules/journeys { trip_of }
import ../rules/trip { Trip }
import ../samples { sample_draft }
import ../workspace { Workspace }

pub fn open_with(sample: Trip, guidance: Draft = sample_draft) -> BrowserTab {
  tab = open_tab("/")
  saved = Workspace { draft: guidance, baseline: guidance, trips: [sample] }
  tab.store(:local, "travel-allowances", json.encode(saved))
  tab
}

pub fn open_journey(itinerary: Itinerary) -> BrowserTab { open_with(trip_of(itinerary)) }

pub fn show_trip(tab: BrowserTab, name: Str) { tab.click(css(".tile-name", text: name)) }

pub fn open_sample(name: Str, browser: Str = "tab") -> BrowserTab {
  tab = open_tab("/", browser: browser)
  show_trip(tab, name)
  tab
}

pub fn open_file(tab: BrowserTab, name: Str, contents: Str) {
  tab.add_file(name, "application/json", contents.bytes)
  tab.type("Open a copy", name)
}

// Saves the work as a file, and opens that in another browser.
pub fn send_to_colleague(tab: BrowserTab) -> BrowserTab {
  tab.click("More")
  tab.click("Save a copy as a file")
  other = open_tab("/", browser: "colleague")
  open_file(other, "copy.json", tab.downloads()[0].text())
  other
}

// The samples, in the file that the page saved before it had connections or sections 7 and 8.
const saved_before_connections: [u8] = embed "saved_before_connections.json"

pub fn open_old_samples() -> BrowserTab {
  tab = open_tab("/")
  open_file(tab, "old.json", saved_before_connections.utf8_lossy())
  tab
}

pub fn enter(tab: BrowserTab, label: Str, text: Str) {
  tab.type(label, text)
  tab.press("enter")
}

// Fills in a leg of the open editor. An end is given as "2027-02-08 07:10", or by its date alone.
pub fn set_leg(tab: BrowserTab, leg: Int, leaves: Str? = none, arrives: Str? = none) {
  for (end, when) in [("departure", leaves), ("arrival", arrives)] {
    (date, time) = (when else continue).cut(' ')
    tab.type("Leg {leg} {end} date", date)
    if time is some(text) { tab.type("Leg {leg} {end} time", text) }
  }
}

pub fn connection_box(leg: Int) -> Text { "The stop after Leg {leg} is a connection" }

// Saves the open trip with the stop after one leg no longer a connection.
pub fn unmark(tab: BrowserTab, leg: Int) {
  tab.click("Edit trip")
  tab.click(connection_box(leg))
  tab.click("Save trip")
}

// Each amount that a day shows for one item, followed by its reasons.
pub fn ruled(tab: BrowserTab, date: Str, item: Item) -> List<Text> {
  cell = "[aria-label='{date}'] .item:nth-child({Int(item) + 1})"
  tab.texts(css("{cell} .amount, {cell} .reason"))
}

// The first amount that a day shows for each item.
pub fn amounts(tab: BrowserTab, date: Str) -> Text {
  Item.all.map(item => ruled(tab, date, item)[0]).join(" ")
}

// The amount of each of a date's nights.
pub fn nights(tab: BrowserTab, date: Str) -> List<Text> {
  tab.texts(css("[aria-label='{date}'] .item:last-child .amount"))
}

// The items of a date whose reasons cite a paragraph.
pub fn citing(tab: BrowserTab, date: Str, number: Str) -> List<Item> {
  Item.all.filter(item => ruled(tab, date, item).any(text => text.ends_with("§{number}")))
}

pub fn nearest_on(tab: BrowserTab, date: Str) -> Text {
  tab.texts(css("[aria-label='{date}'] .nearest"))[0]
}

// What the open trip pays.
pub fn total(tab: BrowserTab) -> Text { tab.texts(css(".sum strong"))[0] }

// What each trip pays, as its tile says.
pub fn totals(tab: BrowserTab) -> List<Text> { tab.texts(css(".tile-total")) }

// The numbers of the draft's sections and paragraphs.
pub fn numbers(tab: BrowserTab) -> Text { tab.texts(css(".paragraph-number")).join(" ") }

// What the toasts say, without the buttons that follow.
pub fn notices(tab: BrowserTab) -> List<Text> {
  tab.texts(css(".toast")).map(text => Text(text.cut_text(" OK").0))
}

// The labels of the checkboxes that are ticked, in the order that they're drawn.
pub fn ticked(tab: BrowserTab) -> List<Text> {
  var labels = List<Text>()
  for date in tab.texts(css(".day:has(:checked) h4")) {
    for column in 1..=4 {
      for box in 1..=2 {
        input =
          css("[aria-label='{date}'] .item:nth-child({column}) label:nth-of-type({box}) :checked")
        if tab.count(input) > 0 { labels.push(tab.name_of(input)) }
      }
    }
  }

  labels
}
