// Steps that several views' page tests share.
import json
import test_tabs { BrowserTab, css, open_tab }
import ../rules/clauses { Item }
import ../rules/draft { Draft }
import ../rules/itinerary { Itinerary }
import ../rules/journeys { trip_of }
import ../rules/trip { Trip }
import ../samples { sample_draft }
import ../workspace { Workspace }

pub fn open_with(sample: Trip, guidance: Draft = sample_draft) -> BrowserTab {
  tab = open_tab("/")
  saved = Workspace { draft: guidance, baseline: guidance, trips: [sample] }
  tab.store(:local, "travel-allowances", json.encode(saved))
  tab
}

pub fn open_journey(itinerary: Itinerary) -> BrowserTab { open_with(trip_of(itinerary)) }

pub fn open_file(tab: BrowserTab, name: Str, contents: Str) {
  tab.add_file(name, "application/json", contents.bytes)
  tab.type("Open a copy", name)
}

// The samples, in the file that the page saved before it had connections or sections 7 and 8.
const saved_before_connections: [u8] = embed "saved_before_connections.json"

pub fn open_old_samples() -> BrowserTab {
  tab = open_tab("/")
  open_file(tab, "old.json", saved_before_connections.utf8_lossy())
  tab
}

pub fn enter(tab: BrowserTab, label: Str, text: Str) {
  tab.type(label, text)
  tab.press("enter")
}

// Each amount that a day shows for one item, followed by its reasons.
pub fn ruled(tab: BrowserTab, date: Str, item: Item) -> List<Text> {
  cell = "[aria-label='{date}'] .item:nth-child({Int(item) + 1})"
  tab.texts(css("{cell} .amount, {cell} .reason"))
}

pub fn total(tab: BrowserTab) -> Text { tab.texts(css(".sum strong"))[0] }

// What the toasts say, without the buttons that follow.
pub fn notices(tab: BrowserTab) -> List<Text> {
  tab.texts(css(".toast")).map(text => Text(text.cut_text(" OK").0))
}

// The labels of the checkboxes that are ticked, in the order that they're drawn.
pub fn ticked(tab: BrowserTab) -> List<Text> {
  var labels = List<Text>()
  for date in tab.texts(css(".day:has(:checked) h4")) {
    for column in 1..=4 {
      for box in 1..=2 {
        input =
          css("[aria-label='{date}'] .item:nth-child({column}) label:nth-of-type({box}) :checked")
        if tab.count(input) > 0 { labels.push(tab.name_of(input)) }
      }
    }
  }

  labels
}
