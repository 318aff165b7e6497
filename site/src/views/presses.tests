// A double click does just what its first click does, and a swipe up or down only scrolls.
import test_tabs { BrowserTab, css, open_blank_tab, open_tab, wait }
import ./browsing { total }

with test_tabs

fn iqaluit_total(tab: BrowserTab) -> Text { tab.texts(css(".tile-total"))[5] }

test "a double click on Delete deletes one clause, and two clicks a second apart delete two" {
  tab = open_tab("/")
  tab.double_click("Delete 4.2")
  expect tab.value("Location in 4.2") == "territories" and iqaluit_total(tab) == "$15,849.00"
  tab.click("Undo")
  expect tab.value("Location in 4.2") == "provinces" and tab.is_disabled("Undo")
  tab.click("Delete 4.2")
  wait(1s)
  tab.click("Delete 4.2")
  expect iqaluit_total(tab) == "$14,066.25"
}

test "a double click on Undo undoes two steps" {
  tab = open_tab("/")
  tab.click("Night provided on Mon 8 Feb")
  tab.click("Night provided on Tue 9 Feb")
  tab.double_click("Undo")
  expect total(tab) == "$680.00" and tab.is_disabled("Undo")
  tab.double_click("Redo")
  expect total(tab) == "$200.00"
}

fn is_trying(tab: BrowserTab) -> Bool { tab.is_visible("Keep these times") }

test "a double click that closes the editor starts no trial on the chart behind it" {
  set_time_limit(120s)
  (width, height) = each((1366, 650), (1280, 720), (390, 800))
  tab = open_tab("/")
  tab.resize(width, height)
  tab.click("Edit trip")
  wait(1s)
  tab.double_click(each("Save trip", "Cancel"))
  expect total(tab) == "$680.00" and not is_trying(tab)
}

const departure_chart = css("[data-end=departure] .plot")

fn open_on_phone() -> BrowserTab {
  tab = open_blank_tab()
  tab.add_touch_screen()
  tab.resize(390, 800)
  tab.visit("/")
  tab
}

// The finger starts at about 19:00 on the departure chart.
fn slide_finger(tab: BrowserTab, across: F64, down: F64) {
  from = tab.bounding_box(departure_chart).width * 0.8
  tab.finger_down(departure_chart, from, 50.0)
  if (across, down) != (0.0, 0.0) { tab.finger_move(departure_chart, from + across, 50.0 + down) }
  tab.finger_up()
}

test "a swipe up from a chart only scrolls" {
  tab = open_on_phone()
  before = tab.bounding_box(departure_chart).y
  slide_finger(tab, 0.0, -200.0)
  expect tab.bounding_box(departure_chart).y < before
  expect total(tab) == "$680.00" and not is_trying(tab)
  expect tab.value("Departure time") == "{7 * 60 + 10}"
}

test "a tap on a chart, or a drag across it, tries the time under the finger" {
  (across, expected) = each((0.0, "$652.00"), (-190.0, "$705.00"))
  tab = open_on_phone()
  slide_finger(tab, across, 0.0)
  expect total(tab) == expected and is_trying(tab)
}
