// A double click does just what its first click does, and a swipe up or down only scrolls.
import test_tabs { BrowserTab, css, open_blank_tab, open_tab, role, wait }
import ./browsing { numbers, total, totals }

with test_tabs

test "a double click on Delete deletes one clause, and two clicks a second apart delete two" {
  tab = open_tab("/")
  tab.double_click("Delete 4.2")
  expect tab.value("Location in 4.2") == "territories" and totals(tab)[5] == "$15,849.00"
  tab.click("Undo")
  expect tab.value("Location in 4.2") == "provinces" and tab.is_disabled("Undo")
  tab.click("Delete 4.2")
  wait(1s)
  tab.click("Delete 4.2")
  expect totals(tab)[5] == "$14,066.25"
}

test "a double click on Undo undoes two steps" {
  tab = open_tab("/")
  tab.click("Night provided on Mon 8 Feb")
  tab.click("Night provided on Tue 9 Feb")
  tab.double_click("Undo")
  expect total(tab) == "$680.00" and tab.is_disabled("Undo")
  tab.double_click("Redo")
  expect total(tab) == "$200.00"
}

test "a double click on a rate selects all of it, so that the next key replaces it" {
  tab = open_tab("/")
  expect tab.value("Lunch rate in 4.2") == "28.00"
  tab.double_click("Lunch rate in 4.2")
  tab.press("9")
  expect tab.value("Lunch rate in 4.2") == "9"
}

test "a double click on Add adds two clauses" {
  tab = open_tab("/")
  tab.double_click("Add a clause to Daily maximum")
  expect numbers(tab).ends_with("9 9.1 9.2")
}

fn is_trying(tab: BrowserTab) -> Bool { tab.is_visible("Keep these times") }

test "a double click that closes the editor starts no trial on the chart behind it" {
  set_time_limit(120s)
  (width, height) = each((1366, 650), (1280, 720), (390, 800))
  tab = open_tab("/")
  tab.resize(width, height)
  tab.click("Edit trip")
  wait(1s)
  tab.double_click(each("Save trip", "Cancel"))
  expect total(tab) == "$680.00" and not is_trying(tab)
}

// A button of each kind that leaves something else under the pointer, after the steps that lead to
// it.
fn routes() -> List<List<Text>> {
  date_line = css(".tile-name", text: "Across the date line")
  [
    ["Delete 2.1"],
    ["New trip"],
    ["Edit trip"],
    ["Duplicate trip"],
    ["Delete trip"],
    ["Edit trip", "Save trip"],
    ["Edit trip", "Cancel"],
    [date_line, "Edit trip", "Remove the stop after Leg 1"],
    ["Try it for Mon 8 Feb"],
    [css("[data-end=departure] .edge:first-child")],
    ["Try it for Mon 8 Feb", "Keep these times"],
    ["Try it for Mon 8 Feb", "Back to booked times"],
    [css("[aria-label='Mon 8 Feb'] .citation", text: "§2.1")],
    ["Compare all", "Five weeks in Iqaluit"],
    ["Compare all", "Conference in Vancouver"],
    ["More", "Go back to the samples"],
    ["More", "Go back to the samples", "Replace them"],
  ]
}

// What the page shows after a route, and how many of its fields have the focus.
fn after(route: [Text], width: Int, height: Int, is_double: Bool) -> (Text, Int) {
  tab = open_tab("/", browser: "{is_double}")
  tab.resize(width, height)
  if route[0].starts_with("Delete 2") and tab.is_visible(css(".pane-switch")) { tab.click("Draft") }
  for index, target in route {
    if is_double and index == route.size - 1 { tab.double_click(target) } else { tab.click(target) }
    wait(1s)
  }

  // Any press puts a tooltip away.
  tips = tab.texts(role(:tooltip))
  (
    tab.screen().lines().filter(line => not tips.has(line)).join("\n"),
    tab.count(css(":is(input, select, textarea):focus")),
  )
}

test "wherever a click brings something else under the pointer, a double click does no more" {
  set_time_limit(300s)
  (width, height) = each((1366, 650), (390, 800))
  route = routes()[each(0..routes().size)]
  expect after(route, width, height, true) == after(route, width, height, false)
}

const departure_chart = css("[data-end=departure] .plot")

fn open_on_phone() -> BrowserTab {
  tab = open_blank_tab()
  tab.add_touch_screen()
  tab.resize(390, 800)
  tab.visit("/")
  tab
}

// The finger starts at about 19:00 on the departure chart.
fn slide_finger(tab: BrowserTab, across: F64, down: F64) {
  from = tab.bounding_box(departure_chart).width * 0.8
  tab.finger_down(departure_chart, from, 50.0)
  if (across, down) != (0.0, 0.0) { tab.finger_move(departure_chart, from + across, 50.0 + down) }
  tab.finger_up()
}

test "a swipe up from a chart only scrolls" {
  tab = open_on_phone()
  before = tab.bounding_box(departure_chart).y
  slide_finger(tab, 0.0, -200.0)
  expect tab.bounding_box(departure_chart).y < before
  expect total(tab) == "$680.00" and not is_trying(tab)
}

test "no swipe that's more up or down than across changes the page, or where the keys go on from" {
  set_time_limit(120s)
  tab = open_on_phone()
  before = tab.screen()
  slide_finger(tab, each(-50.0, 0.0, 30.0), each(-200.0, 60.0))
  expect tab.screen() == before
  tab.press_in("Departure time", "left")
  expect tab.texts(css(".marker")) == ["07:09", "18:45"]
}

test "a tap on a chart, or a drag across it, tries the time under the finger" {
  (across, expected) = each((0.0, "$652.00"), (-190.0, "$705.00"))
  tab = open_on_phone()
  slide_finger(tab, across, 0.0)
  expect total(tab) == expected and is_trying(tab)
}

test "the second tap of a double tap starts no trial, and a tap there a second later does" {
  tab = open_on_phone()
  tab.click("Edit trip")
  wait(1s)
  (button, chart) = (tab.bounding_box("Save trip"), tab.bounding_box(departure_chart))
  (x, y) = (button.x + button.width / 2.0 - chart.x, button.y + button.height / 2.0 - chart.y)
  tab.tap("Save trip")
  for expected in ["$680.00", "$652.00"] {
    tab.finger_down(departure_chart, x, y)
    tab.finger_up()
    expect total(tab) == expected
    wait(1s)
  }
}
