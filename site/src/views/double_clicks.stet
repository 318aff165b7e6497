// Drops the second click of a double click, unless it's on the control that the first was on.
//
// Stet does that for a button that's new, but a slider, a select or a field acts as soon as it's
// pressed. Nor can Stet tell when a button stays and comes to stand for something else, as a row's
// Delete does for the next row. Such a button says `data-no-double-press`.
import browser

// How close two taps are when they're one double tap.
const double_tap_ms = 500.0
const double_tap_pixels = 30.0

data Tap { time_stamp: F64, x: F64, y: F64 }

var lifted_at = 0.0
var latest_tap: Tap? = none
var first_pressed: Element? = none
var is_stray = false

// The listeners capture, so that they come before any control's own, even in a dialog.
pub fn drop_stray_clicks() {
  document.on_mousedown(press => hear_press(press), capture: true)
  document.on_click(click => hear_click(click), capture: true)
}

fn hear_press(press: MouseEvent) {
  control = press.target?.as<Element>()?.closest("button, input, select, textarea, label")
  if press.detail <= 1 { @first_pressed = control }
  @is_stray =
    control is some(it) and (it != @first_pressed or it.has_attribute("data-no-double-press"))
  drop_if_stray(press)
}

// A tap is timed from a view's event, as the press that may follow it is. The browser's own click
// has the same time, except in a page test, where it doesn't follow the test's clock.
pub fn hear_lift(lift: PointerEvent) { @lifted_at = lift.time_stamp }

fn hear_click(click: browser.PointerEvent) {
  if click.pointer_type == "touch" {
    @latest_tap = Tap { time_stamp: @lifted_at, x: click.client_x, y: click.client_y }
  }

  drop_if_stray(click)
}

// A tap on a slider makes no click, so the browser doesn't count it, and the slider has to ask.
pub fn follows_a_tap(press: PointerEvent) -> Bool {
  @latest_tap is some(tap)
    and press.time_stamp - tap.time_stamp < double_tap_ms
    and max((press.client_x - tap.x).abs(), (press.client_y - tap.y).abs()) < double_tap_pixels
}

// `detail` counts the clicks in a row, and is 0 for a key.
fn drop_if_stray(event: MouseEvent) {
  if event.detail <= 1 or not @is_stray { return }
  event.prevent_default()
  event.stop_propagation()
}
