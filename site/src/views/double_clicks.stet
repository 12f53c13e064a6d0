// Drops the second half of a double click or tap on a button that has done its job.
import browser

// A second tap is half of a double one if it's this soon, and this near.
const double_tap_ms = 500.0
const double_tap_pixels = 30.0

data ButtonClick { button: Element, event: MouseEvent }

var last_click: ButtonClick? = none
var is_second_half = false
var is_down = false

pub live is_second_half_down = @is_down and @is_second_half

// Stet drops a second click that lands on another control, but lets through the press that begins
// it. These hear each event before anything on the page does.
task drop_second_halves {
  window.on_pointerdown(event => begin_press(event), capture: true)
  window.on_mousedown(event => count_press(event), capture: true)
  window.on_click(event => click(event), capture: true)
  window.on_pointerup(_ => @is_down = false)
  window.on_pointercancel(_ => @is_down = false)
  await sleep(forever)
}

// A button has done its job if it has gone, or if it says `data-single-press`.
fn finished_click() -> MouseEvent? {
  ButtonClick { button, event } = try @last_click
  if button.is_connected and not button.has_attribute("data-single-press") { none } else { event }
}

// The browser counts a finger's taps only once it has lifted, which is too late for a slider.
fn begin_press(press: browser.PointerEvent) {
  @is_down = true
  @is_second_half = press.pointer_type != "mouse"
    and finished_click() is some(first)
    and press.time_stamp - first.time_stamp < double_tap_ms
    and (press.client_x - first.client_x).hypot(press.client_y - first.client_y) < double_tap_pixels
}

fn count_press(press: MouseEvent) {
  if press.detail > 1 and finished_click() is not none { @is_second_half = true }
  if @is_second_half { press.prevent_default() }
}

// A click that's made with a key has no count.
fn click(event: MouseEvent) {
  if @is_second_half and event.detail > 0 {
    event.prevent_default()
    event.stop_propagation()
  } else {
    button = event.target?.as<Element>()?.closest("button")
    @last_click = button.map(it => ButtonClick { button: it, event })
  }
}
