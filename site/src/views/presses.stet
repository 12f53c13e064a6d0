// Tells which presses aren't meant for what they land on: a finger that's scrolling the page, and
// the second half of a double click or tap on a button that has done its job.
import browser
import ../state

// A second tap is half of a double one if it's this soon, and this near.
const double_tap_ms = 500.0
const double_tap_pixels = 30.0

data ButtonClick { button: Element, event: MouseEvent }

var is_swiping = false
var was_last_press_a_swipe = false

// The page goes on moving after a flick, and a finger that stops it is part of that scroll.
var is_gliding = false

var last_click: ButtonClick? = none
var is_second_half = false
var is_down = false

// Whatever acts on a press, and not on a click, has to ask this first.
pub live is_stray = @is_swiping or @is_gliding or (@is_down and @is_second_half)

task follow_fingers {
  // The browser cancels a finger's pointer as it takes over to scroll.
  window.on_pointercancel(event => note_swipe(event.pointer_type == "touch"))
  window.on_touchend(event => if event.touches.is_empty() { @is_swiping = false })
  window.on_touchcancel(_ => @is_swiping = false)

  // The window doesn't hear the end of a touch whose element has gone, and in some browsers it
  // never hears that a scroll has ended.
  window.on_pointerdown(_ => note_swipe(false), capture: true)
  window.on_pointerup(_ => @is_gliding = false)
  await sleep(forever)
}

fn note_swipe(is_one: Bool) {
  @is_swiping = is_one
  @was_last_press_a_swipe = is_one
}

// After a quick flick, the page may not say that it's moving until the finger has lifted.
task follow_page {
  run while @was_last_press_a_swipe or @is_gliding

  window.on_scroll(_ => @is_gliding = true)
  window.on_scrollend(_ => @is_gliding = false)
  await sleep(forever)
}

// Stet drops a second click that lands on another control, but lets through the press that begins
// it. These hear each event before anything on the page does.
task drop_second_halves {
  window.on_pointerdown(event => begin_press(event), capture: true)
  window.on_mousedown(event => count_press(event), capture: true)
  window.on_click(event => click(event), capture: true)
  window.on_pointerup(_ => @is_down = false)
  window.on_pointercancel(_ => @is_down = false)
  await sleep(forever)
}

// A button has done its job if it has gone, or if it says `data-single-press`.
fn finished_click() -> MouseEvent? {
  ButtonClick { button, event } = try @last_click
  if button.is_connected and not button.has_attribute("data-single-press") { none } else { event }
}

// The browser counts a finger's taps only once it has lifted, which is too late for a slider.
fn begin_press(press: browser.PointerEvent) {
  @is_down = true
  @is_second_half = press.pointer_type != "mouse"
    and finished_click() is some(first)
    and press.time_stamp - first.time_stamp < double_tap_ms
    and (press.client_x - first.client_x).hypot(press.client_y - first.client_y) < double_tap_pixels
}

fn count_press(press: MouseEvent) {
  if press.detail > 1 and finished_click() is not none { @is_second_half = true }
  if not @is_second_half { return }
  press.prevent_default()

  // A mouse's count comes just after its pointerdown, which the chart has already followed.
  state.abandon_slide()
}

// A click that's made with a key has no count.
fn click(event: MouseEvent) {
  if @is_second_half and event.detail > 0 {
    event.prevent_default()
    event.stop_propagation()
  } else {
    button = event.target?.as<Element>()?.closest("button")
    @last_click = button.map(it => ButtonClick { button: it, event })
  }
}
