// Tells whether a finger is scrolling the page.
import browser

// A swipe is a touch that the browser has taken over, to scroll.
type LastPress = swipe | lifted_swipe | other

var last_press = LastPress.other

// The page goes on moving after a flick, and a finger that stops it is part of that scroll.
var is_gliding = false

pub live is_under_way = @last_press == :swipe or @is_gliding

task follow_fingers {
  window.on_pointercancel(event => note_cancel(event))
  window.on_touchend(event => if event.touches.is_empty() { note_lift() })
  window.on_touchcancel(_ => note_lift())

  // The window doesn't hear the end of a touch whose element has gone, and in some browsers it
  // never hears that a scroll has ended.
  window.on_pointerdown(_ => @last_press = :other, capture: true)
  window.on_pointerup(_ => @is_gliding = false)
  await sleep(forever)
}

// The browser cancels a finger's pointer as it takes over to scroll.
fn note_cancel(event: browser.PointerEvent) {
  @last_press = if event.pointer_type == "touch" { :swipe } else { :other }
}

fn note_lift() {
  if @last_press == :swipe { @last_press = :lifted_swipe }
}

// After a quick flick, the page may not say that it's moving until the finger has lifted.
task follow_page {
  run while @last_press != :other or @is_gliding

  window.on_scroll(_ => @is_gliding = true)
  window.on_scrollend(_ => @is_gliding = false)
  await sleep(forever)
}
