// Whether a finger is scrolling the page. Such a touch chooses no date, whatever it lands on.
import browser

var is_swiping = false

// The page goes on moving after a flick, and a finger that stops it is part of that scroll.
var is_gliding = false

pub live is_under_way = @is_swiping or @is_gliding

task follow_fingers {
  // The browser cancels a finger's pointer as it takes over to scroll.
  window.on_pointercancel(event => @is_swiping = event.pointer_type == "touch")
  window.on_touchend(event => if event.touches.is_empty() { @is_swiping = false })
  window.on_touchcancel(_ => @is_swiping = false)

  // The window doesn't hear the end of a touch whose element has gone, and in some browsers it
  // never hears that a scroll has ended.
  window.on_pointerdown(_ => @is_swiping = false, capture: true)
  window.on_pointerup(_ => @is_gliding = false)
  await sleep(forever)
}

task follow_page {
  run while @is_under_way

  window.on_scroll(_ => @is_gliding = true)
  window.on_scrollend(_ => @is_gliding = false)
  await sleep(forever)
}
