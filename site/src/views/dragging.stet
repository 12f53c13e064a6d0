// The controls that drag an add's or a drop's date. A drag previews each day that it passes, and
// saves the one that it's let go on.
import time { Date }
import ../rules/plan { Change }
import ../rules/span { Span }
import ../state
import ../words
import ./double_clicks
import ./scrolling

// Such a press isn't meant for what it lands on.
live is_stray = scrolling.is_under_way or double_clicks.is_second_half_down

// A date that's being typed is saved first, so that it isn't lost if the drag comes to nothing.
fn begin() { state.save_preview() }

fn drag_to(change: Change, day: Date) {
  if not @is_stray { state.preview_date(change, day) }
}

// This ends a drag of whatever is inside it. The browser cancels one that turns into a scroll, and
// says that a mouse's press is half of a double click only just after the drag has begun.
view Drag(children: view(), ...div) {
  <div
    on.pointerup={state.save_preview()}
    on.change={state.save_preview()}
    on.pointercancel={state.discard_preview()}
    on.mousedown={if double_clicks.is_second_half_down { state.discard_preview() }}
    ...
  >
    children()
  </div>
}

// This is a box in which the date follows the pointer, with the days spread across its width.
pub view DragArea(change: Change, shown: Span, children: view(), ...Drag) {
  var is_held = false

  fn follow(pointer: PointerEvent) {
    offset = (pointer.x / pointer.width * F64(shown.size())).floor()
    drag_to(change, shown.day_at(offset.to_int_clamped(0, shown.size())))
  }

  <Drag
    on.pointerdown={
      if event.button == 0 and not @is_stray {
        begin()
        @is_held = true
        follow(event)
      }
    }
    on.pointermove={if @is_held { follow(event) }}
    on.pointerup={@is_held = false}
    on.pointercancel={@is_held = false}
    ...
  >
    children()
  </Drag>
}

pub view DragSlider(change: Change, day: Date, shown: Span, ...input) {
  <Drag on.pointerdown={begin()}>
    <input
      type="range"
      aria-label="Slide {change.label()}"
      aria-valuetext="{words.weekday_and_day(day)}, {words.week(day)}"
      min="0"
      max={shown.size() - 1}
      key={shown}
      value={shown.offset_of(shown.nearest(day))}
      on.input={drag_to(change, shown.day_at(value))}
      ...
    />
  </Drag>
}
