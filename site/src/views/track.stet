// The pieces of the timeline. Every track spreads the same days over the same width, so they line
// up.
import time { Date }
import ../rules/span { Span }

// Returns how far along a track a day begins, as a percentage.
pub fn start_of(day: Date, shown: Span) -> F64 { width_of(shown.offset_of(day), shown) }

pub fn middle_of(day: Date, shown: Span) -> F64 { start_of(day, shown) + width_of(1, shown) / 2.0 }

fn width_of(days: Int, shown: Span) -> F64 { 100.0 * F64(days) / F64(shown.size()) }

pub view Track(label: view(), children: view(), ...div) {
  <div class="track-row" ...>
    <div class="track-label">label()</div>
    <div class="track">children()</div>
  </div>
}

// This is a box over some of a track's days.
pub view Band(days: Span, shown: Span, children: view(), ...div) {
  <div
    class="band"
    style.left="{start_of(days.first, shown)}%"
    style.width="{width_of(days.size(), shown)}%"
    ...
  >
    children()
  </div>
}
