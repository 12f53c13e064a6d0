// One add or drop on the timeline, with a slider and a field for its date.
import icons { Icon }
import time { Date }
import widgets/toasts
import ../rules/plan { Change }
import ../rules/span { Span, whole_term }
import ../state
import ../words
import ./dragging { DragSlider }
import ./track { Track, middle_of }

pub view Lane(change: Change, day: Date, shown: Span) {
  <Track class="lane {change.kind.name}" class.selected={state.selected == change}>
    view label() {
      <div class="controls">
        <button
          class="plain name"
          aria-label="Show {change.label()}"
          aria-pressed={state.selected == change}
          on.click={state.select(change)}
        >
          {change.label()}
        </button>
        <DateField change={change} day={day}/>
        <button
          class="ghost icon small"
          aria-label="Cancel {change.label()}"
          data-tip="Cancel this {change.kind.name}"
          on.click={state.cancel(change)}
        >
          <Icon name={icons.x}/>
        </button>
      </div>
    }

    // The padding puts the thumb in the middle of its day.
    <div
      class="slider"
      style.padding-inline="{middle_of(shown.first, shown)}%"
      style.--at="{middle_of(shown.nearest(day), shown)}%"
    >
      <DragSlider change={change} day={day} shown={shown} class="range"/>
    </div>
    if not whole_term(state.terms).has(day) {
      <small class="danger">"This date is outside the term."</small>
    }
  </Track>
}

// A half-typed date is often a real one. So what's typed is a preview, which is saved when the
// field is left, or discarded if it ended on a date that doesn't fit.
view DateField(change: Change, day: Date) {
  var entered: Date? = day
  var is_typing = false
  var is_edited = false
  live term = whole_term(state.terms)

  task follow_slider {
    restart on day

    @entered = day
  }

  fn try_date() {
    @is_edited = true
    date = @entered else return state.invalidate_preview()
    if not @term.has(date) or not state.shown_plan.allows(change, date) {
      return state.invalidate_preview()
    }

    state.select(change)
    if @is_typing { state.preview_date(change, date) } else { state.set_date(change, date) }
  }

  fn leave() {
    @is_typing = false
    if not replace(edit @is_edited, false) { return }
    if @entered == state.shown_plan.date_of(change) { return state.save_preview() }
    problem = if @entered is some(date) and @term.has(date) {
      "A course can't be dropped before it's added."
    } else {
      words.choose_a_date_in(@term)
    }

    toasts.show(problem, kind: :warning)
    state.discard_preview()
    @entered = state.saved_plan.date_of(change)
  }

  <input
    type="date"
    aria-label="Date of {change.label()}"
    min="{@term.first}"
    max="{@term.last}"
    value={edit @entered}
    on.input={try_date()}
    on.keydown={if event.key == "Enter" { leave() } else { @is_typing = true }}
    on.blur={leave()}
  />
}
