// The term from left to right, with a slider for each add and drop.
import ../rules/courses { Count, change_days }
import ../rules/span { first_weeks, whole_term }
import ../state
import ./chart { Outlook }
import ./lane { Lane }
import ./strips { CreditStrip, RefundStrip, WeekStrip }

pub view Timeline() {
  var wants_whole_term = false
  live early = first_weeks(state.terms)

  // This goes by the saved dates, so that the scale holds still under a slider that's being
  // dragged.
  live needs_whole_term = change_days(state.saved_plan.courses).any(day => day > @early.last)
  live shows_whole_term = @wants_whole_term or @needs_whole_term
  live shown = if @shows_whole_term { whole_term(state.terms) } else { @early }
  live selected_day = if state.selected is some(change) {
    state.shown_plan.date_of(change)
  } else {
    none
  }

  // Once a late date has widened the scale, it stays wide until the adviser says otherwise.
  task stay_wide {
    run while @needs_whole_term

    @wants_whole_term = true
  }

  <section class="panel" aria-label="Timeline" tabindex="-1">
    <header>
      <h2>"Slide a date, and watch the bill"</h2>
      <label>
        <input
          type="checkbox"
          role="switch"
          checked={@shows_whole_term}
          disabled={@needs_whole_term}
          on.change={@wants_whole_term = checked}
        />
        "Whole term"
      </label>
    </header>
    // A drag or a half-typed date doesn't carry over to another option.
    <div class="tracks" key={state.open.id}>
      if state.selected is some(change) and @selected_day is some(day) {
        <Outlook change={change} day={day} shown={@shown}/>
      } else {
        <p class="hint">
          "Press Drop beside a course, or add one after registration, to get a date to slide."
        </p>
      }
      <WeekStrip shown={@shown}/>
      for change in state.changes key change {
        day = state.shown_plan.date_of(change) else continue
        <Lane change={change} day={day} shown={@shown}/>
      }
      <RefundStrip shown={@shown} marked={@selected_day}/>
      for count in Count.all { <CreditStrip shown={@shown} count={count}/> }
    </div>
  </section>
}
