// The tracks that show what holds on each day: the week, the refund and the student's credits.
import time { Date }
import ../rules/courses { Count, load }
import ../rules/minimums { minimum }
import ../rules/span { Span, runs }
import ../rules/terms { refund_percent }
import ../state
import ../words
import ./track { Band, Track }
import ./warnings { count_label }

pub view WeekStrip(shown: Span) {
  <Track class="weeks">
    view label() { "Week of term" }
    calendar = state.terms.calendar
    for week in runs(shown, day => calendar.week_of(day)) {
      if week.value == 0 { continue }
      <Band days={week.span} shown={shown}>
        <span class="week">
          <b>"{week.value}"</b><small>" {words.day(week.span.first)}"</small>
        </span>
      </Band>
    }
  </Track>
}

pub view RefundStrip(shown: Span, marked: Date?) {
  <Track class="refunds">
    view label() { "Refund on a drop" }
    refunds = state.terms.refunds
    for step in runs(shown, day => refund_percent(refunds, day)) {
      <Band days={step.span} shown={shown}>
        <span
          class="cell"
          class.marked={marked is some(day) and step.span.has(day)}
          data-tip="{step.value}%, {words.days(step.span)}"
        >
          "{step.value}%"
        </span>
      </Band>
    }
  </Track>
}

pub view CreditStrip(shown: Span, count: Count) {
  live least = minimum(state.terms.minimums, count)

  <Track class="credits-{count.name}">
    view label() {
      {count_label(count)}<small class="muted">" (min. {words.number(@least)})"</small>
    }
    basket = state.shown_plan.courses
    for held in runs(shown, day => load(basket, :end_of(day)).counted(count)) {
      <Band days={held.span} shown={shown}>
        <span
          class="cell"
          class.short={held.value < @least}
          data-tip="{words.credits(held.value)}, {words.days(held.span)}"
        >
          {words.number(held.value)}
          if held.value < @least { <small>" · below the minimum"</small> }
        </span>
      </Band>
    }
  </Track>
}
