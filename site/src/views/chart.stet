// What the selected add or drop does on its date, and a chart of what it would do on every other.
import icons { Icon }
import time { Date }
import ../rules/amounts { Money }
import ../rules/outlook { Period, bill_without, effect_parts, periods }
import ../rules/plan { Change }
import ../rules/span { Span, shifted, whole_term }
import ../state
import ../words { money }
import ./dragging { DragArea }
import ./totals { SplitEffect }
import ./track { Band, Track, middle_of }

pub view Outlook(change: Change, day: Date, shown: Span) {
  // These go by the saved plan, so they aren't worked out again at each move of a slider.
  live all_periods = periods(state.saved_plan, change, whole_term(state.terms))
  live without = bill_without(state.saved_plan, change)
  live final = state.statement.final.total()
  live parts = effect_parts(state.shown_plan, change)

  <div class="verdict" class.may-split={state.changes.size > 1}>
    <p>
      <span class="sentence">
        "{change.kind.doing} {change.code} on {words.weekday_and_day(day)} "
        <strong class.saves={@final < @without} class.costs={@final > @without}>
          {words.effect(@final - @without)}
        </strong>
        "."
        if @parts is some(parts) and parts.later != 0 { " " <SplitEffect parts={parts}/> }
      </span>
      if state.is_short {
        <span class="badge warning">
          <Icon name={icons.triangle_alert}/>"Below a credit minimum"
        </span>
      }
    </p>
    <small>{what_comes_next(@all_periods, day, @final)}</small>
  </div>
  <Chart
    change={change}
    day={day}
    shown={shown}
    bars={@all_periods.filter(period => shown.has(period.span.first))}
  />
}

fn what_comes_next(all_periods: [Period], day: Date, final: Money) -> Text {
  next = all_periods.first_where(period => period.span.first > day and period.final != final)
    else return "No later date in the term changes that."
  "The final bill holds through {words.weekday_and_day(shifted(next.span.first, -1))}. "
    + "A day later, the bill is {money((next.final - final).abs())} "
    + if next.final > final { "higher." } else { "lower." }
}

// The chart's height spans these amounts, which always include zero.
data Scale { lowest: Money, highest: Money }

fn Scale.new(bars: [Period]) -> Scale {
  effects = bars.map(bar => bar.effect)
  Scale { lowest: min(effects.min() else 0, 0), highest: max(effects.max() else 0, 0) }
}

fn Scale.percent_down(self, amount: Money) -> F64 {
  if @lowest == @highest { return 50.0 }
  100.0 * F64(@highest - amount) / F64(@highest - @lowest)
}

view Chart(change: Change, day: Date, shown: Span, bars: List<Period>) {
  live scale = Scale(bars)

  <Track>
    view label() {
      <div class="legend">
        <p>"What this {change.kind.name} does to the bill on each date"</p>
        <p><i class="saves"></i>"Saves money"</p>
        <p><i class="costs"></i>"Costs more"</p>
        <p><i class="short"></i>"Below a minimum"</p>
      </div>
    }
    <DragArea
      change={change}
      shown={shown}
      class="chart"
      role="img"
      aria-label={bars.map(bar => "{words.days(bar.span)}: {words.effect(bar.effect)}.").join(" ")}
    >
      <div class="cursor" style.--at="{middle_of(shown.nearest(day), shown)}%">
        <span>"{words.day(day)} · final bill {money(state.statement.final.total())}"</span>
      </div>
      <div class="plot">
        <div class="zero" style.top="{@scale.percent_down(0)}%"></div>
        for bar in bars {
          <Band days={Span { ..bar.span, last: min(bar.span.last, shown.last) }} shown={shown}>
            <Bar period={bar} scale={@scale} is_current={bar.span.has(day)}/>
          </Band>
        }
      </div>
    </DragArea>
  </Track>
}

view Bar(period: Period, scale: Scale, is_current: Bool) {
  live top = scale.percent_down(max(period.effect, 0))
  live bottom = scale.percent_down(min(period.effect, 0))

  <div
    class="column"
    class.saves={period.effect < 0}
    class.costs={period.effect > 0}
    class.short={period.falls_short}
    class.current={is_current}
    style.top="{@top}%"
    style.height="{@bottom - @top}%"
  >
    <span>{words.signed_money(period.effect, is_brief: true)}</span>
  </div>
}
