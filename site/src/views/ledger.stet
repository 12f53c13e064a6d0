// The dated adjustments, in order and with their reasons.
import ../reasons { reasons }
import ../rules/adjustment { Adjustment }
import ../state
import ../words
import ./totals { Effect }

pub view Ledger() {
  if state.statement.adjustments.is_empty() {
    <p class="muted">"Nothing is added or dropped, so the original bill stands."</p>
  }
  <ol class="ledger">
    for adjustment in state.statement.adjustments { <LedgerDay adjustment={adjustment}/> }
  </ol>
}

view LedgerDay(adjustment: Adjustment) {
  live changes = state.changes.filter(change => state.plan.date_of(change) == adjustment.day)

  <li>
    <div class="day">
      <div>
        <h3>{@changes.map(change => change.label()).join(", ")}</h3>
        <small>
          "{words.weekday_and_day(adjustment.day)} · {words.week(adjustment.day)} · "
          "{words.number(adjustment.before.credits)} → {words.credits(adjustment.after.credits)}"
        </small>
      </div>
      <Effect amount={adjustment.change.total()}/>
    </div>
    for reason in reasons(state.plan, adjustment) {
      <div class="reason">
        <div>{reason.line.label}" "<small>{reason.why}</small></div>
        <Effect amount={reason.amount}/>
      </div>
    }
  </li>
}
