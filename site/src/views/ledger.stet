// The dated adjustments, in order and with their reasons.
import ../reasons { reasons }
import ../rules/adjustment { Adjustment }
import ../rules/home { HomeAmount }
import ../state
import ../words
import ./home_amounts { HomeEffect }
import ./totals { Effect }

pub view Ledger() {
  live at_home = state.home.map(home => home.adjustments(state.statement))

  if state.statement.adjustments.is_empty() {
    <p class="muted">"Nothing is added or dropped, so the original bill stands."</p>
  }
  <ol class="ledger">
    for at, adjustment in state.statement.adjustments {
      <LedgerDay adjustment={adjustment} at_home={@at_home.map(amounts => amounts[at])}/>
    }
  </ol>
}

view LedgerDay(adjustment: Adjustment, at_home: HomeAmount?) {
  live changes = state.changes.filter(change => state.shown_plan.date_of(change) == adjustment.day)

  <li>
    <div class="day">
      <div>
        <h3>{@changes.map(change => change.label()).join(", ")}</h3>
        <small>
          "{words.weekday_and_day(adjustment.day)} · {words.week(adjustment.day)} · "
          "{words.number(adjustment.before.credits)} → {words.credits(adjustment.after.credits)}"
        </small>
      </div>
      <div class="amount">
        <Effect amount={adjustment.change.total()}/><HomeEffect amount={at_home}/>
      </div>
    </div>
    for reason in reasons(state.shown_plan, adjustment) {
      <div class="reason">
        <div>{reason.line.label}" "<small>{reason.why}</small></div>
        <Effect amount={reason.amount}/>
      </div>
    }
  </li>
}
