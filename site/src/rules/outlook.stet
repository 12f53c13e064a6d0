// What the final bill would be if one add or drop had each other date.
import fields
import time { Date }
import ./amounts { Money }
import ./minimums { falls_short }
import ./plan { Change, Plan }
import ./span { Span, runs }
import ./statement { Statement }

pub data Outcome { final: Money, falls_short: Bool }

// Every date in a period has the same outcome. `effect` is what the change then adds to the bill.
pub data Period { key span: Span, final: Money, effect: Money, falls_short: Bool }
pub Period is fields.Fields

pub fn outcome(plan: Plan) -> Outcome {
  Outcome {
    final: Statement(plan.terms, plan.courses).final.total(),
    falls_short: falls_short(plan.terms.minimums, plan.courses),
  }
}

pub fn outcome_without(take plan: Plan, change: Change) -> Outcome {
  plan.cancel(change)
  outcome(plan)
}

// Returns none for a date that the change can't have.
fn outcome_on(take plan: Plan, change: Change, day: Date) -> Outcome? {
  if not plan.allows(change, day) { return none }
  plan.set_date(change, day)
  outcome(plan)
}

pub fn periods(plan: Plan, change: Change, within: Span) -> List<Period> {
  baseline = outcome_without(plan, change).final
  runs(within, day => outcome_on(plan, change, day)).filter_map(run => {
    Outcome { final, falls_short } = try run.value
    Period { span: run.span, final, effect: final - baseline, falls_short }
  })
}
