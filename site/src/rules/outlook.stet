// What one add or drop does to the final bill, and what it would do on each other date.
import fields
import time { Date }
import ./amounts { Money }
import ./minimums { falls_short }
import ./plan { Change, Plan }
import ./span { Run, Span, are_apart_and_in_order, runs }
import ./statement { Statement }

data Outcome { final: Money, falls_short: Bool }

// Every date in a period has the same outcome. `effect` is what the change then adds to the bill.
pub data Period { key span: Span, final: Money, effect: Money, falls_short: Bool }
pub Period is fields.Fields

spec fn final_bill(plan: Plan) -> Money { Statement(plan.terms, plan.courses).final.total() }

// These are the bill and the warning that the page gives once the change is moved to that day.
spec fn is_outcome_on(plan: Plan, change: Change, day: Date, final: Money, is_short: Bool) -> Bool {
  opaque

  moved = plan.with_date(change, day)
  final == final_bill(moved) and is_short == falls_short(moved.terms.minimums, moved.courses)
}

fn outcome(plan: Plan) -> Outcome {
  Outcome {
    final: Statement(plan.terms, plan.courses).final.total(),
    falls_short: falls_short(plan.terms.minimums, plan.courses),
  }
}

pub fn bill_without(plan: Plan, change: Change) -> Money {
  rest = plan.without(change)
  Statement(rest.terms, rest.courses).final.total()
}

// A change moves its own day's adjustment, and may also move those of later adds and drops.
pub data EffectParts { day: Date, on_the_day: Money, later: Money }

pub fn effect_parts(plan: Plan, change: Change) -> EffectParts? {
  claim result?.day == plan.date_of(change)
  claim if result is some(parts) {
    parts.on_the_day.units
      == cents_adjusted(plan, parts.day) - cents_adjusted(plan.without(change), parts.day)
  }

  // The two parts add up to the effect exactly.
  claim if result is some(parts) {
    parts.on_the_day + parts.later == final_bill(plan) - final_bill(plan.without(change))
  }

  day = try plan.date_of(change)
  rest = plan.without(change)
  (planned, without) = (Statement(plan.terms, plan.courses), Statement(rest.terms, rest.courses))
  on_the_day = planned.adjusted_on(day) - without.adjusted_on(day)
  EffectParts { day, on_the_day, later: planned.final.total() - without.final.total() - on_the_day }
}

spec fn cents_adjusted(plan: Plan, day: Date) -> Int {
  Statement(plan.terms, plan.courses).cents_adjusted_on(day)
}

// Returns none for a date that the change can't have.
fn outcome_on(plan: Plan, change: Change, day: Date) -> Outcome? {
  claim (result is not none) == plan.is_allowed(change, day)
  claim if result is some(it) { is_outcome_on(plan, change, day, it.final, it.falls_short) }

  if plan.allows(change, day) { outcome(plan.with_date(change, day)) } else { none }
}

pub fn periods(plan: Plan, change: Change, within: Span) -> List<Period> {
  // Each date that the change may have is in just one period, and no other date is in any.
  claim every day: Date {
    (within.has(day) and plan.is_allowed(change, day))
      == any period in result { period.span.has(day) }
  }

  claim every later in 0..result.size {
    every earlier in 0..later { result[earlier].span.last < result[later].span.first }
  }

  // A period gives the bill and the warning that moving the change to any of its dates would.
  claim every period in result {
    every day: Date {
      if period.span.has(day) {
        is_outcome_on(plan, change, day, period.final, period.falls_short)
      }
    }
  }

  claim every period in result {
    period.effect == period.final - final_bill(plan.without(change))
  }

  baseline = bill_without(plan, change)
  all = runs(within, day => outcome_on(plan, change, day))
  prove every run in all {
    every day: Date {
      if run.span.has(day) { outcome_on(plan, change, day) == run.value }
    }
  }

  prove every run in all {
    every day: Date {
      if run.span.has(day) { plan.is_allowed(change, day) == (run.value is not none) }
    }
  }

  allowed_periods(all, baseline)
}

fn allowed_periods(all: [Run<Outcome?>], baseline: Money) -> List<Period> {
  proved require are_apart_and_in_order(all)
  claim every run in all {
    run.value is none or any period in result { period.span == run.span }
  }

  claim every period in result {
    any run in all { period.is_made_from(run) }
  }

  claim every period in result { period.effect == period.final - baseline }
  claim every later in 0..result.size {
    every earlier in 0..later { result[earlier].span.last < result[later].span.first }
  }

  var found = List<Period>()
  for at, run in all {
    invariant every period in found {
      any done in all[..at] { period.is_made_from(done) }
    }

    Outcome { final, falls_short } = run.value else continue
    found.push(Period { span: run.span, final, effect: final - baseline, falls_short })
  }

  found
}

spec fn Period.is_made_from(self, run: Run<Outcome?>) -> Bool {
  run.span == @span and run.value == Outcome { final: @final, falls_short: @falls_short }
}
