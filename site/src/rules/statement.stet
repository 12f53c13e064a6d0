// The term's bill from start to finish: the original, each dated adjustment, and the final bill.
import time { Date }
import ./adjustment { Adjustment, adjust }
import ./amounts { Money }
import ./bill { Bill, Line, at_registration }
import ./courses { AsOf, Course, after_days, change_days, fees_held, load, tenths_held }
import ./falls { Fall }
import ./policy
import ./terms { Terms }

pub type Statement {
  pub readonly original: Bill,
  pub readonly adjustments: List<Adjustment>,
  pub readonly final: Bill,
  // This is what the tuition would be if the student had registered for just the final courses.
  pub readonly price_of_final_credits: Money,
  pub readonly kept_tuition: Money,
}
  // The original bill plus the dated adjustments equals the final bill exactly.
  claim @original.cents() + @adjustments.sum(it => it.change.cents()) == @final.cents()
  // So does each line, which means that no amount moves from one line to another.
  claim every line: Line {
    @original.cents_on(line) + @adjustments.sum(it => it.change.cents_on(line))
      == @final.cents_on(line)
  }
  // No order of adds and drops takes the tuition below the price of the credits that are left.
  claim @final.tuition == @price_of_final_credits + @kept_tuition and @kept_tuition >= 0

pub fn Statement.new(terms: Terms, courses: [Course]) -> Statement {
  claim result.original.is_original(terms, courses)
  claim result.price_of_final_credits.units == policy.tuition(terms, courses, :finish)

  // Every add and drop has its day's adjustment.
  claim result.adjustments.map(it => it.day) == change_days(courses)
  claim every it in result.adjustments { it.describes_its_day(terms, courses) }

  // Each line of it is what the school's terms give for that day.
  claim every it in result.adjustments {
    every line: Line {
      it.change.cents_on(line) == policy.change(terms, courses, it.day, line)
    }
  }

  // Scholarships stay fixed after the census.
  claim result.final.scholarships.units == -policy.awarded(terms, courses, :finish)
  claim every it in result.adjustments {
    if terms.census is some(census) and it.day > census { it.change.scholarships == 0 }
  }

  // No fee comes back by more than was charged, so the courses that remain are paid for in full.
  claim result.final.course_fees.units >= fees_held(courses, :finish)

  // A drop that stays within the flat-rate range refunds no tuition.
  claim every it in result.adjustments {
    if is_in_flat_range(terms, courses, :start_of(it.day))
        and is_in_flat_range(terms, courses, :end_of(it.day)) {
      it.change.tuition == 0
    }
  }

  // No credits are paid for twice, or not at all, either in the end or after any day.
  claim policy.is_fair_tuition(terms, courses, :finish, result.final.tuition.units)
  claim is_fair_each_day(terms, courses, result.original, result.adjustments)

  // No order of adds and drops charges insurance or term fees twice.
  claim result.final.charges_once(terms)

  // Nor does any order get out of them when they're owed.
  claim result.final.term_fees.units == policy.term_fees(terms, courses, :finish)
  claim result.final.insurance.units == policy.insurance(terms, courses, :finish)

  original = at_registration(terms, courses)
  days = change_days(courses)
  var adjustments = List<Adjustment>(), billed = original
  var falls = List<Fall>(), kept_tuition = Money(0)
  proof policy.nothing_has_fallen_at_registration(terms, courses, days)
  for at, day in days {
    // The bill so far adds up, and is what the student owes after the days that are done.
    invariant original.cents() + adjustments.sum(it => it.change.cents()) == billed.cents()
    invariant adjustments.map(it => it.day) == days[..at]
    invariant billed.tuition.units
      == policy.tuition(terms, courses, after_days(days, at)) + kept_tuition.units
    invariant kept_tuition.units == policy.kept_above(terms, courses, after_days(days, at), 0)
    invariant policy.are_falls(falls, terms, courses, after_days(days, at))
    invariant is_fair_each_day(terms, courses, original, adjustments)
    invariant billed.tuition.units
      == original.tuition.units + adjustments.sum(it => it.change.tuition.units)
    invariant billed.term_fees.units == policy.term_fees(terms, courses, after_days(days, at))
    invariant billed.insurance.units == policy.insurance(terms, courses, after_days(days, at))
    invariant billed.scholarships.units == -policy.awarded(terms, courses, after_days(days, at))
    invariant billed.course_fees.units >= fees_held(courses, after_days(days, at))

    proof policy.nothing_moves_until_next_change(terms, courses, days, at, :start_of(day))
    proof policy.falls_hold_until_next_change(terms, courses, days, at, :start_of(day), falls)
    proof policy.kept_follows_on_each_day(terms, courses, days, at)
    proof policy.price_plus_kept_is_fair(terms, courses, days, at + 1, :end_of(day))
    proof policy.no_fee_is_over_refunded(terms, courses, day)
    next = adjust(terms, courses, day, billed, edit falls)
    prove next.change.scholarships.units == policy.change(terms, courses, day, :scholarships)
    billed = billed.plus(next.change)
    kept_tuition += next.kept_tuition
    proof stays_fair(terms, courses, original, adjustments, next)
    adjustments.push(next)
  }

  proof policy.nothing_moves_until_next_change(terms, courses, days, days.size, :finish)
  proof policy.falls_hold_until_next_change(terms, courses, days, days.size, :finish, falls)
  proof policy.price_plus_kept_is_fair(terms, courses, days, days.size, :finish)
  price_of_final_credits = terms.tuition.price(load(courses, :finish).credits)
  Statement { original, adjustments, final: billed, price_of_final_credits, kept_tuition }
}

pub fn Statement.adjusted_by(self) -> Money {
  claim result.units == @adjustments.sum(it => it.change.cents())

  @final.total() - @original.total()
}

// This is zero on a day that has no add or drop.
pub fn Statement.adjusted_on(self, day: Date) -> Money {
  claim result.units == @cents_adjusted_on(day)

  var adjusted = Money(0)
  for it in @adjustments {
    if it.day == day { adjusted += it.change.total() }
  }

  adjusted
}

pub spec fn Statement.cents_adjusted_on(self, day: Date) -> Int {
  @adjustments.sum(it => if it.day == day { it.change.cents() } else { 0 })
}

spec fn is_in_flat_range(terms: Terms, courses: [Course], as_of: AsOf) -> Bool {
  terms.tuition.flat_from.units
    <= tenths_held(courses, as_of, :total)
    <= terms.tuition.flat_to.units
}

spec fn is_fair_each_day(
  terms: Terms,
  courses: [Course],
  original: Bill,
  adjustments: [Adjustment],
) -> Bool {
  opaque

  every at, latest in adjustments {
    so_far = original.tuition.units + adjustments[..at + 1].sum(it => it.change.tuition.units)
    policy.is_fair_tuition(terms, courses, :end_of(latest.day), so_far)
  }
}

proof fn stays_fair(
  terms: Terms,
  courses: [Course],
  original: Bill,
  earlier: [Adjustment],
  next: Adjustment,
) {
  spec so_far = original.tuition.units + earlier.sum(it => it.change.tuition.units)

  require is_fair_each_day(terms, courses, original, earlier)
  require policy.is_fair_tuition(
    terms,
    courses,
    :end_of(next.day),
    so_far + next.change.tuition.units,
  )

  claim is_fair_each_day(terms, courses, original, earlier + [next])
}
