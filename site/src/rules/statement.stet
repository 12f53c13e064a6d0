// The term's bill from start to finish: the original, each dated adjustment, and the final bill.
import time { Date }
import ./adjustment { Adjustment, adjust }
import ./amounts { Money }
import ./bill { Bill, Line, at_registration }
import ./courses {
  AsOf, Course, after_days, are_change_days, change_days, credits_hold_until_next_change, fees_held,
  has_happened, load, tenths_held,
}
import ./policy
import ./terms { Terms }

pub type Statement {
  pub readonly original: Bill,
  pub readonly adjustments: List<Adjustment>,
  pub readonly final: Bill,
  // This is what the tuition would be if the student had registered for just the final courses.
  pub readonly price_of_final_credits: Money,
  pub readonly kept_tuition: Money,
}
  // The original bill plus the dated adjustments equals the final bill exactly.
  claim @original.cents() + @adjustments.sum(it => it.change.cents()) == @final.cents()
  // So does each line, which means that no amount moves from one line to another.
  claim every line: Line {
    @original.cents_on(line) + @adjustments.sum(it => it.change.cents_on(line))
      == @final.cents_on(line)
  }
  // No order of adds and drops takes the tuition below the price of the credits that are left.
  claim @final.tuition == @price_of_final_credits + @kept_tuition and @kept_tuition >= 0

pub fn Statement.new(terms: Terms, courses: [Course]) -> Statement {
  claim result.original.is_original(terms, courses)

  // Every add and drop has its day's adjustment.
  claim result.adjustments.map(it => it.day) == change_days(courses)
  claim every it in result.adjustments { it.describes_its_day(terms, courses) }

  claim every it in result.adjustments {
    it.change.tuition.units == policy.tuition_change(terms, courses, it.day)
      and it.change.course_fees.units == policy.course_fee_change(terms, courses, it.day)
      and it.change.late_fees.units == policy.late_fees(terms, courses, it.day)
      and it.change.scholarships.units
        == policy.awarded(terms, courses, :start_of(it.day))
          - policy.awarded(terms, courses, :end_of(it.day))
  }

  // Scholarships stay fixed after the census.
  claim result.final.scholarships.units == -policy.awarded(terms, courses, :finish)
  claim every it in result.adjustments {
    if terms.census is some(census) and it.day > census { it.change.scholarships == 0 }
  }

  // No fee comes back by more than was charged, so the courses that remain are paid for in full.
  claim result.final.course_fees.units >= fees_held(courses, :finish)

  claim result.price_of_final_credits.units == policy.tuition(terms, courses, :finish)

  // A drop that stays within the flat-rate range refunds no tuition.
  claim every it in result.adjustments {
    if is_in_flat_range(terms, courses, :start_of(it.day))
        and is_in_flat_range(terms, courses, :end_of(it.day)) {
      it.change.tuition == 0
    }
  }

  // No order of adds and drops charges insurance or term fees twice.
  claim result.final.charges_once(terms)

  original = at_registration(terms, courses)
  days = change_days(courses)
  var adjustments = List<Adjustment>(), billed = original
  var kept_tuition = Money(0)
  for at, day in days {
    invariant original.cents() + adjustments.sum(it => it.change.cents()) == billed.cents()
    invariant every line: Line {
      original.cents_on(line) + adjustments.sum(it => it.change.cents_on(line))
        == billed.cents_on(line)
    }

    invariant adjustments.map(it => it.day) == days[..at]
    invariant billed.tuition.units
      == policy.tuition(terms, courses, after_days(days, at)) + kept_tuition.units
    invariant kept_tuition >= 0
    invariant billed.scholarships.units == -policy.awarded(terms, courses, after_days(days, at))
    invariant billed.course_fees.units >= fees_held(courses, after_days(days, at))

    proof nothing_moves_until_next_change(terms, courses, days, at, :start_of(day))
    proof policy.no_fee_is_over_refunded(terms, courses, day)
    next = adjust(terms, courses, day, billed)
    billed = billed.plus(next.change)
    kept_tuition += next.kept_tuition
    adjustments.push(next)
  }

  proof nothing_moves_until_next_change(terms, courses, days, days.size, :finish)
  price_of_final_credits = terms.tuition.price(load(courses, :finish).credits)
  Statement { original, adjustments, final: billed, price_of_final_credits, kept_tuition }
}

pub fn Statement.adjusted_by(self) -> Money {
  claim result.units == @adjustments.sum(it => it.change.cents())

  @final.total() - @original.total()
}

spec fn is_in_flat_range(terms: Terms, courses: [Course], as_of: AsOf) -> Bool {
  terms.tuition.flat_from.units
    <= tenths_held(courses, as_of, :total)
    <= terms.tuition.flat_to.units
}

// Between one day that has changes and the next, the student owes the same.
proof fn nothing_moves_until_next_change(
  terms: Terms,
  courses: [Course],
  days: [Date],
  done: Size,
  as_of: AsOf,
) {
  require are_change_days(days, courses)
  require done <= days.size
  require done == 0 or has_happened(days[done - 1], as_of)
  require done == days.size or not has_happened(days[done], as_of)

  spec last_change = after_days(days, done)
  claim policy.tuition(terms, courses, as_of) == policy.tuition(terms, courses, last_change)
  claim fees_held(courses, as_of) == fees_held(courses, last_change)
  claim policy.awarded(terms, courses, as_of) == policy.awarded(terms, courses, last_change)

  credits_hold_until_next_change(courses, days, done, as_of, :total)

  // The census may have passed in the meantime.
  if terms.census is some(census)
      and has_happened(census, as_of)
      and not has_happened(census, last_change) {
    credits_hold_until_next_change(courses, days, done, :end_of(census), :total)
  }
}
