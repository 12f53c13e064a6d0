// What the school's terms say that a student owes, in cents. The statement is proved to agree with
// this. None of it runs, and it has to stay apart from the code that it checks.
import time { Date }
import ./bill { Line }
import ./courses {
  AsOf, Course, after_days, are_change_days, change_days, credits_hold_until_next_change, fees_held,
  has_happened, tenths_held,
}
import ./falls { Fall, cents_kept_above }
import ./terms { Terms, refund_percent, refunds_only_shrink }

part proofs/policy

// This is what a day's adds and drops do to one line of the bill.
pub spec fn change(terms: Terms, courses: [Course], day: Date, line: Line) -> Int {
  (start, end) = (AsOf.start_of(day), AsOf.end_of(day))
  match line {
    :tuition => tuition_change(terms, courses, day)
    :course_fees => course_fee_change(terms, courses, day)
    :term_fees => term_fees(terms, courses, end) - term_fees(terms, courses, start)
    :late_fees => late_fees(terms, courses, day)
    :insurance => insurance(terms, courses, end) - insurance(terms, courses, start)
    :scholarships => awarded(terms, courses, start) - awarded(terms, courses, end)
  }
}

// This is the price of the credits that are held at that point.
pub spec fn tuition(terms: Terms, courses: [Course], as_of: AsOf) -> Int {
  terms.tuition.cents_for(tenths_held(courses, as_of, :total))
}

// Tuition is at least the price of the credits that remain, and at most the price of those that
// were held at registration or at the end of some day so far.
pub spec fn is_fair_tuition(terms: Terms, courses: [Course], as_of: AsOf, cents: Int) -> Bool {
  opaque

  is_within_a_price = cents <= tuition(terms, courses, :registration) or any day: Date {
    has_happened(day, as_of) and cents <= tuition(terms, courses, :end_of(day))
  }

  cents >= tuition(terms, courses, as_of) and is_within_a_price
}

// A fall in price is refunded at the day's rate. A rise is charged, less what the school had kept
// of that part of the price.
pub spec fn tuition_change(terms: Terms, courses: [Course], day: Date) -> Int {
  opaque

  (from, to) = (tuition(terms, courses, :start_of(day)), tuition(terms, courses, :end_of(day)))
  if to < from { return -refund_of(from - to, terms, day) }
  already_kept = kept_above(terms, courses, :start_of(day), from)
    - kept_above(terms, courses, :start_of(day), to)
  to - from - already_kept
}

// This is what the school would still keep of the falls so far, if the price now rose to `price`.
pub spec fn kept_above(terms: Terms, courses: [Course], as_of: AsOf, price: Int) -> Int {
  opaque

  days = change_days(courses)
  kept_of_first(terms, courses, days, days.count(day => has_happened(day, as_of)), price)
}

// These falls are just what's left of those up to that point.
pub spec fn are_falls(falls: [Fall], terms: Terms, courses: [Course], as_of: AsOf) -> Bool {
  opaque

  every price: Int {
    cents_kept_above(falls, price) == kept_above(terms, courses, as_of, price)
  }
}

// Goes back through the first `done` of these days. All that's left of a day's fall is the part
// that's above every later price.
spec fn kept_of_first(
  terms: Terms,
  courses: [Course],
  days: [Date],
  done: Int,
  later_price: Int,
) -> Int {
  claim result >= 0

  if done <= 0 or done > days.size { return 0 }
  day = days[done - 1]
  floor = max(later_price, tuition(terms, courses, :end_of(day)))
  left = max(tuition(terms, courses, :start_of(day)) - floor, 0)
  left - refund_of(left, terms, day) + kept_of_first(terms, courses, days, done - 1, floor)
}

// This is to the nearest cent, and half a cent rounds up.
spec fn refund_of(cents: Int, terms: Terms, day: Date) -> Int {
  claim if cents >= 0 {
    -50 < result * 100 - cents * refund_percent(terms.refunds, day) <= 50
  }

  (cents * refund_percent(terms.refunds, day) + 50) / 100
}

// A course's fee is charged on the day that it joins the roster. If the school refunds fees, those
// of the courses that leave come back at the day's rate.
pub spec fn course_fee_change(terms: Terms, courses: [Course], day: Date) -> Int {
  opaque

  refundable = if terms.refunds_course_fees { fees_leaving(courses, day) } else { 0 }
  fees_joining(courses, day) - refund_of(refundable, terms, day)
}

// A drop never adds to the course fees, and never brings back more than its course's fee.
pub proof fn no_fee_is_over_refunded(terms: Terms, courses: [Course], day: Date) {
  spec net = course_fee_change(terms, courses, day)
  claim 0 <= fees_joining(courses, day) - net <= fees_leaving(courses, day)
  claim fees_held(courses, :start_of(day)) + net >= fees_held(courses, :end_of(day))

  prove fees_leaving(courses, day) >= 0
  prove fees_held(courses, :start_of(day)) + fees_joining(courses, day)
    == fees_held(courses, :end_of(day)) + fees_leaving(courses, day)
}

pub spec fn fees_joining(courses: [Course], day: Date) -> Int {
  courses.sum(course => if joins(course, day) { course.fee.units } else { 0 })
}

pub spec fn fees_leaving(courses: [Course], day: Date) -> Int {
  courses.sum(course => if leaves(course, day) { course.fee.units } else { 0 })
}

spec fn joins(course: Course, day: Date) -> Bool {
  course.is_on_roster(:end_of(day)) and not course.is_on_roster(:start_of(day))
}

spec fn leaves(course: Course, day: Date) -> Bool {
  course.is_on_roster(:start_of(day)) and not course.is_on_roster(:end_of(day))
}

pub spec fn late_fees(terms: Terms, courses: [Course], day: Date) -> Int {
  opaque

  adds = courses.count(course => joins(course, day))
  if day > terms.late_add.free_through { adds * terms.late_add.fee.units } else { 0 }
}

// Scholarships follow the credits through the census, and then go by that day's credits.
pub spec fn awarded(terms: Terms, courses: [Course], as_of: AsOf) -> Int {
  opaque

  counted: AsOf = if terms.census is some(census) and has_happened(census, as_of) {
    :end_of(census)
  } else {
    as_of
  }

  terms.cents_awarded(tenths_held(courses, counted, :total))
}

// Term fees are owed by a student who has credits, or who has begun a day with some once the refund
// was no longer whole.
pub spec fn term_fees(terms: Terms, courses: [Course], as_of: AsOf) -> Int {
  opaque

  is_owed = tenths_held(courses, as_of, :total) > 0 or any day: Date {
    has_happened(day, as_of)
      and refund_percent(terms.refunds, day) < 100
      and tenths_held(courses, :start_of(day), :total) > 0
  }

  if is_owed { terms.term_fees.units } else { 0 }
}

// The premium is owed by a student who needs the insurance, or who has begun a day needing it once
// it could no longer be refunded.
pub spec fn insurance(terms: Terms, courses: [Course], as_of: AsOf) -> Int {
  opaque

  is_owed = needs_insurance(terms, courses, as_of) or any day: Date {
    has_happened(day, as_of)
      and day > terms.insurance.refund_through
      and needs_insurance(terms, courses, :start_of(day))
  }

  if is_owed { terms.insurance.premium.units } else { 0 }
}

spec fn needs_insurance(terms: Terms, courses: [Course], as_of: AsOf) -> Bool {
  terms.insurance.is_required_at(tenths_held(courses, as_of, :total))
}
