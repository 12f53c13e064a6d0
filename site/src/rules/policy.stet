// What the school's terms say that a student owes, in cents. The statement is proved to agree with
// this. None of it runs, and it has to stay apart from the code that it checks.
import time { Date }
import ./courses { AsOf, Course, tenths_held }
import ./terms { Terms, refund_percent }

// This is the price of the credits that are held at that point.
pub spec fn tuition(terms: Terms, courses: [Course], as_of: AsOf) -> Int {
  terms.tuition.cents_for(tenths_held(courses, as_of, :total))
}

// A rise in price is charged in full, and a fall is refunded at the day's rate.
pub spec fn tuition_change(terms: Terms, courses: [Course], day: Date) -> Int {
  opaque

  rise = tuition(terms, courses, :end_of(day)) - tuition(terms, courses, :start_of(day))
  if rise >= 0 { rise } else { -refund_of(-rise, terms, day) }
}

// This is to the nearest cent, and half a cent rounds up.
spec fn refund_of(cents: Int, terms: Terms, day: Date) -> Int {
  claim if cents >= 0 {
    -50 < result * 100 - cents * refund_percent(terms.refunds, day) <= 50
  }

  (cents * refund_percent(terms.refunds, day) + 50) / 100
}
