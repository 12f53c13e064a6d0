// How long a plan's adds and drops can all wait before the final bill differs.
import time { Date }
import ./amounts { Money }
import ./courses { Course, change_days }
import ./span { shifted, whole_term }
import ./statement { Statement }
import ./terms { Terms }

// `through` is a date of the first change. `then` is what one more day adds to the bill, or none
// if a change would pass the last day of classes.
pub data SameBill { through: Date, then: Money? }

pub fn same_bill(terms: Terms, courses: [Course]) -> SameBill? {
  days = change_days(courses)
  (first, last) = (try days.first(), try days.last())
  planned = bill_after(terms, courses, 0)
  longest = max(time.days_between(last, terms.calendar.last_day), 0)

  // Changes that are left over from another year cross no deadline on their way to this term.
  idle = max(time.days_between(last, whole_term(terms).first), 0)
  for delay in idle..longest {
    then = bill_after(terms, courses, delay + 1) - planned
    if then != 0 { return SameBill { through: shifted(first, delay), then } }
  }

  SameBill { through: shifted(first, longest), then: none }
}

fn bill_after(terms: Terms, courses: [Course], delay: Int) -> Money {
  Statement(terms, courses.map(course => put_off(course, delay))).final.total()
}

fn put_off(course: Course, delay: Int) -> Course {
  Course {
    ..course,
    added: course.added.map(day => shifted(day, delay)),
    dropped: course.dropped.map(day => shifted(day, delay)),
  }
}
