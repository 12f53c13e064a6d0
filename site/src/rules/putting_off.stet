// How long a plan's adds and drops can all wait before the final bill differs.
import time { Date }
import ./amounts { Money }
import ./courses { Course, change_days }
import ./span { shifted, whole_term }
import ./statement { Statement }
import ./terms { Terms }

// `through` is a date of the first change. `then` is what one more day adds to the bill, or none
// if a change would pass the last day of classes.
pub data SameBill { through: Date, then: Money? }

pub fn same_bill(terms: Terms, courses: [Course]) -> SameBill? {
  spec dates = change_days(courses)
  claim (result is none) == dates.is_empty()
  claim if result is some(same) {
    delay = time.days_between(dates[0], same.through)
    room = time.days_between(dates[dates.size - 1], terms.calendar.last_day)

    // It puts no change past the last day of classes, and gives the date alone only at that limit.
    0 <= delay <= max(room, 0) and (same.then is none) == (delay >= room)
  }

  // The next day's bill differs by just the amount that's given.
  claim if result is some(same) and same.then is some(more) {
    delay = time.days_between(dates[0], same.through)
    more != 0 and more == bill_after(terms, courses, delay + 1) - bill_after(terms, courses, 0)
  }

  // Until then the bill is the same, on each day from when the last change is in the term.
  claim if result is some(same) {
    every delay in 1..=time.days_between(dates[0], same.through) {
      if delay > time.days_between(dates[dates.size - 1], whole_term(terms).first) {
        bill_after(terms, courses, delay) == bill_after(terms, courses, 0)
      }
    }
  }

  days = change_days(courses)
  (first, last) = (try days.first(), try days.last())
  planned = bill_after(terms, courses, 0)
  longest = max(time.days_between(last, terms.calendar.last_day), 0)

  // Changes that are left over from another year cross no deadline on their way to this term.
  idle = max(time.days_between(last, whole_term(terms).first), 0)
  for delay in idle..longest {
    then = bill_after(terms, courses, delay + 1) - planned
    if then != 0 { return SameBill { through: shifted(first, delay), then } }
  }

  SameBill { through: shifted(first, longest), then: none }
}

fn bill_after(terms: Terms, courses: [Course], delay: Int) -> Money {
  Statement(terms, courses.map(course => put_off(course, delay))).final.total()
}

fn put_off(course: Course, delay: Int) -> Course {
  claim result == Course { ..course, added: result.added, dropped: result.dropped }
  claim is_put_off(course.added, result.added, delay)
  claim is_put_off(course.dropped, result.dropped, delay)

  Course {
    ..course,
    added: course.added.map(day => shifted(day, delay)),
    dropped: course.dropped.map(day => shifted(day, delay)),
  }
}

spec fn is_put_off(before: Date?, after: Date?, delay: Int) -> Bool {
  day = before else return after is none
  day.plus_days(delay) is none or after == day.plus_days(delay)
}
