// The courses in the basket, and the load that they add up to on each day.
import time { Date }
import unicode
import ./amounts { Credits, Money, Price, StatedCredits }

pub table Mode | label: Str {
  in_person    | "In person"
  online       | "Online"
}

pub type Code = Text where not it.is_blank(), "Enter a code, such as CHEM 110."

// A course with no `added` date is on the original registration. Since each course holds its own
// dates, none can be dropped twice, or before it's added.
pub data Course {
  key code: Code,
  title: Text = "",
  credits: StatedCredits,
  mode: Mode = :in_person,
  fee: Price = 0,
  added: Date? = none,
  dropped: Date? = none,
} where are_in_order(added, dropped), "A course can't be dropped before it's added."

pub fn are_in_order(added: Date?, dropped: Date?) -> Bool {
  if added is some(start) and dropped is some(end) { start <= end } else { true }
}

// Two codes name the same course if they have the same key, which ignores case and the spaces
// round them.
pub fn code_key(code: Str) -> Text { unicode.name_key(code) }

// `except` is the code of a course that's being edited, which doesn't clash with itself.
pub fn is_code_taken(courses: [Course], code: Str, except: Text?) -> Bool {
  key = code_key(code)
  courses.any(other => other.code != except and code_key(other.code) == key)
}

// A point in the term: before any change, on either side of a day's changes, or after every change.
pub type AsOf = registration | start_of(Date) | end_of(Date) | finish

pub fn Course.is_held(self, as_of: AsOf) -> Bool {
  claim result == @is_on_roster(as_of)

  (@added is none or has_happened(@added, as_of)) and not has_happened(@dropped, as_of)
}

// A course counts from the day of its add, and no longer on the day of its drop. Claims go by this
// and not by `is_held`, so that a slip there can't change them too.
pub spec fn Course.is_on_roster(self, as_of: AsOf) -> Bool {
  match as_of {
    :registration => @added is none
    :start_of(day) => not (@added is some(added) and added >= day)
      and not (@dropped is some(dropped) and dropped < day)
    :end_of(day) => not (@added is some(added) and added > day)
      and not (@dropped is some(dropped) and dropped <= day)
    :finish => @dropped is none
  }
}

pub fn has_happened(change: Date?, as_of: AsOf) -> Bool {
  changed_on = change else return false
  match as_of {
    :registration => false
    :start_of(day) => changed_on < day
    :end_of(day) => changed_on <= day
    :finish => true
  }
}

pub fn Course.changes_on(self, day: Date) -> Bool { @added == day or @dropped == day }

// A course that's added and dropped on the same day neither joins nor leaves.
pub fn Course.joins_on(self, day: Date) -> Bool { @added == day and @dropped != day }
pub fn Course.leaves_on(self, day: Date) -> Bool { @dropped == day and @added != day }

pub data Load { credits: Credits, in_person: Credits, fees: Money }
  where 0 <= in_person <= credits and fees >= 0

// A school states a minimum for each of these ways to count credits.
pub type Count = total | in_person

pub fn Load.counted(self, count: Count) -> Credits {
  match count {
    :total => @credits
    :in_person => @in_person
  }
}

pub fn load(courses: [Course], as_of: AsOf) -> Load {
  claim result.credits.units == tenths_held(courses, as_of, :total)
  claim result.in_person.units == tenths_held(courses, as_of, :in_person)
  claim result.fees.units == fees_held(courses, as_of)

  var credits = Credits(0), in_person = Credits(0), fees = Money(0)
  for course in courses {
    if not course.is_held(as_of) { continue }
    credits += course.credits
    if course.mode == :in_person { in_person += course.credits }
    fees += course.fee
  }

  Load { credits, in_person, fees }
}

// Claims count a load in tenths of a credit, by a sum that can't overflow.
pub spec fn tenths_held(courses: [Course], as_of: AsOf, count: Count) -> Int {
  courses.sum(course => {
    is_counted = course.is_on_roster(as_of) and (count == :total or course.mode == :in_person)
    if is_counted { course.credits.units } else { 0 }
  })
}

// This is in cents, as is every amount that a spec function gives.
pub spec fn fees_held(courses: [Course], as_of: AsOf) -> Int {
  courses.sum(course => if course.is_on_roster(as_of) { course.fee.units } else { 0 })
}

// Returns each day that has an add or a drop, once and in order.
pub fn change_days(courses: [Course]) -> List<Date> {
  claim are_change_days(result, courses)

  var days = Set<Date>()
  for at, course in courses {
    invariant every day: Date {
      days.has(day) == courses[..at].any(done => done.changes_on(day))
    }

    if course.added is some(day) { days.add(day) }
    if course.dropped is some(day) { days.add(day) }
  }

  days.keys().sorted()
}

pub spec fn are_change_days(days: [Date], courses: [Course]) -> Bool {
  is_complete = every day: Date {
    days.has(day) == courses.any(course => course.changes_on(day))
  }

  is_in_order = every later in 0..days.size {
    every earlier in 0..later { days[earlier] < days[later] }
  }

  is_complete and is_in_order
}

// Returns the point in the term that follows the first `done` of these days.
pub fn after_days(days: [Date], done: Size) -> AsOf {
  if done == 0 { :registration } else { :end_of(days[done - 1]) }
}

// Between one day that has changes and the next, the load stays the same.
pub proof fn credits_hold_until_next_change(
  courses: [Course],
  days: [Date],
  done: Size,
  as_of: AsOf,
  count: Count,
) {
  require are_change_days(days, courses)

  require done <= days.size
  require done == 0 or has_happened(days[done - 1], as_of)
  require done == days.size or not has_happened(days[done], as_of)

  claim tenths_held(courses, as_of, count) == tenths_held(courses, after_days(days, done), count)
  claim fees_held(courses, as_of) == fees_held(courses, after_days(days, done))

  // Each add is on one of the days.
  prove every course in courses {
    if course.added is some(day) { days.has(day) }
  }

  // So is each drop, which leaves the same courses held at both points.
  prove every course in courses {
    course.is_on_roster(as_of) == course.is_on_roster(after_days(days, done))
  }
}
