// The courses in the basket, and the load that they add up to on each day.
import time { Date }
import ./amounts { Credits, Money, Price, StatedCredits }

pub table Mode | label: Str {
  in_person    | "In person"
  online       | "Online"
}

pub type Code = Text where not it.is_blank(), "Enter a code, such as CHEM 110."

// A course with no `added` date is on the original registration. Since each course holds its own
// dates, none can be dropped twice, or before it's added.
pub data Course {
  key code: Code,
  title: Text = "",
  credits: StatedCredits,
  mode: Mode = :in_person,
  fee: Price = 0,
  added: Date? = none,
  dropped: Date? = none,
} where are_in_order(added, dropped), "A course can't be dropped before it's added."

pub fn are_in_order(added: Date?, dropped: Date?) -> Bool {
  if added is some(start) and dropped is some(end) { start <= end } else { true }
}

// A point in the term: before any change, at the end of a day, or after every change.
pub type AsOf = registration | end_of(Date) | finish

pub fn Course.is_held(self, as_of: AsOf) -> Bool {
  (@added is none or has_happened(@added, as_of)) and not has_happened(@dropped, as_of)
}

fn has_happened(change: Date?, as_of: AsOf) -> Bool {
  changed_on = change else return false
  match as_of {
    :registration => false
    :end_of(day) => changed_on <= day
    :finish => true
  }
}

pub fn Course.changes_on(self, day: Date) -> Bool { @added == day or @dropped == day }

// A course that's added and dropped on the same day neither joins nor leaves.
pub fn Course.joins_on(self, day: Date) -> Bool { @added == day and @dropped != day }
pub fn Course.leaves_on(self, day: Date) -> Bool { @dropped == day and @added != day }

pub data Load { credits: Credits, in_person: Credits, fees: Money }
  where 0 <= in_person <= credits and fees >= 0

pub fn load(courses: [Course], as_of: AsOf) -> Load {
  held = courses.filter(course => course.is_held(as_of))
  Load {
    credits: held.sum(course => course.credits),
    in_person: held.sum(course => if course.mode == :in_person { course.credits } else { 0 }),
    fees: held.sum(course => course.fee),
  }
}

// Returns each day that has an add or a drop, once and in order.
pub fn change_days(courses: [Course]) -> List<Date> {
  claim every day: Date {
    result.has(day) == courses.any(course => course.changes_on(day))
  }

  claim every later in 0..result.size {
    every earlier in 0..later { result[earlier] < result[later] }
  }

  var days = Set<Date>()
  for at, course in courses {
    invariant every day: Date {
      days.has(day) == courses[..at].any(done => done.changes_on(day))
    }

    if course.added is some(day) { days.add(day) }
    if course.dropped is some(day) { days.add(day) }
  }

  days.keys().sorted()
}
