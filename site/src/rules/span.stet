// Ranges of days, including those over which a change's date can slide.
import time { Date }
import ./terms { Terms }

// Both ends are included.
pub data Span { first: Date, last: Date } where first <= last

pub fn Span.size(self) -> Int { time.days_between(@first, @last) + 1 }
pub fn Span.has(self, day: Date) -> Bool { @first <= day <= @last }
pub fn Span.nearest(self, day: Date) -> Date { min(max(day, @first), @last) }
pub fn Span.offset_of(self, day: Date) -> Int { time.days_between(@first, day) }
pub fn Span.day_at(self, offset: Int) -> Date { @nearest(shifted(@first, offset)) }

// At the ends of the calendar, a date that can't move stays where it is.
pub fn shifted(day: Date, days: Int) -> Date { day.plus_days(days) else day }

// This starts a few days early, so that there's room for a change before any deadline.
pub fn whole_term(terms: Terms) -> Span {
  claim result.first <= terms.calendar.first_day and result.last == terms.calendar.last_day
  claim every deadline in terms.deadlines() { result.first <= deadline <= result.last }

  earliest = min(terms.calendar.first_day, terms.deadlines().min() else terms.calendar.first_day)
  Span { first: shifted(earliest, -4), last: terms.calendar.last_day }
}

// Prices stop moving after the last deadline, so most plans need only these first weeks.
pub fn first_weeks(terms: Terms) -> Span {
  whole = whole_term(terms)
  latest = max(terms.calendar.first_day, terms.deadlines().max() else terms.calendar.first_day)
  Span { first: whole.first, last: whole.nearest(shifted(latest, 7)) }
}

pub data Run<T> { key span: Span, value: T }

// Splits a span wherever a day's value differs from the day before's.
pub fn runs<T: Equal + Owned>(within: Span, value_on: fn(Date) -> T) -> List<Run<T>> {
  var found = List<Run<T>>()
  for day in within.first.through(within.last) {
    value = value_on(day)
    if not found.is_empty() and found[found.size - 1].value == value {
      found[found.size - 1].span.last = day
    } else {
      found.push(Run { span: Span { first: day, last: day }, value })
    }
  }

  found
}
