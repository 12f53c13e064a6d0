// Ranges of days, including those over which a change's date can slide.
import time { Date }
import ./terms { Terms }

// Both ends are included.
pub data Span { first: Date, last: Date } where first <= last

pub fn Span.size(self) -> Int { time.days_between(@first, @last) + 1 }
pub fn Span.has(self, day: Date) -> Bool { @first <= day <= @last }
pub fn Span.nearest(self, day: Date) -> Date { min(max(day, @first), @last) }
pub fn Span.offset_of(self, day: Date) -> Int { time.days_between(@first, day) }
pub fn Span.day_at(self, offset: Int) -> Date { @nearest(shifted(@first, offset)) }

// This is true if someone who's told just the month and the day would find this one in the span.
pub fn Span.implies_year_of(self, day: Date) -> Bool {
  for year in @first.year..=@last.year {
    namesake = Date.of(year, day.month, day.day) else continue
    if namesake != day and @has(namesake) { return false }
  }

  @has(day)
}

fn Span.days(self) -> List<Date> {
  claim result.size > 0 and result[0] == @first and result[result.size - 1] == @last
  claim every at in 1..result.size {
    result[at - 1] < result[at] and every day: Date { day <= result[at - 1] or result[at] <= day }
  }

  @first.through(@last)
}

// At the ends of the calendar, a date that can't move stays where it is.
pub fn shifted(day: Date, days: Int) -> Date { day.plus_days(days) else day }

// This starts a few days early, so that there's room for a change before any deadline.
pub fn whole_term(terms: Terms) -> Span {
  claim result.first <= terms.calendar.first_day and result.last == terms.calendar.last_day
  claim result.has_every_deadline(terms)

  earliest = min(terms.calendar.first_day, terms.deadlines().min() else terms.calendar.first_day)
  Span { first: shifted(earliest, -4), last: terms.calendar.last_day }
}

// Prices stop moving after the last deadline, so most plans need only these first weeks.
pub fn first_weeks(terms: Terms) -> Span {
  claim result.first == whole_term(terms).first and result.has_every_deadline(terms)

  whole = whole_term(terms)
  latest = max(terms.calendar.first_day, terms.deadlines().max() else terms.calendar.first_day)
  Span { first: whole.first, last: whole.nearest(shifted(latest, 7)) }
}

spec fn Span.has_every_deadline(self, terms: Terms) -> Bool {
  @has(terms.late_add.free_through)
    and @has(terms.insurance.refund_through)
    and @has(terms.census else @first)
    and every step in terms.refunds { @has(step.through) }
}

pub data Run<T> { key span: Span, value: T }

pub spec fn are_apart_and_in_order<T>(all: [Run<T>]) -> Bool {
  every later in 0..all.size {
    every earlier in 0..later { all[earlier].span.last < all[later].span.first }
  }
}

// Splits a span wherever a day's value differs from the day before's. The last claim calls
// `value_on`, so that can't read a page's var.
pub fn runs<T: Equal + Owned>(within: Span, value_on: fn(Date) -> T) -> List<Run<T>> {
  claim every day: Date {
    within.has(day) == any run in result { run.span.has(day) }
  }

  claim are_apart_and_in_order(result)
  claim every run in result {
    every day: Date {
      if run.span.has(day) { value_on(day) == run.value }
    }
  }

  days = within.days()
  var ended = List<Run<T>>()
  var current = Run { span: Span { first: days[0], last: days[0] }, value: value_on(days[0]) }
  for at in 1..days.size {
    invariant within.first <= current.span.first and current.span.last == days[at - 1]
    invariant every day: Date {
      (within.first <= day < current.span.first) == any run in ended { run.span.has(day) }
    }

    invariant every run in ended { run.span.last < current.span.first }
    invariant are_apart_and_in_order(ended)
    invariant every day: Date {
      if current.span.has(day) { value_on(day) == current.value }
    }

    invariant every run in ended {
      every day: Date {
        if run.span.has(day) { value_on(day) == run.value }
      }
    }

    next = days[at]
    value = value_on(next)
    if value == current.value {
      current.span.last = next
    } else {
      ended.push(current)
      current = Run { span: Span { first: next, last: next }, value }
    }
  }

  ended.push(current)
  ended
}
