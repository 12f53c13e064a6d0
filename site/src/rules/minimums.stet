// How many credits the student holds through the term, and when that's below a stated minimum.
// Nothing here knows a price, so no saving can silence a warning.
import time { Date }
import ./amounts { Credits }
import ./courses {
  AsOf, Count, Course, after_days, are_change_days, change_days, credits_hold_until_next_change,
  has_happened, load, tenths_held,
}
import ./terms { Minimums }

// A time in which the credits stay the same. It starts on `from`, or else at registration. It's
// over once `until` comes, or else lasts to the end of the term.
pub data Stretch { from: Date?, until: Date? = none, credits: Credits }

pub spec fn Stretch.covers(self, as_of: AsOf) -> Bool {
  (@from is none or has_happened(@from, as_of)) and not has_happened(@until, as_of)
}

spec fn Stretch.start(self) -> AsOf {
  if @from is some(day) { :end_of(day) } else { :registration }
}

// The stretch isn't empty, and its credits are right all through it.
spec fn Stretch.is_true_of(self, courses: [Course], count: Count) -> Bool {
  @covers(@start()) and every as_of: AsOf {
    if @covers(as_of) { @credits.units == tenths_held(courses, as_of, count) }
  }
}

fn stretches(courses: [Course], count: Count) -> List<Stretch> {
  claim every as_of: AsOf {
    any stretch in result { stretch.covers(as_of) }
  }

  claim every stretch in result { stretch.is_true_of(courses, count) }

  days = change_days(courses)
  var ended = List<Stretch>(), current = stretch_after(courses, days, 0, count)
  for at in 0..days.size {
    invariant current.until == days.get(at) and current.is_true_of(courses, count)
    invariant every stretch in ended { stretch.is_true_of(courses, count) }
    invariant every as_of: AsOf {
      current.from is none
        or has_happened(current.from, as_of)
        or any stretch in ended { stretch.covers(as_of) }
    }

    next = stretch_after(courses, days, at + 1, count)
    if next.credits == current.credits {
      current.until = next.until
    } else {
      ended.push(current)
      current = next
    }
  }

  ended.push(current)
  ended
}

// Returns the time between the first `done` days of changes and the next.
fn stretch_after(courses: [Course], days: [Date], done: Size, count: Count) -> Stretch {
  proved require are_change_days(days, courses) and done <= days.size
  claim result.is_true_of(courses, count)

  credits = load(courses, after_days(days, done)).counted(count)
  stretch = Stretch { from: days[..done].last(), until: days.get(done), credits }
  prove every as_of: AsOf {
    if stretch.covers(as_of) { credits.units == tenths_held(courses, as_of, count) }
  } by {
    if stretch.covers(as_of) {
      // No add or drop falls inside the stretch.
      credits_hold_until_next_change(courses, days, done, as_of, count)
    }
  }

  stretch
}

pub fn minimum(minimums: Minimums, count: Count) -> Credits {
  match count {
    :total => minimums.total
    :in_person => minimums.in_person
  }
}

// Returns the times to warn about.
pub fn shortfalls(minimums: Minimums, courses: [Course], count: Count) -> List<Stretch> {
  // Every point in the term that's below the minimum has a warning, and no other point does.
  spec stated = if count == :total { minimums.total } else { minimums.in_person }
  claim every as_of: AsOf {
    (tenths_held(courses, as_of, count) < stated.units)
      == (any stretch in result { stretch.covers(as_of) })
  }

  claim every stretch in result { stretch.is_true_of(courses, count) }

  stretches(courses, count).filter(stretch => stretch.credits < minimum(minimums, count))
}

pub fn falls_short(minimums: Minimums, courses: [Course]) -> Bool {
  claim result == any as_of: AsOf {
    tenths_held(courses, as_of, :total) < minimums.total.units
      or tenths_held(courses, as_of, :in_person) < minimums.in_person.units
  }

  not shortfalls(minimums, courses, :total).is_empty()
    or not shortfalls(minimums, courses, :in_person).is_empty()
}
