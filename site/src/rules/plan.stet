// One student's term, and the edits that an adviser makes to it.
import json { Json }
import time { Date }
import unicode
import ./courses { Course, are_in_order, is_code_taken }
import ./span { whole_term }
import ./terms { Insurance, Terms }

pub data Plan { student: Text = "", terms: Terms, courses: List<Course> = [] }
  where Set.of(courses.map(course => course.code)).size == courses.size,
    "Two courses have the same code."

// This is how a plan was saved before there were options.
pub Plan is Json

pub table Kind | verb: Str | doing: Str {
  add          | "Add"     | "Adding"
  drop         | "Drop"    | "Dropping"
}

// This names an add or a drop, whatever its date is.
pub data Change { code: Text, kind: Kind }

pub fn Change.label(self) -> Text { "{@kind.verb} {@code}" }

pub fn Plan.course(self, code: Str) -> Course? {
  @courses.first_where(course => course.code == code)
}

// They come in the basket's order and not by date, so that moving a date doesn't reorder them.
pub fn Plan.changes(self) -> List<Change> {
  claim every change: Change { result.has(change) == (@date_of(change) is not none) }

  var all = List<Change>()
  for at, course in @courses {
    invariant every change: Change {
      all.has(change) == @courses[..at].any(done => done.code == change.code)
    }

    all.push(Change { code: course.code, kind: :add })
    all.push(Change { code: course.code, kind: :drop })
  }

  all.filter(change => @date_of(change) is not none)
}

pub fn Plan.date_of(self, change: Change) -> Date? {
  claim every day: Date {
    (result == day) == any course in @courses {
      course.code == change.code and date_in(course, change.kind) == day
    }
  }

  course = try @course(change.code)
  if change.kind == :add { course.added } else { course.dropped }
}

spec fn date_in(course: Course, kind: Kind) -> Date? {
  match kind {
    :add => course.added
    :drop => course.dropped
  }
}

// Moving the term leaves the adds and drops where they were.
pub fn outside_the_term(plan: Plan) -> List<Change> {
  claim every change: Change {
    result.has(change)
      == (plan.date_of(change) is some(day) and not whole_term(plan.terms).has(day))
  }

  claim result.is_empty() == is_in_the_term(plan)

  term = whole_term(plan.terms)
  plan.changes().filter(change => plan.date_of(change) is some(day) and not term.has(day))
}

pub spec fn is_in_the_term(plan: Plan) -> Bool {
  opaque

  every change: Change {
    if plan.date_of(change) is some(day) { whole_term(plan.terms).has(day) }
  }
}

pub fn Plan.allows(self, change: Change, day: Date) -> Bool {
  claim result == @is_allowed(change, day)

  course = @course(change.code) else return false
  match change.kind {
    :add => are_in_order(day, course.dropped)
    :drop => are_in_order(course.added, day)
  }
}

// A change can have any date that doesn't put its course's drop before its add.
pub spec fn Plan.is_allowed(self, change: Change, day: Date) -> Bool {
  opaque

  any course in @courses {
    course.code == change.code
      and not (change.kind == :add and course.dropped is some(dropped) and dropped < day)
      and not (change.kind == :drop and course.added is some(added) and day < added)
  }
}

// Gives an add or a drop its date, which stops at the course's other date if it has one.
pub fn Plan.set_date(edit self, change: Change, day: Date) {
  claim if (old self).is_allowed(change, day) { @date_of(change) == day }
  claim is_moved(old self, self, change, day)

  at = @courses.find_where(course => course.code == change.code) else return
  course = @courses[at]
  @courses[at] = match change.kind {
    :add => Course { ..course, added: min(day, course.dropped else day) }
    :drop => Course { ..course, dropped: max(day, course.added else day) }
  }
}

pub fn Plan.with_date(self, change: Change, day: Date) -> Plan {
  claim is_moved(self, result, change, day)

  var moved = copy self
  moved.set_date(change, day)
  moved
}

// The change has its new date, and nothing else differs.
spec fn is_moved(before: Plan, after: Plan, change: Change, day: Date) -> Bool {
  opaque

  if after.student != before.student or after.terms != before.terms { return false }
  after.courses.size == before.courses.size and every at, course in before.courses {
    after.courses[at] == match change.kind {
      _ if course.code != change.code => course
      :add => Course { ..course, added: min(day, course.dropped else day) }
      :drop => Course { ..course, dropped: max(day, course.added else day) }
    }
  }
}

// Without its drop a course is kept, and without its add it's never taken.
pub fn Plan.cancel(edit self, change: Change) {
  claim is_canceled(old self, self, change)

  at = @courses.find_where(course => course.code == change.code) else return
  match change.kind {
    :add => @remove(change.code)
    :drop => @courses[at].dropped = none
  }
}

pub fn Plan.without(self, change: Change) -> Plan {
  claim is_canceled(self, result, change)

  var rest = copy self
  rest.cancel(change)
  rest
}

// The change is gone, and nothing else differs.
spec fn is_canceled(before: Plan, after: Plan, change: Change) -> Bool {
  opaque

  if after.student != before.student or after.terms != before.terms { return false }
  if change.kind == :add {
    return after.courses == before.courses.filter(course => course.code != change.code)
  }

  after.courses.size == before.courses.size and every at, course in before.courses {
    after.courses[at]
      == if course.code == change.code { Course { ..course, dropped: none } } else { course }
  }
}

pub fn Plan.remove(edit self, code: Str) { @courses.retain(course => course.code != code) }

// Puts a course in place of the one whose code is `replacing`, or at the end if that's none.
// Returns false if the one to replace is gone, or if another has its code, however that's
// capitalized.
pub fn Plan.put(edit self, course: Course, replacing: Text? = none) -> Bool {
  spec before = old self
  spec is_gone = replacing is some(code) and not before.courses.any(other => other.code == code)
  spec is_taken = any other in before.courses {
    other.code != replacing and unicode.name_key(other.code) == unicode.name_key(course.code)
  }

  claim result == not (is_gone or is_taken)
  claim @student == before.student and @terms == before.terms
  claim if not result { @courses == before.courses }
  claim if result and replacing is none { @courses == before.courses + [course] }

  // An edit never adds a course, or changes any other.
  claim if result and replacing is some(code) {
    @courses.size == before.courses.size and every at, other in before.courses {
      @courses[at] == if other.code == code { course } else { other }
    }
  }

  if is_code_taken(@courses, course.code, replacing) { return false }
  if replacing is some(code) {
    at = @courses.find_where(other => other.code == code) else return false
    @courses[at] = course
  } else {
    @courses.push(course)
  }

  true
}

// Scholarships and a waiver belong to one student, so the next doesn't inherit them.
pub fn Plan.for_next_student(take self) -> Plan {
  insurance = Insurance { ..@terms.insurance, is_waived: false }
  Plan { terms: Terms { ..@terms, insurance, scholarships: [] } }
}
