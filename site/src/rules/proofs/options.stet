// What each edit does to the registration, which shows that the options go on sharing it.
part of options

spec fn undated(course: Course) -> Course { Course { ..course, dropped: none } }

spec fn registered(courses: [Course]) -> [Course] {
  last = courses.last() else return []
  registered(courses[..courses.size - 1]) + if last.added is none { [undated(last)] } else { [] }
}

proof fn registered_is_the_registration(courses: [Course]) {
  claim registered(courses) == courses
    .filter(course => course.added is none)
    .map(course => Course { ..course, dropped: none })

  if courses.size > 0 { registered_is_the_registration(courses[..courses.size - 1]) }
}

// These differ only in what an option may have of its own.
spec fn are_alike(a: Course, b: Course) -> Bool {
  if a.added is none { b == Course { ..a, dropped: b.dropped } } else { b.added is not none }
}

proof fn alike_courses_have_one_registration(a: [Course], b: [Course]) {
  require a.size == b.size and every at, course in a { are_alike(course, b[at]) }
  claim registered(a) == registered(b)

  if a.size > 0 {
    alike_courses_have_one_registration(a[..a.size - 1], b[..b.size - 1])
  }
}

proof fn moving_keeps_the_registration(plan: Plan, change: Change, day: Date) {
  require is_own(plan, change)
  claim registered(plan.with_date(change, day).courses) == registered(plan.courses)

  alike_courses_have_one_registration(plan.courses, plan.with_date(change, day).courses)
}

proof fn canceling_keeps_the_registration(plan: Plan, change: Change) {
  require is_own(plan, change)
  claim registered(plan.without(change).courses) == registered(plan.courses)

  match change.kind {
    :add => removing_an_add_keeps_the_registration(plan.courses, change.code)
    :drop => alike_courses_have_one_registration(plan.courses, plan.without(change).courses)
  }
}

proof fn removing_an_add_keeps_the_registration(courses: [Course], code: Text) {
  require every course in courses { course.code != code or course.added is not none }
  claim registered(courses.filter(course => course.code != code)) == registered(courses)

  if courses.size > 0 {
    removing_an_add_keeps_the_registration(courses[..courses.size - 1], code)
  }
}

proof fn putting_an_add_keeps_the_registration(
  before: Plan,
  after: Plan,
  course: Course,
  replacing: Text?,
) {
  require course.added is not none and is_put(before.courses, after.courses, course, replacing)
  require every other in before.courses { other.code != replacing or other.added is not none }
  claim registered(after.courses) == registered(before.courses)

  // An edit puts one added course in the place of another.
  if replacing is not none {
    alike_courses_have_one_registration(before.courses, after.courses)
  }
}

proof fn unregistering_goes_by_the_registration(courses: [Course], code: Str) {
  claim registered(courses.filter(course => course.code != code or course.added is not none))
    == registered(courses).filter(course => course.code != code)

  if courses.size > 0 {
    unregistering_goes_by_the_registration(courses[..courses.size - 1], code)
  }
}

proof fn replacing_goes_by_the_registration(
  before: [Course],
  after: [Course],
  course: Course,
  code: Text,
) {
  spec kept = Course { ..course, added: none, dropped: none }

  require is_registered_in(before, after, course, code)

  claim registered(after)
    == registered(before).map(other => if other.code == code { kept } else { other })

  if before.size > 0 {
    replacing_goes_by_the_registration(
      before[..before.size - 1],
      after[..after.size - 1],
      course,
      code,
    )
  }
}

proof fn registering_keeps_it_shared(
  a: [Course],
  b: [Course],
  a_after: [Course],
  b_after: [Course],
  course: Course,
  replacing: Text?,
) {
  require registered(a) == registered(b)
  require is_registered_in(a, a_after, course, replacing)
  require is_registered_in(b, b_after, course, replacing)
  claim registered(a_after) == registered(b_after)

  if replacing is some(code) {
    replacing_goes_by_the_registration(a, a_after, course, code)
    replacing_goes_by_the_registration(b, b_after, course, code)
  }
}
