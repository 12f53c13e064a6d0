// Entering, editing and removing courses. A registered one is shared by every option.
part of options

// A registered course goes from every option, and an added one from just this one.
pub fn Choices.remove(edit self, id: Int, code: Str) {
  claim match (old self).plan(id)?.course(code) {
    none => self == old self
    some(course) if course.added is none => is_unregistered(old self, self, code)
    some(_) => changes_only(old self, self, id)
  }

  course = @plan(id)?.course(code) else return
  if course.added is not none { return @cancel(id, Change { code, kind: :add }) }
  @unregister(code)
}

fn Choices.unregister(edit self, code: Str) {
  claim is_unregistered(old self, self, code)

  prove every option in @options {
    registered(without_registered(option.courses, code))
      == registered(@options[0].courses).filter(course => course.code != code)
  } by {
    unregistering_goes_by_the_registration(option.courses, code)
  }

  @options = @options.map(it => Option { ..it, courses: without_registered(it.courses, code) })
}

fn without_registered(courses: [Course], code: Str) -> List<Course> {
  courses.filter(course => course.code != code or course.added is not none)
}

spec fn is_unregistered(before: Choices, after: Choices, code: Str) -> Bool {
  changes_only_courses(before, after) and every at, was in before.options {
    after.options[at].courses
      == was.courses.filter(course => course.code != code or course.added is not none)
  }
}

pub type CourseRefusal = option_is_gone | course_is_gone | switched | added_by(Text) | taken

// Puts a course in place of the one whose code is `replacing`, or at the end if that's none. A
// registered course goes in every option, and an added one in just this one.
pub fn Choices.put(edit self, id: Int, course: Course, replacing: Text? = none) {
  claim if fails { self == old self }
  claim shares_the_same(old self, self)
  claim if course.added is not none { changes_only(old self, self, id) }
  claim if succeeds and course.added is none and @options.size > 1 {
    is_registered_in_all(old self, self, course, replacing)
  }

  // Otherwise the option's own plan takes the course.
  claim if succeeds and (course.added is not none or @options.size == 1) {
    (old self).plan(id) is some(before)
      and @plan(id) is some(after)
      and is_put(before.courses, after.courses, course, replacing)
  }

  at = @position(id) else fail CourseRefusal.option_is_gone
  var plan = @plan_of(@options[at])
  spec unedited = plan
  (is_registered, is_shared) = (course.added is none, @options.size > 1)
  if replacing is some(code) {
    before = plan.course(code) else fail CourseRefusal.course_is_gone
    if is_shared and (before.added is none) != is_registered { fail CourseRefusal.switched }
  }

  if is_registered and @options.first_where(it => it.adds(course.code, replacing)) is some(adder) {
    fail CourseRefusal.added_by(adder.name)
  }

  if is_registered and is_shared {
    if is_code_taken(plan.courses, course.code, replacing) { fail CourseRefusal.taken }
    return @register(course, replacing)
  }

  if not plan.put(course, replacing: replacing) { fail CourseRefusal.taken }
  proof if is_shared {
    putting_an_add_keeps_the_registration(unedited, plan, course, replacing)
  }

  @set_courses(at, plan.courses)
}

spec fn is_put(before: [Course], after: [Course], course: Course, replacing: Text?) -> Bool {
  if replacing is none { return after == before + [course] }
  after.size == before.size and every at, other in before {
    after[at] == if other.code == replacing { course } else { other }
  }
}

fn Choices.register(edit self, course: Course, replacing: Text?) {
  claim is_registered_in_all(old self, self, course, replacing)

  options =
    @options.map(it => Option { ..it, courses: with_registered(it.courses, course, replacing) })
  prove every at, now in options { registered(now.courses) == registered(options[0].courses) } by {
    registering_keeps_it_shared(
      @options[at].courses,
      @options[0].courses,
      now.courses,
      options[0].courses,
      course,
      replacing,
    )
  }

  @options = options
}

// Every option has the course, and no option's adds or drops have changed.
spec fn is_registered_in_all(
  before: Choices,
  after: Choices,
  course: Course,
  replacing: Text?,
) -> Bool {
  changes_only_courses(before, after) and every at, was in before.options {
    is_registered_in(was.courses, after.options[at].courses, course, replacing)
  }
}

spec fn is_registered_in(
  before: [Course],
  after: [Course],
  course: Course,
  replacing: Text?,
) -> Bool {
  if replacing is none {
    return after == before + [Course { ..course, added: none, dropped: none }]
  }

  after.size == before.size and every at, other in before {
    after[at]
      == if other.code == replacing and other.added is none {
        Course { ..course, added: none, dropped: other.dropped }
      } else {
        other
      }
  }
}

fn Option.adds(self, code: Str, except: Text?) -> Bool {
  is_code_taken(@courses.filter(it => it.added is not none), code, except)
}

// Each option keeps its own drop of the course.
fn with_registered(courses: [Course], course: Course, replacing: Text?) -> List<Course> {
  claim is_registered_in(courses, result, course, replacing)

  if replacing is none {
    return courses + [Course { ..course, added: none, dropped: none }]
  }

  courses.map(other => if other.code == replacing and other.added is none {
    Course { ..course, added: none, dropped: other.dropped }
  } else {
    other
  })
}
