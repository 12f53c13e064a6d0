// The options that a student is choosing between, and every edit that's made to them.
import json { Json }
import time { Date }
import unicode
import ./courses { Count, Course, fees_held, tenths_held }
import ./home { Home }
import ./plan { Change, Plan }
import ./terms { Terms }

part proofs/options

pub const max_options = 4
pub const max_name_size = 30

// This is what the registration alone is called, beside the options.
pub const no_changes = "No changes"

pub type OptionName = Text
  where 1 <= it.char_count() <= max_name_size
    and unicode.trim(it) == it
    and not it.equals_no_case_ascii(no_changes)

fn is_same_name(a: Str, b: Str) -> Bool { unicode.name_key(a) == unicode.name_key(b) }

// `courses` is the whole basket, with the registration. The id outlasts a change of name.
pub data Option { key id: Int, name: OptionName, courses: List<Course> }
  where Set.of(courses.map(course => course.code)).size == courses.size,
    "Two courses have the same code."

fn can_be_told_apart(options: [Option]) -> Bool {
  options.all(a => options.count(b => a.id == b.id or is_same_name(a.name, b.name)) == 1)
}

pub fn registration(courses: [Course]) -> List<Course> {
  claim result == registered(courses) by { registered_is_the_registration(courses) }
  claim every course in result { course.added is none and course.dropped is none }
  claim every count: Count {
    tenths_held(result, :registration, count) == tenths_held(courses, :registration, count)
  }

  claim fees_held(result, :registration) == fees_held(courses, :registration)

  courses.filter(course => course.added is none).map(course => Course { ..course, dropped: none })
}

// This is all that's saved about a student. The home currency is no part of a Plan, so it can't
// reach a bill, a warning or a mark.
pub type Choices {
  pub student: Text,
  pub readonly terms: Terms,
  pub readonly home: Home? = none,
  pub readonly options: List<Option>,
}
  where 1 <= options.size <= max_options and (options.size == 1 or can_be_told_apart(options)),
    not (home is some(it) and it.code == terms.currency.code)
  // The options differ only in their adds and drops.
  claim every option in @options {
    registration(option.courses) == registration(@options[0].courses)
  }

pub Choices is Json {
  is_saved = true
  version = 2
  fn upgrade(take old: Plan) -> Choices { Choices(old) }
}

pub fn Choices.new(plan: Plan) -> Choices {
  claim result.options.size == 1 and result.options[0].name == "Option 1"
  claim result.plan_of(result.options[0]) == plan and result.home is none

  only = Option { id: 1, name: "Option 1", courses: plan.courses }
  Choices { student: plan.student, terms: plan.terms, options: [only] }
}

// This is stricter than Option's `where`, so that a plan that's already saved stays readable.
pub fn Choices.from_file(text: Str) -> Choices? {
  // A file can't bring in two courses that `put` would take for the same one.
  claim if result is some(choices) { has_no_course_twice(choices) }
  claim if json.try_decode<Choices>(text) is some(choices) and has_no_course_twice(choices) {
    result == choices
  }

  choices = try json.try_decode<Choices>(text)
  if choices.options.all(option => have_distinct_codes(option.courses)) { choices } else { none }
}

spec fn has_no_course_twice(choices: Choices) -> Bool {
  every option in choices.options { are_all_different(option.courses) }
}

spec fn are_all_different(courses: [Course]) -> Bool {
  every later in 0..courses.size {
    every earlier in 0..later {
      unicode.name_key(courses[earlier].code) != unicode.name_key(courses[later].code)
    }
  }
}

fn have_distinct_codes(courses: [Course]) -> Bool {
  claim result == are_all_different(courses)

  var keys = Set<Text>()
  for course in courses {
    if not keys.add(unicode.name_key(course.code)) { return false }
  }

  true
}

pub fn Choices.option(self, id: Int) -> Option? { @options.first_where(option => option.id == id) }

fn Choices.position(self, id: Int) -> Size? { @options.find_where(option => option.id == id) }

// Returns an option as a plan by itself.
pub fn Choices.plan_of(self, option: Option) -> Plan {
  Plan { student: @student, terms: @terms, courses: option.courses }
}

pub fn Choices.plan(self, id: Int) -> Plan? { @plan_of(try @option(id)) }

pub fn Choices.with_ids_from(self, first: Int) -> Choices {
  claim shares_the_same(self, result)

  options = List.filled_by(@options.size, at => Option { ..@options[at], id: first + at })
  Choices { ..self, options }
}

// A home rate is for one currency of the school's, so it goes when that does.
pub fn Choices.set_terms(edit self, terms: Terms) {
  claim @terms == terms and @student == old @student and @options == old @options
  claim @home == if terms.currency == old @terms.currency { old @home } else { none }

  if terms.currency != @terms.currency { @home = none }
  @terms = terms
}

// Returns false if it's the school's own currency.
pub fn Choices.set_home(edit self, home: Home?) -> Bool {
  claim result == (home?.code != @terms.currency.code)
  claim @home == if result { home } else { old @home }

  // Every option is the same plan as it was, so it has the same figures and warnings.
  claim identical(@options, old @options) and identical(@terms, old @terms)
  claim every option in @options { identical(@plan_of(option), (old self).plan_of(option)) }

  if home?.code == @terms.currency.code { return false }
  @home = home
  true
}

// Whatever the options share, but for the registration, is as it was.
spec fn shares_the_same(before: Choices, after: Choices) -> Bool {
  after.student == before.student and after.terms == before.terms and after.home == before.home
}

pub fn Choices.is_full(self) -> Bool { @options.size == max_options }

// Neither of these does anything if there's no room, or if the new id is taken.
pub fn Choices.add_unchanged(edit self, id: Int) {
  claim is_added(old self, self, id, registration(@options[0].courses))

  @add(id, registration(@options[0].courses))
}

pub fn Choices.add_copy(edit self, id: Int, original: Int) {
  claim if (old self).option(original) is some(option) {
    is_added(old self, self, id, option.courses)
  } else {
    self == old self
  }

  if @option(original) is some(option) { @add(id, option.courses) }
}

fn Choices.add(edit self, id: Int, take courses: List<Course>) {
  proved require registration(courses) == registration(@options[0].courses)
  claim is_added(old self, self, id, courses)

  if @is_full() or @option(id) is not none { return }
  @options.push(Option { id, name: @free_name(), courses })
}

// If there's room, the new option goes last, and nothing else differs.
spec fn is_added(before: Choices, after: Choices, id: Int, courses: [Course]) -> Bool {
  size = before.options.size
  if size == 4 or before.options.any(option => option.id == id) { return after == before }
  shares_the_same(before, after)
    and after.options.size == size + 1
    and after.options[..size] == before.options
    and after.options[size].id == id
    and after.options[size].courses == courses
}

fn Choices.free_name(self) -> OptionName {
  for number in 1..=max_options {
    name = "Option {number}"
    if not @options.any(option => is_same_name(option.name, name)) { return name }
  }

  panic("a plan with room for an option has a name for it")
}

pub type NameRefusal = option_is_gone | wrong_size | reserved | taken

pub fn Choices.rename(edit self, id: Int, typed: Str) {
  claim if fails { self == old self }
  claim shares_the_same(old self, self) and @options.size == old @options.size
  claim if succeeds {
    every at, was in old @options {
      @options[at].id == was.id
        and @options[at].courses == was.courses
        and @options[at].name == if was.id == id { unicode.trim(typed) } else { was.name }
    }
  }

  at = @position(id) else fail NameRefusal.option_is_gone
  name = unicode.trim(typed)
  if not (1 <= name.char_count() <= max_name_size) { fail NameRefusal.wrong_size }
  if is_same_name(name, no_changes) { fail NameRefusal.reserved }
  if @options.any(other => other.id != id and is_same_name(other.name, name)) {
    fail NameRefusal.taken
  }

  @options[at].name = name
}

// The only option stays.
pub fn Choices.delete(edit self, id: Int) {
  claim shares_the_same(old self, self)
  claim @options == (old @options).filter(option => option.id != id or old @options.size == 1)

  if @options.size > 1 { @options.retain(option => option.id != id) }
}

spec fn changes_only_courses(before: Choices, after: Choices) -> Bool {
  shares_the_same(before, after)
    and after.options.size == before.options.size
    and every at, was in before.options {
      after.options[at].id == was.id and after.options[at].name == was.name
    }
}

// Nothing differs but one option's courses.
spec fn changes_only(before: Choices, after: Choices, id: Int) -> Bool {
  changes_only_courses(before, after)
    and every at, was in before.options { was.id == id or after.options[at].courses == was.courses }
}

fn Choices.set_courses(edit self, at: Size, take courses: List<Course>) {
  proved require at < @options.size
  proved require @options.size == 1 or registration(courses) == registration(@options[at].courses)
  claim changes_only(old self, self, @options[at].id) and @options[at].courses == courses

  @options[at].courses = courses
}

// A registered course has no add to move or cancel, though another tab may just have had one.
fn is_own(plan: Plan, change: Change) -> Bool {
  change.kind == :drop or plan.date_of(change) is not none
}

pub fn Choices.set_date(edit self, id: Int, change: Change, day: Date) {
  claim changes_only(old self, self, id)
  claim if (old self).plan(id) is some(plan) and is_own(plan, change) {
    @plan(id) == plan.with_date(change, day)
  }

  at = @position(id) else return
  plan = @plan_of(@options[at])
  if not is_own(plan, change) { return }
  proof moving_keeps_the_registration(plan, change, day)
  @set_courses(at, plan.with_date(change, day).courses)
}

pub fn Choices.cancel(edit self, id: Int, change: Change) {
  claim changes_only(old self, self, id)
  claim if (old self).plan(id) is some(plan) and is_own(plan, change) {
    @plan(id) == plan.without(change)
  }

  at = @position(id) else return
  plan = @plan_of(@options[at])
  if not is_own(plan, change) { return }
  proof canceling_keeps_the_registration(plan, change)
  @set_courses(at, plan.without(change).courses)
}

// A registered course goes from every option, and an added one from just this one.
pub fn Choices.remove(edit self, id: Int, code: Str) {
  claim match (old self).plan(id)?.course(code) {
    none => self == old self
    some(course) if course.added is none => is_unregistered(old self, self, code)
    some(_) => changes_only(old self, self, id)
  }

  course = @plan(id)?.course(code) else return
  if course.added is not none { return @cancel(id, Change { code, kind: :add }) }
  @unregister(code)
}

fn Choices.unregister(edit self, code: Str) {
  claim is_unregistered(old self, self, code)

  prove every option in @options {
    registered(without_registered(option.courses, code))
      == registered(@options[0].courses).filter(course => course.code != code)
  } by {
    unregistering_goes_by_the_registration(option.courses, code)
  }

  @options = @options.map(it => Option { ..it, courses: without_registered(it.courses, code) })
}

fn without_registered(courses: [Course], code: Str) -> List<Course> {
  courses.filter(course => course.code != code or course.added is not none)
}

spec fn is_unregistered(before: Choices, after: Choices, code: Str) -> Bool {
  changes_only_courses(before, after) and every at, was in before.options {
    after.options[at].courses
      == was.courses.filter(course => course.code != code or course.added is not none)
  }
}

pub type CourseRefusal = option_is_gone | course_is_gone | switched | added_by(Text) | taken

// Puts a course in place of the one whose code is `replacing`, or at the end if that's none. A
// registered course goes in every option, and an added one in just this one.
pub fn Choices.put(edit self, id: Int, course: Course, replacing: Text? = none) {
  claim if fails { self == old self }
  claim shares_the_same(old self, self)
  claim if course.added is not none { changes_only(old self, self, id) }
  claim if succeeds and course.added is none and @options.size > 1 {
    is_registered_in_all(old self, self, course, replacing)
  }

  // Otherwise the option's own plan takes the course.
  claim if succeeds and (course.added is not none or @options.size == 1) {
    (old self).plan(id) is some(before)
      and @plan(id) is some(after)
      and is_put(before.courses, after.courses, course, replacing)
  }

  at = @position(id) else fail CourseRefusal.option_is_gone
  var plan = @plan_of(@options[at])
  spec unedited = plan
  (is_registered, is_shared) = (course.added is none, @options.size > 1)
  if replacing is some(code) {
    before = plan.course(code) else fail CourseRefusal.course_is_gone
    if is_shared and (before.added is none) != is_registered { fail CourseRefusal.switched }
  }

  if is_registered and @options.first_where(it => it.adds(course.code, replacing)) is some(adder) {
    fail CourseRefusal.added_by(adder.name)
  }

  if not plan.put(course, replacing: replacing) { fail CourseRefusal.taken }
  if is_registered and is_shared { return @register(course, replacing) }
  proof if is_shared {
    putting_an_add_keeps_the_registration(unedited, plan, course, replacing)
  }

  @set_courses(at, plan.courses)
}

spec fn is_put(before: [Course], after: [Course], course: Course, replacing: Text?) -> Bool {
  if replacing is none { return after == before + [course] }
  after.size == before.size and every at, other in before {
    after[at] == if other.code == replacing { course } else { other }
  }
}

fn Choices.register(edit self, course: Course, replacing: Text?) {
  claim is_registered_in_all(old self, self, course, replacing)

  options =
    @options.map(it => Option { ..it, courses: with_registered(it.courses, course, replacing) })
  prove every at, now in options { registered(now.courses) == registered(options[0].courses) } by {
    registering_keeps_it_shared(
      @options[at].courses,
      @options[0].courses,
      now.courses,
      options[0].courses,
      course,
      replacing,
    )
  }

  @options = options
}

// Every option has the course, and no option's adds or drops have changed.
spec fn is_registered_in_all(
  before: Choices,
  after: Choices,
  course: Course,
  replacing: Text?,
) -> Bool {
  changes_only_courses(before, after) and every at, was in before.options {
    is_registered_in(was.courses, after.options[at].courses, course, replacing)
  }
}

spec fn is_registered_in(
  before: [Course],
  after: [Course],
  course: Course,
  replacing: Text?,
) -> Bool {
  if replacing is none {
    return after == before + [Course { ..course, added: none, dropped: none }]
  }

  after.size == before.size and every at, other in before {
    after[at]
      == if other.code == replacing and other.added is none {
        Course { ..course, added: none, dropped: other.dropped }
      } else {
        other
      }
  }
}

fn Option.adds(self, code: Str, except: Text?) -> Bool {
  @courses.any(it => it.added is not none and it.code != except and is_same_name(it.code, code))
}

// Each option keeps its own drop of the course.
fn with_registered(courses: [Course], course: Course, replacing: Text?) -> List<Course> {
  claim is_registered_in(courses, result, course, replacing)

  if replacing is none {
    return courses + [Course { ..course, added: none, dropped: none }]
  }

  courses.map(other => if other.code == replacing and other.added is none {
    Course { ..course, added: none, dropped: other.dropped }
  } else {
    other
  })
}
