// The options that a student is choosing between, and every edit that's made to them.
import json { Json }
import time { Date }
import unicode
import ./courses { Course }
import ./plan { Change, Plan }
import ./terms { Terms }

pub const max_options = 4
pub const max_name_size = 30

// This is what the registration alone is called, beside the options.
pub const no_changes = "No changes"

pub type OptionName = Text
  where 1 <= it.char_count() <= max_name_size
    and unicode.trim(it) == it
    and not it.equals_no_case_ascii(no_changes)

fn is_same_name(a: Str, b: Str) -> Bool { unicode.name_key(a) == unicode.name_key(b) }

// `courses` is the whole basket, with the registration. The id outlasts a change of name.
pub data Option { key id: Int, name: OptionName, courses: List<Course> }
  where Set.of(courses.map(course => course.code)).size == courses.size,
    "Two courses have the same code."

fn can_be_told_apart(options: [Option]) -> Bool {
  options.all(a => options.count(b => a.id == b.id or is_same_name(a.name, b.name)) == 1)
}

pub fn registration(courses: [Course]) -> List<Course> {
  courses.filter(course => course.added is none).map(course => Course { ..course, dropped: none })
}

// This is all that's saved about a student.
pub type Choices { pub student: Text, pub terms: Terms, pub readonly options: List<Option> }
  where 1 <= options.size <= max_options and (options.size == 1 or can_be_told_apart(options))
  // The options differ only in their adds and drops.
  claim every option in @options {
    registration(option.courses) == registration(@options[0].courses)
  }

pub Choices is Json {
  is_saved = true
  version = 2
  fn upgrade(take old: Plan) -> Choices { Choices(old) }
}

pub fn Choices.new(plan: Plan) -> Choices {
  claim result.options.size == 1 and result.options[0].name == "Option 1"
  claim result.plan_of(result.options[0]) == plan

  only = Option { id: 1, name: "Option 1", courses: plan.courses }
  Choices { student: plan.student, terms: plan.terms, options: [only] }
}

// This is stricter than Option's `where`, so that a plan that's already saved stays readable.
pub fn Choices.from_file(text: Str) -> Choices? {
  // A file can't bring in two courses that `put` would take for the same one.
  claim if result is some(choices) { has_no_course_twice(choices) }
  claim if json.try_decode<Choices>(text) is some(choices) and has_no_course_twice(choices) {
    result == choices
  }

  choices = try json.try_decode<Choices>(text)
  if choices.options.all(option => have_distinct_codes(option.courses)) { choices } else { none }
}

spec fn has_no_course_twice(choices: Choices) -> Bool {
  every option in choices.options { are_all_different(option.courses) }
}

spec fn are_all_different(courses: [Course]) -> Bool {
  every later in 0..courses.size {
    every earlier in 0..later {
      unicode.name_key(courses[earlier].code) != unicode.name_key(courses[later].code)
    }
  }
}

fn have_distinct_codes(courses: [Course]) -> Bool {
  claim result == are_all_different(courses)

  var keys = Set<Text>()
  for course in courses {
    if not keys.add(unicode.name_key(course.code)) { return false }
  }

  true
}

pub fn Choices.option(self, id: Int) -> Option? { @options.first_where(option => option.id == id) }

fn Choices.position(self, id: Int) -> Size? { @options.find_where(option => option.id == id) }

// Returns an option as a plan by itself.
pub fn Choices.plan_of(self, option: Option) -> Plan {
  Plan { student: @student, terms: @terms, courses: option.courses }
}

pub fn Choices.plan(self, id: Int) -> Plan? { @plan_of(try @option(id)) }

pub fn Choices.with_ids_from(self, first: Int) -> Choices {
  options = List.filled_by(@options.size, at => Option { ..@options[at], id: first + at })
  Choices { ..self, options }
}

pub fn Choices.is_full(self) -> Bool { @options.size == max_options }

// Neither of these does anything if there's no room, or if the new id is taken.
pub fn Choices.add_unchanged(edit self, id: Int) { @add(id, registration(@options[0].courses)) }

pub fn Choices.add_copy(edit self, id: Int, original: Int) {
  if @option(original) is some(option) { @add(id, option.courses) }
}

fn Choices.add(edit self, id: Int, take courses: List<Course>) {
  proved require registration(courses) == registration(@options[0].courses)

  if @is_full() or @option(id) is not none { return }
  @options.push(Option { id, name: @free_name(), courses })
}

fn Choices.free_name(self) -> OptionName {
  for number in 1..=max_options {
    name = "Option {number}"
    if not @options.any(option => is_same_name(option.name, name)) { return name }
  }

  panic("a plan with room for an option has a name for it")
}

pub type NameRefusal = option_is_gone | wrong_size | reserved | taken

pub fn Choices.rename(edit self, id: Int, typed: Str) {
  at = @position(id) else fail NameRefusal.option_is_gone
  name = unicode.trim(typed)
  if not (1 <= name.char_count() <= max_name_size) { fail NameRefusal.wrong_size }
  if is_same_name(name, no_changes) { fail NameRefusal.reserved }
  if @options.any(other => other.id != id and is_same_name(other.name, name)) {
    fail NameRefusal.taken
  }

  @options[at].name = name
}

// The only option stays.
pub fn Choices.delete(edit self, id: Int) {
  if @options.size > 1 and @position(id) is some(at) { _ = @options.remove(at) }
}

// A registered course has no add to move or cancel, though another tab may just have had one.
fn is_own(plan: Plan, change: Change) -> Bool {
  change.kind == :drop or plan.date_of(change) is not none
}

pub fn Choices.set_date(edit self, id: Int, change: Change, day: Date) {
  at = @position(id) else return
  plan = @plan_of(@options[at])
  if is_own(plan, change) { @options[at].courses = plan.with_date(change, day).courses }
}

pub fn Choices.cancel(edit self, id: Int, change: Change) {
  at = @position(id) else return
  plan = @plan_of(@options[at])
  if is_own(plan, change) { @options[at].courses = plan.without(change).courses }
}

// A registered course goes from every option, and an added one from just this one.
pub fn Choices.remove(edit self, id: Int, code: Str) {
  course = @plan(id)?.course(code) else return
  if course.added is not none { return @cancel(id, Change { code, kind: :add }) }
  @options = @options.map(option => Option {
    ..option,
    courses: option.courses.filter(other => other.code != code or other.added is not none),
  })
}

pub type CourseRefusal = option_is_gone | course_is_gone | switched | added_by(Text) | taken

// Puts a course in place of the one whose code is `replacing`, or at the end if that's none. A
// registered course goes in every option, and an added one in just this one.
pub fn Choices.put(edit self, id: Int, course: Course, replacing: Text? = none) {
  at = @position(id) else fail CourseRefusal.option_is_gone
  var plan = @plan_of(@options[at])
  (is_registered, is_shared) = (course.added is none, @options.size > 1)
  if replacing is some(code) {
    before = plan.course(code) else fail CourseRefusal.course_is_gone
    if is_shared and (before.added is none) != is_registered { fail CourseRefusal.switched }
  }

  if is_registered and @options.first_where(it => it.adds(course.code, replacing)) is some(adder) {
    fail CourseRefusal.added_by(adder.name)
  }

  if not plan.put(course, replacing: replacing) { fail CourseRefusal.taken }
  if is_registered and is_shared {
    @options = @options.map(option => Option {
      ..option,
      courses: with_registered(option.courses, course, replacing),
    })
  } else {
    @options[at].courses = plan.courses
  }
}

fn Option.adds(self, code: Str, except: Text?) -> Bool {
  @courses.any(it => it.added is not none and it.code != except and is_same_name(it.code, code))
}

// Each option keeps its own drop of the course.
fn with_registered(courses: [Course], course: Course, replacing: Text?) -> List<Course> {
  if replacing is none {
    return courses + [Course { ..course, added: none, dropped: none }]
  }

  courses.map(other => if other.code == replacing and other.added is none {
    Course { ..course, added: none, dropped: other.dropped }
  } else {
    other
  })
}
