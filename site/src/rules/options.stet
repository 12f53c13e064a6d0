// The options that a student is choosing between, and how one is made or deleted. The other edits
// are in options/, as parts of this module, since no other may write the fields of a `Choices`.
import json { Json }
import time { Date }
import unicode
import ./courses { Count, Course, code_key, fees_held, is_code_taken, tenths_held }
import ./home { Home }
import ./plan { Change, Plan }
import ./terms { Terms }

part options/basket, options/currencies, options/dates, options/names, options/saving
part proofs/options

pub const max_options = 4

// `courses` is the whole basket, with the registration. The id outlasts a change of name.
pub data Option { key id: Int, name: OptionName, courses: List<Course> }
  where Set.of(courses.map(course => course.code)).size == courses.size,
    "Two courses have the same code."

pub fn registration(courses: [Course]) -> List<Course> {
  claim result == registered(courses) by { registered_is_the_registration(courses) }
  claim every course in result { course.added is none and course.dropped is none }
  claim every count: Count {
    tenths_held(result, :registration, count) == tenths_held(courses, :registration, count)
  }

  claim fees_held(result, :registration) == fees_held(courses, :registration)

  courses.filter(course => course.added is none).map(course => Course { ..course, dropped: none })
}

// This is all that's saved about a student. The home currency is no part of a Plan, so it can't
// reach a bill, a warning or a mark.
pub type Choices {
  pub student: Text,
  pub readonly terms: Terms,
  pub readonly home: Home? = none,
  pub readonly options: List<Option>,
}
  where 1 <= options.size <= max_options and (options.size == 1 or can_be_told_apart(options)),
    not (home is some(it) and it.code == terms.currency.code)
  // The options differ only in their adds and drops.
  claim every option in @options {
    registration(option.courses) == registration(@options[0].courses)
  }

pub fn Choices.new(plan: Plan) -> Choices {
  claim result.options.size == 1 and result.options[0].name == "Option 1"
  claim result.plan_of(result.options[0]) == plan and result.home is none

  only = Option { id: 1, name: "Option 1", courses: plan.courses }
  Choices { student: plan.student, terms: plan.terms, options: [only] }
}

pub fn Choices.option(self, id: Int) -> Option? { @options.first_where(option => option.id == id) }

fn Choices.position(self, id: Int) -> Size? { @options.find_where(option => option.id == id) }

// Returns an option as a plan by itself.
pub fn Choices.plan_of(self, option: Option) -> Plan {
  Plan { student: @student, terms: @terms, courses: option.courses }
}

pub fn Choices.plan(self, id: Int) -> Plan? { @plan_of(try @option(id)) }

pub fn Choices.with_ids_from(self, first: Int) -> Choices {
  claim shares_the_same(self, result)

  options = List.filled_by(@options.size, at => Option { ..@options[at], id: first + at })
  Choices { ..self, options }
}

// Whatever the options share, but for the registration, is as it was.
spec fn shares_the_same(before: Choices, after: Choices) -> Bool {
  after.student == before.student and after.terms == before.terms and after.home == before.home
}

pub fn Choices.is_full(self) -> Bool { @options.size == max_options }

// Neither of these does anything if there's no room, or if the new id is taken.
pub fn Choices.add_unchanged(edit self, id: Int) {
  claim is_added(old self, self, id, registration(@options[0].courses))

  @add(id, registration(@options[0].courses))
}

pub fn Choices.add_copy(edit self, id: Int, original: Int) {
  claim if (old self).option(original) is some(option) {
    is_added(old self, self, id, option.courses)
  } else {
    self == old self
  }

  if @option(original) is some(option) { @add(id, option.courses) }
}

fn Choices.add(edit self, id: Int, take courses: List<Course>) {
  proved require registration(courses) == registration(@options[0].courses)
  claim is_added(old self, self, id, courses)

  if @is_full() or @option(id) is not none { return }
  @options.push(Option { id, name: @free_name(), courses })
}

// If there's room, the new option goes last, and nothing else differs.
spec fn is_added(before: Choices, after: Choices, id: Int, courses: [Course]) -> Bool {
  size = before.options.size
  if size == 4 or before.options.any(option => option.id == id) { return after == before }
  shares_the_same(before, after)
    and after.options.size == size + 1
    and after.options[..size] == before.options
    and after.options[size].id == id
    and after.options[size].courses == courses
}

// The only option stays.
pub fn Choices.delete(edit self, id: Int) {
  claim shares_the_same(old self, self)
  claim @options == (old @options).filter(option => option.id != id or old @options.size == 1)

  if @options.size > 1 { @options.retain(option => option.id != id) }
}

spec fn changes_only_courses(before: Choices, after: Choices) -> Bool {
  shares_the_same(before, after)
    and after.options.size == before.options.size
    and every at, was in before.options {
      after.options[at].id == was.id and after.options[at].name == was.name
    }
}

// Nothing differs but one option's courses.
spec fn changes_only(before: Choices, after: Choices, id: Int) -> Bool {
  changes_only_courses(before, after)
    and every at, was in before.options { was.id == id or after.options[at].courses == was.courses }
}

fn Choices.set_courses(edit self, at: Size, take courses: List<Course>) {
  proved require at < @options.size
  proved require @options.size == 1 or registration(courses) == registration(@options[at].courses)
  claim changes_only(old self, self, @options[at].id) and @options[at].courses == courses

  @options[at].courses = courses
}
