// What each option comes to, beside the registration alone, and which of them to mark.
import ./amounts { Money }
import ./bill { AtRisk, Bill, at_risk }
import ./courses { AsOf, Course, Load, load, tenths_held }
import ./minimums { falls_short }
import ./options { Choices, Option, no_changes, registration }
import ./plan { Plan, is_in_the_term, outside_the_term }
import ./statement { Statement }
import ./terms { Minimums, Terms }

pub data Summary {
  original: Bill,
  final: Bill,
  load: Load,
  falls_short: Bool,
  at_risk: AtRisk?,
  is_outside_the_term: Bool,
}

pub fn Summary.new(plan: Plan) -> Summary {
  claim result.is_true_of(plan)
  claim result.has_warning() == not is_safe(plan, result.final)
  claim result.original.is_original(plan.terms, plan.courses)

  statement = Statement(plan.terms, plan.courses)
  Summary {
    original: statement.original,
    final: statement.final,
    load: load(plan.courses, :finish),
    falls_short: falls_short(plan.terms.minimums, plan.courses),
    at_risk: at_risk(statement.final, plan.courses),
    is_outside_the_term: not outside_the_term(plan).is_empty(),
  }
}

// These are the bills, the credits and the warnings that the plan's own sheet is drawn from.
spec fn Summary.is_true_of(self, plan: Plan) -> Bool {
  opaque

  statement = Statement(plan.terms, plan.courses)
  @original == statement.original
    and @final == statement.final
    and @load == load(plan.courses, :finish)
    and @falls_short == falls_short(plan.terms.minimums, plan.courses)
    and @at_risk == at_risk(statement.final, plan.courses)
    and @is_outside_the_term == not outside_the_term(plan).is_empty()
}

pub fn Summary.difference(self) -> Money {
  claim result.units == @final.cents() - @original.cents()

  @final.total() - @original.total()
}

// A notice counts as a warning.
pub fn Summary.has_warning(self) -> Bool {
  @falls_short or @at_risk is not none or @is_outside_the_term
}

pub data Column { key name: Text, plan: Plan, summary: Summary, is_marked: Bool = false }

fn Column.new(name: Str, plan: Plan) -> Column {
  claim result.name == name and identical(result.plan, plan) and result.is_true()

  Column { name, plan, summary: Summary(plan) }
}

spec fn Column.is_true(self) -> Bool {
  @summary.is_true_of(@plan)
    and @summary.has_warning() == not is_safe(@plan, @summary.final)
    and @summary.original.is_original(@plan.terms, @plan.courses)
}

// A student who follows such a plan is never below a minimum, doesn't leave with scholarships that
// may be taken back, and has no add or drop outside the term.
spec fn is_safe(plan: Plan, final: Bill) -> Bool {
  keeps_the_minimums(plan.terms.minimums, plan.courses)
    and (tenths_held(plan.courses, :finish, :total) != 0 or final.scholarships == 0)
    and is_in_the_term(plan)
}

spec fn keeps_the_minimums(minimums: Minimums, courses: [Course]) -> Bool {
  opaque

  every as_of: AsOf {
    tenths_held(courses, as_of, :total) >= minimums.total.units
      and tenths_held(courses, as_of, :in_person) >= minimums.in_person.units
  }
}

pub fn columns(choices: Choices) -> List<Column> {
  claim result.size == choices.options.size + 1 and result[0].name == "No changes"
  claim every column in result { identical(column.plan.terms, choices.terms) }
  claim every option in choices.options { result[0].plan.courses == registration(option.courses) }
  claim every at, option in choices.options { result[at + 1].is_for(option) }

  // A column is just what its option gives as a plan by itself.
  claim every column in result { column.is_true() }

  // Every column has the same original bill, line by line.
  claim every column in result { column.summary.original == result[0].summary.original }

  claim every column in result {
    column.is_marked == is_lowest_with_no_warning(column.summary, result)
  }

  // No saving can draw the mark to a plan that puts the student at risk.
  claim every column in result {
    not column.is_marked or is_safe(column.plan, column.summary.final)
  }

  with_marks(unmarked(choices))
}

fn unmarked(choices: Choices) -> List<Column> {
  claim result.size == choices.options.size + 1 and result[0].name == "No changes"
  claim result[0].plan.courses == registration(choices.options[0].courses)
  claim every at, option in choices.options { result[at + 1].is_for(option) }
  claim every column in result { column.fits(choices.terms, result[0].summary.original) }

  courses = registration(choices.options[0].courses)
  unchanged = Column(no_changes, Plan { student: choices.student, terms: choices.terms, courses })
  spec first = unchanged
  spec original = first.summary.original
  var all: List<Column> = [unchanged]
  for at, option in choices.options {
    invariant all.size == at + 1 and identical(all[0], first)
    invariant every done in 0..at { all[done + 1].is_for(choices.options[done]) }
    invariant every column in all { column.fits(choices.terms, original) }

    next = Column(option.name, choices.plan_of(option))
    proof one_registration_has_one_bill(
      next.summary.original, original, choices.terms, option.courses,
    )
    all.push(next)
  }

  all
}

spec fn Column.is_for(self, option: Option) -> Bool {
  @name == option.name and @plan.courses == option.courses
}

spec fn Column.fits(self, terms: Terms, original: Bill) -> Bool {
  identical(@plan.terms, terms) and @is_true() and @summary.original == original
}

proof fn one_registration_has_one_bill(a: Bill, b: Bill, terms: Terms, courses: [Course]) {
  require a.is_original(terms, courses) and b.is_original(terms, registration(courses))
  claim a == b
}

spec fn is_lowest_with_no_warning(summary: Summary, all: [Column]) -> Bool {
  not summary.has_warning() and every other in all {
    other.summary.has_warning() or summary.final.cents() <= other.summary.final.cents()
  }
}

fn with_marks(all: [Column]) -> List<Column> {
  claim result.size == all.size
  claim every at, column in all {
    identical(result[at], Column { ..column, is_marked: result[at].is_marked })
  }

  claim every column in result {
    column.is_marked == is_lowest_with_no_warning(column.summary, result)
  }

  marked = all.map(column => Column { ..column, is_marked: deserves_mark(column.summary, all) })
  prove every at, column in all { marked[at].summary == column.summary }
  marked
}

fn deserves_mark(summary: Summary, all: [Column]) -> Bool {
  claim result == is_lowest_with_no_warning(summary, all)

  not summary.has_warning()
    and all.all(
      other => other.summary.has_warning() or summary.final.total() <= other.summary.final.total()
    )
}
