// What each option comes to, beside the registration alone, and which of them to mark.
import ./amounts { Money }
import ./bill { AtRisk, Bill, at_risk }
import ./courses { Load, load }
import ./minimums { falls_short }
import ./options { Choices, no_changes, registration }
import ./plan { Change, Plan }
import ./span { whole_term }
import ./statement { Statement }

pub data Summary {
  final: Bill,
  difference: Money,
  load: Load,
  falls_short: Bool,
  at_risk: AtRisk?,
  is_outside_the_term: Bool,
}

pub fn Summary.new(plan: Plan) -> Summary {
  statement = Statement(plan.terms, plan.courses)
  Summary {
    final: statement.final,
    difference: statement.adjusted_by(),
    load: load(plan.courses, :finish),
    falls_short: falls_short(plan.terms.minimums, plan.courses),
    at_risk: at_risk(statement.final, plan.courses),
    is_outside_the_term: not outside_the_term(plan).is_empty(),
  }
}

// Moving the term leaves the adds and drops where they were.
pub fn outside_the_term(plan: Plan) -> List<Change> {
  term = whole_term(plan.terms)
  plan.changes().filter(change => plan.date_of(change) is some(day) and not term.has(day))
}

// A notice counts as a warning.
pub fn Summary.has_warning(self) -> Bool {
  @falls_short or @at_risk is not none or @is_outside_the_term
}

pub data Column { key name: Text, plan: Plan, summary: Summary, is_marked: Bool = false }

fn Column.new(name: Str, plan: Plan) -> Column { Column { name, plan, summary: Summary(plan) } }

pub fn columns(choices: Choices) -> List<Column> {
  courses = registration(choices.options[0].courses)
  unchanged = Plan { student: choices.student, terms: choices.terms, courses }
  with_marks(
    [Column(no_changes, unchanged)]
      + choices.options.map(option => Column(option.name, choices.plan_of(option)))
  )
}

fn with_marks(all: [Column]) -> List<Column> {
  all.map(column => Column { ..column, is_marked: is_lowest_with_no_warning(column, all) })
}

fn is_lowest_with_no_warning(column: Column, all: [Column]) -> Bool {
  bill = column.summary.final.total()
  not column.summary.has_warning()
    and all.all(other => other.summary.has_warning() or bill <= other.summary.final.total())
}
