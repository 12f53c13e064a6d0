// Reads the options' table for any options, and checks it against the slow bursar.
import test_tabs { BrowserTab, css }
import ../rules/courses { Course }
import ../rules/home { Rate }
import ../rules/options { Choices }
import ../rules/plan { Change, Plan }
import ../rules/samples { Entry, School }
import ../rules/terms { Minimums }
import ../steps { open_option, option_tabs }
import ./due_wording { due_column, due_notes, final_cents, money }
import ./sheet { expect_true_sheet, open_at }

with test_tabs

// Each plan goes by its column's name.
fn expect_true_table(tab: BrowserTab, plans: [(Text, Plan)], rate: Rate?) {
  expect tab.texts(css(".options-table th"))[1..] == plans.map(it => it.0)
  lowest = plans.filter(it => due_notes(it.1).is_empty()).map(it => final_cents(it.1)).min()
  for at, (_, plan) in plans {
    expect tab.texts(css(".options-table td:nth-child({at + 2})"))
      == due_column(plan, final_cents(plans[0].1), lowest, rate)
  }

  expect tab.is_visible("Every choice has a warning.") == (lowest is none)
  notes = tab.texts(css(".column-warnings :is(h3, li, p)"))
  expect notes.filter(note => not note.starts_with("This plan "))
    == plans.filter(it => not due_notes(it.1).is_empty()).flat_map(it => [it.0] + due_notes(it.1))
}

// Each of an option's entries adds a course if it has an add date, and else may drop a shared one.
fn add_option(edit choices: Choices, id: Int, entries: [Entry]) {
  choices.add_unchanged(id)
  for course in samples.courses(entries) {
    if course.added is not none {
      choices.put(id, Course { ..course, code: "NEW {course.code}" })
    } else if course.dropped is some(day) {
      choices.set_date(id, Change { code: course.code, kind: :drop }, day)
    }
  }
}

type SmallBasket = List<Entry> where it.size <= 3
type Others = List<SmallBasket> where 1 <= it.size <= 3

test "any options' table says what the bursar does of each as a plan by itself" (
  school: School,
  entries: SmallBasket,
  others: Others,
  has_minimums: Bool,
  rate: Rate?,
) {
  set_time_limit(120s)
  var first = Plan { terms: school.terms(), courses: samples.courses(entries) }

  // Few small baskets meet a generated school's minimums.
  if not has_minimums { first.terms.minimums = Minimums { total: 0, in_person: 0 } }
  var choices = Choices(first)
  for at, other in others { add_option(edit choices, at + 2, other) }
  plans =
    choices.options.map(option => (Text(option.name), Plan { ..first, courses: option.courses }))
  registered =
    first.courses.filter(it => it.added is none).map(it => Course { ..it, dropped: none })

  tab = open_at(choices, rate)
  expect option_tabs(tab) == plans.map(((name, plan)) => {
    standing = if due_notes(plan).is_empty() { "No warning" } else { "Has a warning" }
    "{name} {money(final_cents(plan))} {standing}"
  })

  open_option(tab, "Option 2")
  tab.click("Comparison")
  expect_true_table(tab, [("No changes", Plan { ..first, courses: registered })] + plans, rate)
  expect_true_sheet(tab, plans[1].1, rate: rate)
}
