// Reads the comparison as a student would, for any plan, and checks it against the slow bursar.
import test_tabs { BrowserTab, css }
import time { Date }
import ../example { example_plan, spring }
import ../rules/bill { Bill }
import ../rules/courses { Course }
import ../rules/model { bursars_account, bursars_days }
import ../rules/plan { Plan }
import ../rules/samples { Entry, School }
import ../steps { open_plan, rows, warnings }

with test_tabs

fn day_name(day: Date) -> Text {
  "{["Jan", "Feb", "Mar", "Apr", "May"][day.month - 1]} {day.day}"
}

fn number(tenths: Int) -> Text {
  if tenths % 10 == 0 { "{tenths / 10}" } else { "{tenths / 10}.{tenths % 10}" }
}

// Reads an amount such as −$1,068.00.
fn cents(text: Str) -> Int {
  digits = text.replace("−", "-").replace("$", "").replace(",", "").replace(".", "")
  digits.to_int() else panic("that isn't an amount")
}

fn amounts(tab: BrowserTab, selector: Str) -> List<Int> {
  tab.texts(css(selector)).map(text => cents(text))
}

fn lines(bill: Bill) -> List<(Text, Int)> {
  [
    ("Tuition", bill.tuition.units),
    ("Course fees", bill.course_fees.units),
    ("Term fees", bill.term_fees.units),
    ("Late-add fees", bill.late_fees.units),
    ("Health insurance", bill.insurance.units),
    ("Scholarships", bill.scholarships.units),
  ]
}

fn total(bill: Bill) -> Int { lines(bill).sum(line => line.1) }

// Goes through the days, and words a warning each time that a short load ends.
fn warnings_about(label: Str, courses: [Course], least: Int) -> List<Text> {
  var found = List<Text>(), since = "registration", through = "registration"
  var held = courses.filter(it => it.added is none).sum(it => it.credits.units)
  rule = "The minimum is {number(least)}."
  for day in bursars_days() {
    roster = courses.filter(
      it => (it.added else day) <= day and not (it.dropped is some(end) and end <= day)
    )
    today = roster.sum(it => it.credits.units)
    if today != held {
      when = if since == through { "on {since}" } else { "from {since} through {through}" }
      if held < least { found.push("{label}: {number(held)} {when}. {rule}") }
      (held, since) = (today, day_name(day))
    }

    through = day_name(day)
  }

  if held < least {
    found.push("{label}: {number(held)} from {since} on. {rule}")
  }

  found
}

fn due_warnings(plan: Plan) -> List<Text> {
  in_person = plan.courses.filter(course => course.mode == :in_person)
  warnings_about("Total credits", plan.courses, plan.terms.minimums.total.units)
    + warnings_about("In-person credits", in_person, plan.terms.minimums.in_person.units)
}

fn expect_every_shortfall(tab: BrowserTab, plan: Plan) {
  due = due_warnings(plan)
  expect warnings(tab) == due
  expect tab.is_visible("Below the school's credit minimum") == not due.is_empty()
  expect tab.is_visible("Meets the school's credit minimums") == due.is_empty()
}

fn expect_days_to_add_up(tab: BrowserTab, plan: Plan) {
  account = bursars_account(plan.terms, plan.courses)
  day_totals = amounts(tab, ".ledger .day .effect")
  expect day_totals.size == account.days.size
  for at, (day, change) in account.days {
    entry = ".ledger > li:nth-child({at + 1})"
    expect tab.has_text(css(".sheet {entry} .day small"), ", {day_name(day)} ·")
    (reasons, figures) =
      (tab.texts(css("{entry} .reason small")), amounts(tab, "{entry} .reason .effect"))
    expect figures.sum() == day_totals[at]
    expect reasons.size == figures.size and not reasons.has("")

    worded = tab.texts(css("{entry} .reason > div"))
    shown = List.filled_by(figures.size, i => (worded[i].replace(" {reasons[i]}", ""), figures[i]))
    expect shown.filter(line => line.1 != 0) == lines(change).filter(line => line.1 != 0)
  }

  (original, final) = (total(account.original), total(account.final))
  expect amounts(tab, ".sheet .equation dd") == [original, day_totals.sum(), final]
  expect original + day_totals.sum() == final
}

fn expect_both_bills(tab: BrowserTab, plan: Plan) {
  account = bursars_account(plan.terms, plan.courses)
  var due = List<(Text, Int, Int, Int)>()
  for at, (label, original) in lines(account.original) {
    final = lines(account.final)[at].1
    if original != 0 or final != 0 { due.push((label, original, final - original, final)) }
  }

  (original, final) = (total(account.original), total(account.final))
  due.push(("Total", original, final - original, final))
  cells = tab.texts(css(".sheet .bill td"))
  expect cells.chunks(4).map(row => (row[0], cents(row[1]), cents(row[2]), cents(row[3]))) == due
}

fn expect_true_sheet(tab: BrowserTab, plan: Plan) {
  expect_every_shortfall(tab, plan)
  expect_days_to_add_up(tab, plan)
  expect_both_bills(tab, plan)
}

type Basket = List<Entry> where it.size <= 6

test "any plan's sheet shows every shortfall, and adds up" (school: School, entries: Basket) {
  plan = Plan { terms: school.terms(), courses: samples.courses(entries) }
  tab = open_plan(plan)
  tab.click("Comparison")
  expect_true_sheet(tab, plan)
}

test "nothing is lost on paper, from a plan that moves every line" {
  var plan = example_plan()
  for at in 0..5 { plan.courses[at].dropped = spring(1, 15 + at) }
  plan.courses.push(Course {
    code: "ART",
    credits: 6,
    fee: 40,
    added: spring(1, 22),
    dropped: spring(2, 3),
  })

  plan.courses.push(Course { code: "BIO", credits: 12, mode: :online, added: spring(2, 9) })
  tab = open_plan(plan)
  tab.set_printing(true)
  expect warnings(tab).size == 13  // Seven are about total credits, and six about those in person.
  expect_true_sheet(tab, plan)
}
