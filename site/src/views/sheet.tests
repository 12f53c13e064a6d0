// Reads the comparison as a student would, for any plan, and checks it against the slow bursar.
import test_tabs { BrowserTab, css }
import time { Date }
import ../example { example_plan, spring }
import ../rules/bill { Bill }
import ../rules/courses { Course }
import ../rules/model { Account, bursars_account, bursars_days }
import ../rules/plan { Kind, Plan }
import ../rules/samples { Entry, School }
import ../rules/span { Span, whole_term }
import ../rules/terms { RefundStep }
import ../steps { open_plan, warnings }

with test_tabs

// A student would take a date with no year to be in the term.
fn day_name(day: Date, term: Span) -> Text {
  name = "{["Jan", "Feb", "Mar", "Apr", "May"][day.month - 1]} {day.day}"
  if term.first <= day <= term.last { name } else { "{name}, {day.year}" }
}

fn number(tenths: Int) -> Text {
  if tenths % 10 == 0 { "{tenths / 10}" } else { "{tenths / 10}.{tenths % 10}" }
}

// Reads an amount such as −$1,068.00.
fn cents(text: Str) -> Int {
  digits = text.replace("−", "-").replace("$", "").replace(",", "").replace(".", "")
  digits.to_int() else panic("that isn't an amount")
}

fn dollars(cents: Int) -> Text {
  "${(cents.abs() / 100).with_commas()}.{(cents.abs() % 100).zero_pad(2)}"
}

fn signed(cents: Int) -> Text {
  sign = if cents < 0 { "−" } else if cents > 0 { "+" } else { "" }
  "{sign}{dollars(cents)}"
}

fn effect_in_words(cents: Int) -> Text {
  if cents == 0 { return "doesn't change the bill" }
  if cents < 0 { "saves {dollars(cents)}" } else { "costs {dollars(cents)} more" }
}

fn amounts(tab: BrowserTab, selector: Str) -> List<Int> {
  tab.texts(css(selector)).map(text => cents(text))
}

fn lines(bill: Bill) -> List<(Text, Int)> {
  [
    ("Tuition", bill.tuition.units),
    ("Course fees", bill.course_fees.units),
    ("Term fees", bill.term_fees.units),
    ("Late-add fees", bill.late_fees.units),
    ("Health insurance", bill.insurance.units),
    ("Scholarships", bill.scholarships.units),
  ]
}

fn total(bill: Bill) -> Int { lines(bill).sum(line => line.1) }

// Goes through the days, and words a warning each time that a short load ends.
fn warnings_about(label: Str, courses: [Course], least: Int, term: Span) -> List<Text> {
  var found = List<Text>(), since = "registration", through = "registration"
  var held = courses.filter(it => it.added is none).sum(it => it.credits.units)
  rule = "The minimum is {number(least)}."
  for day in bursars_days() {
    roster = courses.filter(
      it => (it.added else day) <= day and not (it.dropped is some(end) and end <= day)
    )
    today = roster.sum(it => it.credits.units)
    if today != held {
      when = if since == through { "on {since}" } else { "from {since} through {through}" }
      if held < least { found.push("{label}: {number(held)} {when}. {rule}") }
      (held, since) = (today, day_name(day, term))
    }

    through = day_name(day, term)
  }

  if held < least {
    found.push("{label}: {number(held)} from {since} on. {rule}")
  }

  found
}

fn due_warnings(plan: Plan) -> List<Text> {
  in_person = plan.courses.filter(course => course.mode == :in_person)
  term = whole_term(plan.terms)
  warnings_about("Total credits", plan.courses, plan.terms.minimums.total.units, term)
    + warnings_about("In-person credits", in_person, plan.terms.minimums.in_person.units, term)
}

fn expect_every_shortfall(tab: BrowserTab, plan: Plan) {
  due = due_warnings(plan)
  expect warnings(tab) == due
  expect tab.is_visible("Below the school's credit minimum") == not due.is_empty()
  expect tab.is_visible("Meets the school's credit minimums") == due.is_empty()
}

fn expect_scholarships_at_risk(tab: BrowserTab, plan: Plan) {
  final = bursars_account(plan.terms, plan.courses).final
  awarded = -final.scholarships.units
  var due = List<Text>()
  if awarded > 0 and plan.courses.all(it => it.dropped is not none or it.credits == 0) {
    without = total(Bill { ..final, scholarships: 0 })
    due.push(
      "The student ends with no credits, and this bill still counts {dollars(awarded)} of scholarships. "
        + "If the school takes them back, the bill is {dollars(without)}."
    )
  }

  expect tab.texts(css(".leaving")) == due
}

fn expect_dates_outside_the_term(tab: BrowserTab, plan: Plan) {
  term = whole_term(plan.terms)
  var due = List<Text>()
  for course in plan.courses {
    for (verb, date) in [("Add", course.added), ("Drop", course.dropped)] {
      day = date else continue
      if term.first <= day <= term.last { continue }
      due.push(
        "{verb} {course.code} is dated {day_name(day, term)}, which is outside the term. "
          + "The bill goes by that date."
      )
    }
  }

  expect tab.texts(css(".outside")) == due
}

fn expect_days_to_add_up(tab: BrowserTab, plan: Plan) {
  account = bursars_account(plan.terms, plan.courses)
  day_totals = amounts(tab, ".ledger .day .effect")
  expect day_totals.size == account.days.size
  for at, (day, change) in account.days {
    entry = ".ledger > li:nth-child({at + 1})"
    expect tab.has_text(
      css(".sheet {entry} .day small"),
      ", {day_name(day, whole_term(plan.terms))} ·",
    )
    (reasons, figures) =
      (tab.texts(css("{entry} .reason small")), amounts(tab, "{entry} .reason .effect"))
    expect figures.sum() == day_totals[at]
    expect reasons.size == figures.size and not reasons.has("")

    worded = tab.texts(css("{entry} .reason > div"))
    shown = List.filled_by(figures.size, i => (worded[i].replace(" {reasons[i]}", ""), figures[i]))
    expect shown.filter(line => line.1 != 0) == lines(change).filter(line => line.1 != 0)
  }

  (original, final) = (total(account.original), total(account.final))
  expect amounts(tab, ".sheet .equation dd") == [original, day_totals.sum(), final]
  expect original + day_totals.sum() == final
}

fn expect_both_bills(tab: BrowserTab, plan: Plan) {
  account = bursars_account(plan.terms, plan.courses)
  var due = List<(Text, Int, Int, Int)>()
  for at, (label, original) in lines(account.original) {
    final = lines(account.final)[at].1
    if original != 0 or final != 0 { due.push((label, original, final - original, final)) }
  }

  (original, final) = (total(account.original), total(account.final))
  due.push(("Total", original, final - original, final))
  cells = tab.texts(css(".sheet .bill td"))
  expect cells.chunks(4).map(row => (row[0], cents(row[1]), cents(row[2]), cents(row[3]))) == due
}

data Row { first: Date, last: Date, is_planned: Bool, is_short: Bool, effect: Int, final: Int }

fn account_without(plan: Plan, at: Int, kind: Kind) -> Account {
  var without = copy plan.courses
  if kind == :add { _ = without.remove(at) } else { without[at].dropped = none }
  bursars_account(plan.terms, without)
}

// The later part is added up from the later days, so this also checks that no earlier one moves.
fn due_split(plan: Plan, at: Int, kind: Kind, day: Date) -> Text? {
  days = bursars_account(plan.terms, plan.courses).days.map(it => (it.0, total(it.1)))
    + account_without(plan, at, kind).days.map(it => (it.0, -total(it.1)))
  on_the_day = days.filter(it => it.0 == day).sum(it => it.1)
  later = days.filter(it => it.0 > day).sum(it => it.1)
  if later == 0 { return none }
  "That's {signed(on_the_day)} on {day_name(day, whole_term(plan.terms))}, "
    + "and {signed(later)} through later adds and drops."
}

// Asks the bursar about every date that the add or the drop of one course could have.
fn due_rows(plan: Plan, at: Int, kind: Kind) -> List<Row> {
  course = plan.courses[at]
  baseline = total(account_without(plan, at, kind).final)

  term = whole_term(plan.terms)
  var due = List<Row>(), moved = copy plan
  for day in term.first.through(term.last) {
    (added, dropped) = if kind == :add {
      (some(day), course.dropped)
    } else {
      (course.added, some(day))
    }

    if (added else day) > (dropped else day) { continue }
    moved.courses[at] = Course { ..course, added, dropped }
    final = total(bursars_account(moved.terms, moved.courses).final)
    (is_planned, is_short) = (moved == plan, not due_warnings(moved).is_empty())
    if due.last() is some(row) and row.final == final and row.is_short == is_short {
      due[due.size - 1] = Row { ..row, last: day, is_planned: row.is_planned or is_planned }
    } else {
      due.push(Row { first: day, last: day, is_planned, is_short, effect: final - baseline, final })
    }
  }

  due
}

// There's one for each add and drop, with its heading, its effect and any sentence that splits
// that.
fn due_tables(plan: Plan) -> List<(Text, Int, Text?, List<Row>)> {
  final = total(bursars_account(plan.terms, plan.courses).final)
  var due = List<(Text, Int, Text?, List<Row>)>()
  for at, course in plan.courses {
    for (doing, kind, date) in [
      ("Adding", Kind.add, course.added),
      ("Dropping", Kind.drop, course.dropped),
    ] {
      day = date else continue
      whole = final - total(account_without(plan, at, kind).final)
      due.push(
        ("{doing} {course.code}", whole, due_split(plan, at, kind, day), due_rows(plan, at, kind))
      )
    }
  }

  due
}

fn Row.dates(self, term: Span) -> Text {
  (first, last) = (day_name(@first, term), day_name(@last, term))
  if @first == @last { first } else { "{first} – {last}" }
}

fn Row.printed(self, term: Span) -> (Text, Text, Int, Int) {
  dates = if @is_planned { "{@dates(term)} (planned)" } else { @dates(term) }
  (dates, if @is_short { "Not met" } else { "Met" }, @effect, @final)
}

fn expect_other_dates(tab: BrowserTab, plan: Plan) {
  due = due_tables(plan)
  expect tab.count(css(".dates-table")) == due.size
  for at, (heading, whole, split, due_here) in due {
    // The courses have the first section.
    section = ".sheet > section:nth-of-type({at + 2})"
    expect tab.texts(css("{section} h3")) == ["{heading} on another date"]
    expect tab.texts(css("{section} > p")).first()
      == split.map(parts => "As planned, it {effect_in_words(whole)}. {parts}")
    cells = tab.texts(css("{section} td"))
    expect cells.chunks(4).map(row => (row[0], row[1], cents(row[2]), cents(row[3])))
      == due_here.map(row => row.printed(whole_term(plan.terms)))
  }
}

fn Row.spoken(self, term: Span) -> Text { "{@dates(term)}: {effect_in_words(@effect)}." }

// Until another is chosen, the chart is of the first change. A narrow bar has no room for its
// amount, so those are read from the chart's description.
fn expect_true_chart(tab: BrowserTab, plan: Plan) {
  (_, _, split, due) = due_tables(plan).first() else return
  expect tab.texts(css(".sentence"))[0].cut_text(". ").1 == split
  if not tab.is_checked("Whole term") { tab.click("Whole term") }
  expect tab.attribute(css(".chart"), "aria-label")
    == due.map(row => row.spoken(whole_term(plan.terms))).join(" ")
  expect tab.count(css(".column")) == due.size
  for at, row in due {
    // The line at zero comes before the bars.
    bar = ".plot > :nth-child({at + 2}) .column"
    expect tab.is_visible(css("{bar}.short")) == row.is_short
    expect tab.is_visible(css("{bar}.current")) == row.is_planned
  }
}

fn expect_true_sheet(tab: BrowserTab, plan: Plan) {
  expect_every_shortfall(tab, plan)
  expect_scholarships_at_risk(tab, plan)
  expect_dates_outside_the_term(tab, plan)
  expect_days_to_add_up(tab, plan)
  expect_both_bills(tab, plan)
  expect_other_dates(tab, plan)
}

type Basket = List<Entry> where it.size <= 6

test "any plan's chart and sheet say what the bursar does" (school: School, entries: Basket) {
  set_time_limit(120s)
  plan = Plan { terms: school.terms(), courses: samples.courses(entries) }
  tab = open_plan(plan)
  expect_true_chart(tab, plan)
  tab.click("Comparison")
  expect_true_sheet(tab, plan)
}

test "nothing is lost on paper, from a plan that moves every line" {
  var plan = example_plan()
  plan.terms.calendar.last_day = spring(3, 5)
  for at in 0..5 { plan.courses[at].dropped = spring(1, 15 + at) }
  plan.courses.push(Course {
    code: "ART",
    credits: 6,
    fee: 40,
    added: spring(1, 22),
    dropped: spring(2, 3),
  })

  plan.courses.push(Course { code: "BIO", credits: 12, mode: :online, added: spring(2, 9) })
  tab = open_plan(plan)
  tab.set_printing(true)
  expect warnings(tab).size == 13  // Seven are about total credits, and six about those in person.
  expect_true_sheet(tab, plan)
}

test "a refund that shrinks every day has a row for each of them" {
  var plan = example_plan()
  days = spring(1, 18).through(spring(3, 5))
  plan.terms.refunds =
    List.filled_by(days.size, id => RefundStep { id, through: days[id], percent: 100 - id })
  plan.terms.calendar.last_day = spring(3, 5)
  tab = open_plan(plan)
  tab.click("Comparison")
  expect tab.count(css(".dates-table tbody tr")) == 47
  expect_true_sheet(tab, plan)
}
