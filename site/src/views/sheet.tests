// Reads the comparison as a student would, for any plan, and checks it against the slow bursar.
import test_tabs { BrowserTab, css }
import time { Date }
import ../example { example_plan, spring }
import ../rules/bill { Bill }
import ../rules/courses { Course }
import ../rules/home { Home, Rate }
import ../rules/model { Account, bursars_account, bursars_days, bursars_same_bill }
import ../rules/options { Choices }
import ../rules/plan { Change, Kind, Plan }
import ../rules/samples { Entry, School }
import ../rules/span { Span, whole_term }
import ../rules/terms { Minimums, RefundStep }
import ../steps { open_choices, open_option, open_plan, option_tabs, warnings }

with test_tabs

// A student would take a date with no year to be in the term.
fn day_name(day: Date, term: Span) -> Text {
  name = "{["Jan", "Feb", "Mar", "Apr", "May"][day.month - 1]} {day.day}"
  if term.first <= day <= term.last { name } else { "{name}, {day.year}" }
}

fn number(tenths: Int) -> Text {
  if tenths % 10 == 0 { "{tenths / 10}" } else { "{tenths / 10}.{tenths % 10}" }
}

// Reads an amount such as −$1,068.00.
fn cents(text: Str) -> Int {
  digits = text.replace("−", "-").replace("$", "").replace(",", "").replace(".", "")
  digits.to_int() else panic("that isn't an amount")
}

fn dollars(cents: Int) -> Text {
  "${(cents.abs() / 100).with_commas()}.{(cents.abs() % 100).zero_pad(2)}"
}

fn signed(cents: Int) -> Text {
  sign = if cents < 0 { "−" } else if cents > 0 { "+" } else { "" }
  "{sign}{dollars(cents)}"
}

// The adviser multiplies, and looks at what's left over.
fn rupees(cents: Int, rate: Rate) -> Int {
  exact = i128(cents.abs()) * rate.units
  whole = Int(exact / 1_000_000) + if exact % 1_000_000 >= 500_000 { 1 } else { 0 }
  if cents < 0 { -whole } else { whole }
}

fn in_rupees(amount: Int, plus: Str) -> Text {
  sign = if amount < 0 { "−" } else if amount > 0 { plus } else { "" }
  "{sign}INR {amount.abs().with_commas()}"
}

fn home_bill(cents: Int, rate: Rate) -> Text { in_rupees(rupees(cents, rate), "") }

fn home_change(before: Int, after: Int, rate: Rate) -> Text {
  in_rupees(rupees(after, rate) - rupees(before, rate), "+")
}

fn effect_in_words(cents: Int) -> Text {
  if cents == 0 { return "doesn't change the bill" }
  if cents < 0 { "saves {dollars(cents)}" } else { "costs {dollars(cents)} more" }
}

fn amounts(tab: BrowserTab, selector: Str) -> List<Int> {
  tab.texts(css(selector)).map(text => cents(text))
}

fn lines(bill: Bill) -> List<(Text, Int)> {
  [
    ("Tuition", bill.tuition.units),
    ("Course fees", bill.course_fees.units),
    ("Term fees", bill.term_fees.units),
    ("Late-add fees", bill.late_fees.units),
    ("Health insurance", bill.insurance.units),
    ("Scholarships", bill.scholarships.units),
  ]
}

fn total(bill: Bill) -> Int { lines(bill).sum(line => line.1) }

// Goes through the days, and words a warning each time that a short load ends.
fn warnings_about(label: Str, courses: [Course], least: Int, term: Span) -> List<Text> {
  var found = List<Text>(), since = "registration", through = "registration"
  var held = courses.filter(it => it.added is none).sum(it => it.credits.units)
  rule = "The minimum is {number(least)}."
  for day in bursars_days() {
    roster = courses.filter(
      it => (it.added else day) <= day and not (it.dropped is some(end) and end <= day)
    )
    today = roster.sum(it => it.credits.units)
    if today != held {
      when = if since == through { "on {since}" } else { "from {since} through {through}" }
      if held < least { found.push("{label}: {number(held)} {when}. {rule}") }
      (held, since) = (today, day_name(day, term))
    }

    through = day_name(day, term)
  }

  if held < least {
    found.push("{label}: {number(held)} from {since} on. {rule}")
  }

  found
}

fn due_warnings(plan: Plan) -> List<Text> {
  in_person = plan.courses.filter(course => course.mode == :in_person)
  term = whole_term(plan.terms)
  warnings_about("Total credits", plan.courses, plan.terms.minimums.total.units, term)
    + warnings_about("In-person credits", in_person, plan.terms.minimums.in_person.units, term)
}

fn expect_every_shortfall(tab: BrowserTab, plan: Plan) {
  due = due_warnings(plan)
  expect warnings(tab) == due
  expect tab.is_visible("Below the school's credit minimum") == not due.is_empty()
  expect tab.is_visible("Meets the school's credit minimums") == due.is_empty()
}

fn due_leaving_notices(plan: Plan) -> List<Text> {
  final = bursars_account(plan.terms, plan.courses).final
  awarded = -final.scholarships.units
  var due = List<Text>()
  if awarded > 0 and plan.courses.all(it => it.dropped is not none or it.credits == 0) {
    without = total(Bill { ..final, scholarships: 0 })
    due.push(
      "The student ends with no credits, and this bill still counts {dollars(awarded)} of scholarships. "
        + "If the school takes them back, the bill is {dollars(without)}."
    )
  }

  due
}

fn due_outside_notices(plan: Plan) -> List<Text> {
  term = whole_term(plan.terms)
  var due = List<Text>()
  for course in plan.courses {
    for (verb, date) in [("Add", course.added), ("Drop", course.dropped)] {
      day = date else continue
      if term.first <= day <= term.last { continue }
      due.push(
        "{verb} {course.code} is dated {day_name(day, term)}, which is outside the term. "
          + "The bill goes by that date."
      )
    }
  }

  due
}

fn expect_days_to_add_up(tab: BrowserTab, plan: Plan) {
  account = bursars_account(plan.terms, plan.courses)
  day_totals = amounts(tab, ".ledger .day .effect")
  expect day_totals.size == account.days.size
  for at, (day, change) in account.days {
    entry = ".ledger > li:nth-child({at + 1})"
    expect tab.has_text(
      css(".sheet {entry} .day h3 + small"),
      ", {day_name(day, whole_term(plan.terms))} ·",
    )
    (reasons, figures) =
      (tab.texts(css("{entry} .reason small")), amounts(tab, "{entry} .reason .effect"))
    expect figures.sum() == day_totals[at]
    expect reasons.size == figures.size and not reasons.has("")

    worded = tab.texts(css("{entry} .reason > div"))
    shown = List.filled_by(figures.size, i => (worded[i].replace(" {reasons[i]}", ""), figures[i]))
    expect shown.filter(line => line.1 != 0) == lines(change).filter(line => line.1 != 0)
  }

  (original, final) = (total(account.original), total(account.final))
  expect amounts(tab, ".sheet .equation dt + dd") == [original, day_totals.sum(), final]
  expect original + day_totals.sum() == final
}

fn expect_home_amounts(tab: BrowserTab, plan: Plan, at_home: Rate?) {
  shown = tab.texts(css(".sheet .equation .home, .ledger .home"))
  expect tab.count(css(".home-rate")) == if at_home is none { 0 } else { 1 }
  rate = at_home else {
    expect shown.is_empty()
    return
  }

  account = bursars_account(plan.terms, plan.courses)
  (original, final) = (total(account.original), total(account.final))
  var due: List<Text> = [
    home_bill(original, rate),
    home_change(original, final, rate),
    home_bill(final, rate),
  ]
  var billed = original
  for (_, change) in account.days {
    due.push(home_change(billed, billed + total(change), rate))
    billed += total(change)
  }

  expect shown == due

  // They add up as they're shown.
  figures = shown.map(text => cents(text.replace("INR ", "")))
  expect figures[0] + figures[1] == figures[2] and figures[3..].sum() == figures[1]
}

fn expect_both_bills(tab: BrowserTab, plan: Plan) {
  account = bursars_account(plan.terms, plan.courses)
  var due = List<(Text, Int, Int, Int)>()
  for at, (label, original) in lines(account.original) {
    final = lines(account.final)[at].1
    if original != 0 or final != 0 { due.push((label, original, final - original, final)) }
  }

  (original, final) = (total(account.original), total(account.final))
  due.push(("Total", original, final - original, final))
  cells = tab.texts(css(".sheet .bill td"))
  expect cells.chunks(4).map(row => (row[0], cents(row[1]), cents(row[2]), cents(row[3]))) == due
}

data Row { first: Date, last: Date, is_planned: Bool, is_short: Bool, effect: Int, final: Int }

fn account_without(plan: Plan, at: Int, kind: Kind) -> Account {
  var without = copy plan.courses
  if kind == :add { _ = without.remove(at) } else { without[at].dropped = none }
  bursars_account(plan.terms, without)
}

// The later part is added up from the later days, so this also checks that no earlier one moves.
fn due_split(plan: Plan, at: Int, kind: Kind, day: Date) -> Text? {
  days = bursars_account(plan.terms, plan.courses).days.map(it => (it.0, total(it.1)))
    + account_without(plan, at, kind).days.map(it => (it.0, -total(it.1)))
  on_the_day = days.filter(it => it.0 == day).sum(it => it.1)
  later = days.filter(it => it.0 > day).sum(it => it.1)
  if later == 0 { return none }
  "That's {signed(on_the_day)} on {day_name(day, whole_term(plan.terms))}, "
    + "and {signed(later)} through later adds and drops."
}

// Asks the bursar about every date that the add or the drop of one course could have.
fn due_rows(plan: Plan, at: Int, kind: Kind) -> List<Row> {
  course = plan.courses[at]
  baseline = total(account_without(plan, at, kind).final)

  term = whole_term(plan.terms)
  var due = List<Row>(), moved = copy plan
  for day in term.first.through(term.last) {
    (added, dropped) = if kind == :add {
      (some(day), course.dropped)
    } else {
      (course.added, some(day))
    }

    if (added else day) > (dropped else day) { continue }
    moved.courses[at] = Course { ..course, added, dropped }
    final = total(bursars_account(moved.terms, moved.courses).final)
    (is_planned, is_short) = (moved == plan, not due_warnings(moved).is_empty())
    if due.last() is some(row) and row.final == final and row.is_short == is_short {
      due[due.size - 1] = Row { ..row, last: day, is_planned: row.is_planned or is_planned }
    } else {
      due.push(Row { first: day, last: day, is_planned, is_short, effect: final - baseline, final })
    }
  }

  due
}

// There's one for each add and drop, with its heading, its effect and any sentence that splits
// that.
fn due_tables(plan: Plan) -> List<(Text, Int, Text?, List<Row>)> {
  final = total(bursars_account(plan.terms, plan.courses).final)
  var due = List<(Text, Int, Text?, List<Row>)>()
  for at, course in plan.courses {
    for (doing, kind, date) in [
      ("Adding", Kind.add, course.added),
      ("Dropping", Kind.drop, course.dropped),
    ] {
      day = date else continue
      whole = final - total(account_without(plan, at, kind).final)
      due.push(
        ("{doing} {course.code}", whole, due_split(plan, at, kind, day), due_rows(plan, at, kind))
      )
    }
  }

  due
}

fn Row.dates(self, term: Span) -> Text {
  (first, last) = (day_name(@first, term), day_name(@last, term))
  if @first == @last { first } else { "{first} – {last}" }
}

fn Row.printed(self, term: Span) -> (Text, Text, Int, Int) {
  dates = if @is_planned { "{@dates(term)} (planned)" } else { @dates(term) }
  (dates, if @is_short { "Not met" } else { "Met" }, @effect, @final)
}

fn expect_other_dates(tab: BrowserTab, plan: Plan) {
  due = due_tables(plan)
  expect tab.count(css(".dates-table")) == due.size
  for at, (heading, whole, split, due_here) in due {
    // The courses have the first section.
    section = ".sheet > section:nth-of-type({at + 2})"
    expect tab.texts(css("{section} h3")) == ["{heading} on another date"]
    expect tab.texts(css("{section} > p")).first()
      == split.map(parts => "As planned, it {effect_in_words(whole)}. {parts}")
    cells = tab.texts(css("{section} td"))
    expect cells.chunks(4).map(row => (row[0], row[1], cents(row[2]), cents(row[3])))
      == due_here.map(row => row.printed(whole_term(plan.terms)))
  }
}

fn Row.spoken(self, term: Span) -> Text { "{@dates(term)}: {effect_in_words(@effect)}." }

// Until another is chosen, the chart is of the first change. A narrow bar has no room for its
// amount, so those are read from the chart's description.
fn expect_true_chart(tab: BrowserTab, plan: Plan) {
  (_, _, split, due) = due_tables(plan).first() else return
  expect tab.texts(css(".sentence"))[0].cut_text(". ").1 == split
  if not tab.is_checked("Whole term") { tab.click("Whole term") }
  expect tab.attribute(css(".chart"), "aria-label")
    == due.map(row => row.spoken(whole_term(plan.terms))).join(" ")
  expect tab.count(css(".column")) == due.size
  for at, row in due {
    // The line at zero comes before the bars.
    bar = ".plot > :nth-child({at + 2}) .column"
    expect tab.is_visible(css("{bar}.short")) == row.is_short
    expect tab.is_visible(css("{bar}.current")) == row.is_planned
  }
}

fn expect_true_sheet(tab: BrowserTab, plan: Plan, rate: Rate? = none) {
  expect_every_shortfall(tab, plan)
  expect tab.texts(css(".leaving")) == due_leaving_notices(plan)
  expect tab.texts(css(".outside")) == due_outside_notices(plan)
  expect_days_to_add_up(tab, plan)
  expect_home_amounts(tab, plan, rate)
  expect_both_bills(tab, plan)
  expect_other_dates(tab, plan)
}

fn open_at(take choices: Choices, rate: Rate?) -> BrowserTab {
  expect choices.set_home(rate.map(it => Home { code: "INR", rate: it }))
  open_choices(choices)
}

type Basket = List<Entry> where it.size <= 6

test "any plan's chart and sheet say what the bursar does" (
  school: School,
  entries: Basket,
  rate: Rate?,
) {
  set_time_limit(120s)
  plan = Plan { terms: school.terms(), courses: samples.courses(entries) }
  tab = open_at(Choices(plan), rate)
  expect_true_chart(tab, plan)
  tab.click("Comparison")
  expect_true_sheet(tab, plan, rate: rate)
}

fn money(cents: Int) -> Text {
  if cents < 0 { signed(cents) } else { dollars(cents) }
}

fn due_notes(plan: Plan) -> List<Text> {
  due_warnings(plan) + due_leaving_notices(plan) + due_outside_notices(plan)
}

fn final_cents(plan: Plan) -> Int { total(bursars_account(plan.terms, plan.courses).final) }

fn due_changes(plan: Plan) -> Text {
  var changes = List<Text>()
  for day in bursars_days() {
    on_day = "on {day_name(day, whole_term(plan.terms))}"
    for course in plan.courses {
      if course.added == day { changes.push("Add {course.code} {on_day}") }
      if course.dropped == day { changes.push("Drop {course.code} {on_day}") }
    }
  }

  if changes.is_empty() { "None" } else { changes.join(" ") }
}

fn due_same_bill(plan: Plan) -> Text {
  (through, more) = bursars_same_bill(plan.terms, plan.courses) else return "–"
  day = day_name(through, whole_term(plan.terms))
  if more is some(cents) { "{day}, then {signed(cents)}" } else { day }
}

fn due_column(plan: Plan, original: Int, lowest: Int?, rate: Rate?) -> List<Text> {
  final = bursars_account(plan.terms, plan.courses).final
  is_marked = due_notes(plan).is_empty() and total(final) == lowest
  kept = plan.courses.filter(it => it.dropped is none)
  [due_changes(plan)] + lines(final).map(line => money(line.1)) + [
    money(total(final))
      + (rate.map(it => " {home_bill(total(final), it)}") else "")
      + if is_marked { " Lowest bill with no warning" } else { "" },
    signed(total(final) - original)
      + (rate.map(it => " {home_change(original, total(final), it)}") else ""),
    number(kept.sum(it => it.credits.units)),
    number(kept.filter(it => it.mode == :in_person).sum(it => it.credits.units)),
    if due_warnings(plan).is_empty() { "Met" } else { "Not met" },
    due_same_bill(plan),
  ]
}

// Each plan goes by its column's name.
fn expect_true_table(tab: BrowserTab, plans: [(Text, Plan)], rate: Rate?) {
  expect tab.texts(css(".options-table th"))[1..] == plans.map(it => it.0)
  lowest = plans.filter(it => due_notes(it.1).is_empty()).map(it => final_cents(it.1)).min()
  for at, (_, plan) in plans {
    expect tab.texts(css(".options-table td:nth-child({at + 2})"))
      == due_column(plan, final_cents(plans[0].1), lowest, rate)
  }

  expect tab.is_visible("Every choice has a warning.") == (lowest is none)
  notes = tab.texts(css(".column-warnings :is(h3, li, p)"))
  expect notes.filter(note => not note.starts_with("This plan "))
    == plans.filter(it => not due_notes(it.1).is_empty()).flat_map(it => [it.0] + due_notes(it.1))
}

// Each of an option's entries adds a course if it has an add date, and else may drop a shared one.
fn add_option(edit choices: Choices, id: Int, entries: [Entry]) {
  choices.add_unchanged(id)
  for course in samples.courses(entries) {
    if course.added is not none {
      choices.put(id, Course { ..course, code: "NEW {course.code}" })
    } else if course.dropped is some(day) {
      choices.set_date(id, Change { code: course.code, kind: :drop }, day)
    }
  }
}

type SmallBasket = List<Entry> where it.size <= 3
type Others = List<SmallBasket> where 1 <= it.size <= 3

test "any options' table says what the bursar does of each as a plan by itself" (
  school: School,
  entries: SmallBasket,
  others: Others,
  has_minimums: Bool,
  rate: Rate?,
) {
  set_time_limit(120s)
  var first = Plan { terms: school.terms(), courses: samples.courses(entries) }

  // Few small baskets meet a generated school's minimums.
  if not has_minimums { first.terms.minimums = Minimums { total: 0, in_person: 0 } }
  var choices = Choices(first)
  for at, other in others { add_option(edit choices, at + 2, other) }
  plans =
    choices.options.map(option => (Text(option.name), Plan { ..first, courses: option.courses }))
  registered =
    first.courses.filter(it => it.added is none).map(it => Course { ..it, dropped: none })

  tab = open_at(choices, rate)
  expect option_tabs(tab) == plans.map(((name, plan)) => {
    standing = if due_notes(plan).is_empty() { "No warning" } else { "Has a warning" }
    "{name} {money(final_cents(plan))} {standing}"
  })

  open_option(tab, "Option 2")
  tab.click("Comparison")
  expect_true_table(tab, [("No changes", Plan { ..first, courses: registered })] + plans, rate)
  expect_true_sheet(tab, plans[1].1, rate: rate)
}

test "nothing is lost on paper, from a plan that moves every line" {
  var plan = example_plan()
  plan.terms.calendar.last_day = spring(3, 5)
  for at in 0..5 { plan.courses[at].dropped = spring(1, 15 + at) }
  plan.courses.push(Course {
    code: "ART",
    credits: 6,
    fee: 40,
    added: spring(1, 22),
    dropped: spring(2, 3),
  })

  plan.courses.push(Course { code: "BIO", credits: 12, mode: :online, added: spring(2, 9) })

  // At this rate, three of the days would differ if each were rounded by itself.
  rate: Rate? = each(none, some(Rate(0.307)))
  tab = open_at(Choices(plan), rate)
  tab.set_printing(true)
  expect warnings(tab).size == 13  // Seven are about total credits, and six about those in person.
  expect_true_sheet(tab, plan, rate: rate)
}

test "a refund that shrinks every day has a row for each of them" {
  var plan = example_plan()
  days = spring(1, 18).through(spring(3, 5))
  plan.terms.refunds =
    List.filled_by(days.size, id => RefundStep { id, through: days[id], percent: 100 - id })
  plan.terms.calendar.last_day = spring(3, 5)
  tab = open_plan(plan)
  tab.click("Comparison")
  expect tab.count(css(".dates-table tbody tr")) == 47
  expect_true_sheet(tab, plan)
}
