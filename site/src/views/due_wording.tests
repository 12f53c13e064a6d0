// What the page should say of any plan. It's worked out from the slow bursar's account, and has to
// stay apart from the page's own wording, which it checks.
import time { Date }
import ../rules/bill { Bill }
import ../rules/courses { Course }
import ../rules/home { Rate }
import ../rules/model { Account, bursars_account, bursars_days, bursars_same_bill }
import ../rules/plan { Kind, Plan }
import ../rules/span { Span, whole_term }

// A student would take a date with no year to be in the term.
pub fn day_name(day: Date, term: Span) -> Text {
  name = "{["Jan", "Feb", "Mar", "Apr", "May"][day.month - 1]} {day.day}"
  if term.first <= day <= term.last { name } else { "{name}, {day.year}" }
}

fn number(tenths: Int) -> Text {
  if tenths % 10 == 0 { "{tenths / 10}" } else { "{tenths / 10}.{tenths % 10}" }
}

fn dollars(cents: Int) -> Text {
  "${(cents.abs() / 100).with_commas()}.{(cents.abs() % 100).zero_pad(2)}"
}

fn signed(cents: Int) -> Text {
  sign = if cents < 0 { "−" } else if cents > 0 { "+" } else { "" }
  "{sign}{dollars(cents)}"
}

pub fn money(cents: Int) -> Text {
  if cents < 0 { signed(cents) } else { dollars(cents) }
}

// The adviser multiplies, and looks at what's left over.
fn rupees(cents: Int, rate: Rate) -> Int {
  exact = i128(cents.abs()) * rate.units
  whole = Int(exact / 1_000_000) + if exact % 1_000_000 >= 500_000 { 1 } else { 0 }
  if cents < 0 { -whole } else { whole }
}

fn written_at_home(amount: Int, plus: Str) -> Text {
  sign = if amount < 0 { "−" } else if amount > 0 { plus } else { "" }
  "{sign}INR {amount.abs().with_commas()}"
}

pub fn home_bill(cents: Int, rate: Rate) -> Text { written_at_home(rupees(cents, rate), "") }

pub fn home_change(before: Int, after: Int, rate: Rate) -> Text {
  written_at_home(rupees(after, rate) - rupees(before, rate), "+")
}

pub fn effect_in_words(cents: Int) -> Text {
  if cents == 0 { return "doesn't change the bill" }
  if cents < 0 { "saves {dollars(cents)}" } else { "costs {dollars(cents)} more" }
}

pub fn lines(bill: Bill) -> List<(Text, Int)> {
  [
    ("Tuition", bill.tuition.units),
    ("Course fees", bill.course_fees.units),
    ("Term fees", bill.term_fees.units),
    ("Late-add fees", bill.late_fees.units),
    ("Health insurance", bill.insurance.units),
    ("Scholarships", bill.scholarships.units),
  ]
}

pub fn total(bill: Bill) -> Int { lines(bill).sum(line => line.1) }

pub fn final_cents(plan: Plan) -> Int { total(bursars_account(plan.terms, plan.courses).final) }

// Goes through the days, and words a warning each time that a short load ends.
fn warnings_about(label: Str, courses: [Course], least: Int, term: Span) -> List<Text> {
  var found = List<Text>(), since = "registration", through = "registration"
  var held = courses.filter(it => it.added is none).sum(it => it.credits.units)
  rule = "The minimum is {number(least)}."
  for day in bursars_days() {
    roster = courses.filter(
      it => (it.added else day) <= day and not (it.dropped is some(end) and end <= day)
    )
    today = roster.sum(it => it.credits.units)
    if today != held {
      when = if since == through { "on {since}" } else { "from {since} through {through}" }
      if held < least { found.push("{label}: {number(held)} {when}. {rule}") }
      (held, since) = (today, day_name(day, term))
    }

    through = day_name(day, term)
  }

  if held < least {
    found.push("{label}: {number(held)} from {since} on. {rule}")
  }

  found
}

pub fn due_warnings(plan: Plan) -> List<Text> {
  in_person = plan.courses.filter(course => course.mode == :in_person)
  term = whole_term(plan.terms)
  warnings_about("Total credits", plan.courses, plan.terms.minimums.total.units, term)
    + warnings_about("In-person credits", in_person, plan.terms.minimums.in_person.units, term)
}

pub fn due_leaving_notices(plan: Plan) -> List<Text> {
  final = bursars_account(plan.terms, plan.courses).final
  awarded = -final.scholarships.units
  var due = List<Text>()
  if awarded > 0 and plan.courses.all(it => it.dropped is not none or it.credits == 0) {
    without = total(Bill { ..final, scholarships: 0 })
    due.push(
      "The student ends with no credits, and this bill still counts {dollars(awarded)} of scholarships. "
        + "If the school takes them back, the bill is {dollars(without)}."
    )
  }

  due
}

pub fn due_outside_notices(plan: Plan) -> List<Text> {
  term = whole_term(plan.terms)
  var due = List<Text>()
  for course in plan.courses {
    for (verb, date) in [("Add", course.added), ("Drop", course.dropped)] {
      day = date else continue
      if term.first <= day <= term.last { continue }
      due.push(
        "{verb} {course.code} is dated {day_name(day, term)}, which is outside the term. "
          + "The bill goes by that date."
      )
    }
  }

  due
}

pub fn due_notes(plan: Plan) -> List<Text> {
  due_warnings(plan) + due_leaving_notices(plan) + due_outside_notices(plan)
}

pub data Row { first: Date, last: Date, is_planned: Bool, is_short: Bool, effect: Int, final: Int }

fn account_without(plan: Plan, at: Int, kind: Kind) -> Account {
  var without = copy plan.courses
  if kind == :add { _ = without.remove(at) } else { without[at].dropped = none }
  bursars_account(plan.terms, without)
}

// The later part is added up from the later days, so this also checks that no earlier one moves.
fn due_split(plan: Plan, at: Int, kind: Kind, day: Date) -> Text? {
  days = bursars_account(plan.terms, plan.courses).days.map(it => (it.0, total(it.1)))
    + account_without(plan, at, kind).days.map(it => (it.0, -total(it.1)))
  on_the_day = days.filter(it => it.0 == day).sum(it => it.1)
  later = days.filter(it => it.0 > day).sum(it => it.1)
  if later == 0 { return none }
  "That's {signed(on_the_day)} on {day_name(day, whole_term(plan.terms))}, "
    + "and {signed(later)} through later adds and drops."
}

// Asks the bursar about every date that the add or the drop of one course could have.
fn due_rows(plan: Plan, at: Int, kind: Kind) -> List<Row> {
  course = plan.courses[at]
  baseline = total(account_without(plan, at, kind).final)

  term = whole_term(plan.terms)
  var due = List<Row>(), moved = copy plan
  for day in term.first.through(term.last) {
    (added, dropped) = if kind == :add {
      (some(day), course.dropped)
    } else {
      (course.added, some(day))
    }

    if (added else day) > (dropped else day) { continue }
    moved.courses[at] = Course { ..course, added, dropped }
    final = total(bursars_account(moved.terms, moved.courses).final)
    (is_planned, is_short) = (moved == plan, not due_warnings(moved).is_empty())
    if due.last() is some(row) and row.final == final and row.is_short == is_short {
      due[due.size - 1] = Row { ..row, last: day, is_planned: row.is_planned or is_planned }
    } else {
      due.push(Row { first: day, last: day, is_planned, is_short, effect: final - baseline, final })
    }
  }

  due
}

// There's one for each add and drop, with its heading, its effect and any sentence that splits
// that.
pub fn due_tables(plan: Plan) -> List<(Text, Int, Text?, List<Row>)> {
  final = total(bursars_account(plan.terms, plan.courses).final)
  var due = List<(Text, Int, Text?, List<Row>)>()
  for at, course in plan.courses {
    for (doing, kind, date) in [
      ("Adding", Kind.add, course.added),
      ("Dropping", Kind.drop, course.dropped),
    ] {
      day = date else continue
      whole = final - total(account_without(plan, at, kind).final)
      due.push(
        ("{doing} {course.code}", whole, due_split(plan, at, kind, day), due_rows(plan, at, kind))
      )
    }
  }

  due
}

fn Row.dates(self, term: Span) -> Text {
  (first, last) = (day_name(@first, term), day_name(@last, term))
  if @first == @last { first } else { "{first} – {last}" }
}

pub fn Row.printed(self, term: Span) -> (Text, Text, Int, Int) {
  dates = if @is_planned { "{@dates(term)} (planned)" } else { @dates(term) }
  (dates, if @is_short { "Not met" } else { "Met" }, @effect, @final)
}

pub fn Row.spoken(self, term: Span) -> Text { "{@dates(term)}: {effect_in_words(@effect)}." }

fn due_changes(plan: Plan) -> Text {
  var changes = List<Text>()
  for day in bursars_days() {
    on_day = "on {day_name(day, whole_term(plan.terms))}"
    for course in plan.courses {
      if course.added == day { changes.push("Add {course.code} {on_day}") }
      if course.dropped == day { changes.push("Drop {course.code} {on_day}") }
    }
  }

  if changes.is_empty() { "None" } else { changes.join(" ") }
}

fn due_same_bill(plan: Plan) -> Text {
  (through, more) = bursars_same_bill(plan.terms, plan.courses) else return "–"
  day = day_name(through, whole_term(plan.terms))
  if more is some(cents) { "{day}, then {signed(cents)}" } else { day }
}

pub fn due_column(plan: Plan, original: Int, lowest: Int?, rate: Rate?) -> List<Text> {
  final = bursars_account(plan.terms, plan.courses).final
  is_marked = due_notes(plan).is_empty() and total(final) == lowest
  kept = plan.courses.filter(it => it.dropped is none)
  [due_changes(plan)] + lines(final).map(line => money(line.1)) + [
    money(total(final))
      + (rate.map(it => " {home_bill(total(final), it)}") else "")
      + if is_marked { " Lowest bill with no warning" } else { "" },
    signed(total(final) - original)
      + (rate.map(it => " {home_change(original, total(final), it)}") else ""),
    number(kept.sum(it => it.credits.units)),
    number(kept.filter(it => it.mode == :in_person).sum(it => it.credits.units)),
    if due_warnings(plan).is_empty() { "Met" } else { "Not met" },
    due_same_bill(plan),
  ]
}
