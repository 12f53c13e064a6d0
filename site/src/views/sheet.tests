// Reads the comparison as a student would, for any plan, and checks it against the slow bursar.
import test_tabs { BrowserTab, css }
import ../example { example_plan, spring }
import ../rules/courses { Course }
import ../rules/home { Home, Rate }
import ../rules/model { bursars_account }
import ../rules/options { Choices }
import ../rules/plan { Plan }
import ../rules/samples { Entry, School }
import ../rules/span { whole_term }
import ../rules/terms { RefundStep }
import ../steps { open_choices, open_plan, warnings }
import ./due_wording {
  day_name, due_leaving_notices, due_outside_notices, due_tables, due_warnings, effect_in_words,
  home_bill, home_change, lines, total,
}

with test_tabs

// Reads an amount such as −$1,068.00.
fn cents(text: Str) -> Int {
  digits = text.replace("−", "-").replace("$", "").replace(",", "").replace(".", "")
  digits.to_int() else panic("that isn't an amount")
}

fn amounts(tab: BrowserTab, selector: Str) -> List<Int> {
  tab.texts(css(selector)).map(text => cents(text))
}

fn expect_every_shortfall(tab: BrowserTab, plan: Plan) {
  due = due_warnings(plan)
  expect warnings(tab) == due
  expect tab.is_visible("Below the school's credit minimum") == not due.is_empty()
  expect tab.is_visible("Meets the school's credit minimums") == due.is_empty()
}

fn expect_days_to_add_up(tab: BrowserTab, plan: Plan) {
  account = bursars_account(plan.terms, plan.courses)
  day_totals = amounts(tab, ".ledger .day .effect")
  expect day_totals.size == account.days.size
  for at, (day, change) in account.days {
    entry = ".ledger > li:nth-child({at + 1})"
    expect tab.has_text(
      css(".sheet {entry} .day h3 + small"),
      ", {day_name(day, whole_term(plan.terms))} ·",
    )
    (reasons, figures) =
      (tab.texts(css("{entry} .reason small")), amounts(tab, "{entry} .reason .effect"))
    expect figures.sum() == day_totals[at]
    expect reasons.size == figures.size and not reasons.has("")

    worded = tab.texts(css("{entry} .reason > div"))
    shown = List.filled_by(figures.size, i => (worded[i].replace(" {reasons[i]}", ""), figures[i]))
    expect shown.filter(line => line.1 != 0) == lines(change).filter(line => line.1 != 0)
  }

  (original, final) = (total(account.original), total(account.final))
  expect amounts(tab, ".sheet .equation dt + dd") == [original, day_totals.sum(), final]
  expect original + day_totals.sum() == final
}

fn expect_home_amounts(tab: BrowserTab, plan: Plan, at_home: Rate?) {
  shown = tab.texts(css(".sheet .equation .home, .ledger .home"))
  expect tab.count(css(".home-rate")) == if at_home is none { 0 } else { 1 }
  rate = at_home else {
    expect shown.is_empty()
    return
  }

  account = bursars_account(plan.terms, plan.courses)
  (original, final) = (total(account.original), total(account.final))
  var due: List<Text> = [
    home_bill(original, rate),
    home_change(original, final, rate),
    home_bill(final, rate),
  ]
  var billed = original
  for (_, change) in account.days {
    due.push(home_change(billed, billed + total(change), rate))
    billed += total(change)
  }

  expect shown == due

  // They add up as they're shown.
  figures = shown.map(text => cents(text.replace("INR ", "")))
  expect figures[0] + figures[1] == figures[2] and figures[3..].sum() == figures[1]
}

fn expect_both_bills(tab: BrowserTab, plan: Plan) {
  account = bursars_account(plan.terms, plan.courses)
  var due = List<(Text, Int, Int, Int)>()
  for at, (label, original) in lines(account.original) {
    final = lines(account.final)[at].1
    if original != 0 or final != 0 { due.push((label, original, final - original, final)) }
  }

  (original, final) = (total(account.original), total(account.final))
  due.push(("Total", original, final - original, final))
  cells = tab.texts(css(".sheet .bill td"))
  expect cells.chunks(4).map(row => (row[0], cents(row[1]), cents(row[2]), cents(row[3]))) == due
}

fn expect_other_dates(tab: BrowserTab, plan: Plan) {
  due = due_tables(plan)
  expect tab.count(css(".dates-table")) == due.size
  for at, (heading, whole, split, due_here) in due {
    // The courses have the first section.
    section = ".sheet > section:nth-of-type({at + 2})"
    expect tab.texts(css("{section} h3")) == ["{heading} on another date"]
    expect tab.texts(css("{section} > p")).first()
      == split.map(parts => "As planned, it {effect_in_words(whole)}. {parts}")
    cells = tab.texts(css("{section} td"))
    expect cells.chunks(4).map(row => (row[0], row[1], cents(row[2]), cents(row[3])))
      == due_here.map(row => row.printed(whole_term(plan.terms)))
  }
}

// Until another is chosen, the chart is of the first change. A narrow bar has no room for its
// amount, so those are read from the chart's description.
fn expect_true_chart(tab: BrowserTab, plan: Plan) {
  (_, _, split, due) = due_tables(plan).first() else return
  expect tab.texts(css(".sentence"))[0].cut_text(". ").1 == split
  if not tab.is_checked("Whole term") { tab.click("Whole term") }
  expect tab.attribute(css(".chart"), "aria-label")
    == due.map(row => row.spoken(whole_term(plan.terms))).join(" ")
  expect tab.count(css(".column")) == due.size
  for at, row in due {
    // The line at zero comes before the bars.
    bar = ".plot > :nth-child({at + 2}) .column"
    expect tab.is_visible(css("{bar}.short")) == row.is_short
    expect tab.is_visible(css("{bar}.current")) == row.is_planned
  }
}

pub fn expect_true_sheet(tab: BrowserTab, plan: Plan, rate: Rate? = none) {
  expect_every_shortfall(tab, plan)
  expect tab.texts(css(".leaving")) == due_leaving_notices(plan)
  expect tab.texts(css(".outside")) == due_outside_notices(plan)
  expect_days_to_add_up(tab, plan)
  expect_home_amounts(tab, plan, rate)
  expect_both_bills(tab, plan)
  expect_other_dates(tab, plan)
}

pub fn open_at(take choices: Choices, rate: Rate?) -> BrowserTab {
  choices.set_home(rate.map(it => Home { code: "INR", rate: it }))
  open_choices(choices)
}

type Basket = List<Entry> where it.size <= 6

test "any plan's chart and sheet say what the bursar does" (
  school: School,
  entries: Basket,
  rate: Rate?,
) {
  set_time_limit(120s)
  plan = Plan { terms: school.terms(), courses: samples.courses(entries) }
  tab = open_at(Choices(plan), rate)
  expect_true_chart(tab, plan)
  tab.click("Comparison")
  expect_true_sheet(tab, plan, rate: rate)
}

test "nothing is lost on paper, from a plan that moves every line" {
  var plan = example_plan()
  plan.terms.calendar.last_day = spring(3, 5)
  for at in 0..5 { plan.courses[at].dropped = spring(1, 15 + at) }
  plan.courses.push(Course {
    code: "ART",
    credits: 6,
    fee: 40,
    added: spring(1, 22),
    dropped: spring(2, 3),
  })

  plan.courses.push(Course { code: "BIO", credits: 12, mode: :online, added: spring(2, 9) })

  // At this rate, three of the days would differ if each were rounded by itself.
  rate: Rate? = each(none, some(Rate(0.307)))
  tab = open_at(Choices(plan), rate)
  tab.set_printing(true)
  expect warnings(tab).size == 13  // Seven are about total credits, and six about those in person.
  expect_true_sheet(tab, plan, rate: rate)
}

test "a refund that shrinks every day has a row for each of them" {
  var plan = example_plan()
  days = spring(1, 18).through(spring(3, 5))
  plan.terms.refunds =
    List.filled_by(days.size, id => RefundStep { id, through: days[id], percent: 100 - id })
  plan.terms.calendar.last_day = spring(3, 5)
  tab = open_plan(plan)
  tab.click("Comparison")
  expect tab.count(css(".dates-table tbody tr")) == 47
  expect_true_sheet(tab, plan)
}
