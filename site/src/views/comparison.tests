import test_tabs { css, open_tab }
import ../example { spring }
import ../rules/span { shifted }
import ../steps { click_each, dropping_math_on, dropping_on, equation, open_plan, rows, warnings }

with test_tabs

test "the comparison sets the original courses beside the final ones" {
  art = Course { code: "ART", credits: 1.5, mode: :online, added: spring(1, 20) }
  tab = open_plan(dropping_on(spring(2, 3), also: [art]))
  tab.type("Student's name", "Wei Chen")
  tab.click("Comparison")
  expect tab.is_visible("Tuition comparison for Wei Chen")
  expect rows(tab, ".course-table", 5) == [
    "CS 201 Data Structures | In person |  | 4 | 4",
    "CHEM 110 General Chemistry | In person | Drop Feb 3 | 4 | –",
    "MATH 221 Linear Algebra | In person |  | 3 | 3",
    "ENGL 105 Academic Writing | Online |  | 3 | 3",
    "UNIV 101 Campus Seminar | In person |  | 1 | 1",
    "ART | Online | Add Jan 20 | – | 1.5",
    "Total credits |  | Minimum 12 | 15 | 12.5",
    "In-person credits |  | Minimum 9 | 12 | 8",
  ]
  expect warnings(tab) == ["In-person credits: 8 from Feb 3 on. The minimum is 9."]
}

test "the comparison lists what every other date would do" {
  tab = open_tab("/")
  tab.click("Comparison")
  expect rows(tab, ".dates-table", 4) == [
    "Jan 14 – Jan 24 | Not met | −$2,280.00 | $10,750.00",
    "Jan 25 – Jan 31 | Not met | −$1,674.00 | $11,356.00",
    "Feb 1 – Feb 7 (planned) | Not met | −$1,068.00 | $11,962.00",
    "Feb 8 – Feb 14 | Not met | −$462.00 | $12,568.00",
    "Feb 15 – Feb 28 | Not met | +$750.00 | $13,780.00",
    "Mar 1 – May 7 | Not met | $0.00 | $13,030.00",
  ]
}

test "the sheet splits an effect that rests on a later change, above its other dates" {
  tab = open_plan(dropping_math_on(spring(1, 20)))
  tab.set_printing(true)
  expect tab.texts(css("section:has(.dates-table) > :is(h3, p)")) == [
    "Dropping CHEM 110 on another date",
    "Dropping MATH 221 on another date",
    "As planned, it saves $1,140.00. That's $0.00 on Jan 20, and −$1,140.00 through later adds and drops.",
  ]
  expect tab.count(css(".split + * table")) == 1
}

test "printing from the plan gives the comparison, with its warnings" {
  tab = open_tab("/")
  expect tab.is_visible("Course basket") and not tab.is_visible("Courses and credits")
  tab.set_printing(true)
  expect tab.is_visible("Courses and credits") and not tab.is_visible("Course basket")
  expect tab.texts(css(".equation dd")) == ["$13,030.00", "−$1,068.00", "$11,962.00"]
  expect warnings(tab) == [
    "Total credits: 11 from Feb 3 on. The minimum is 12.",
    "In-person credits: 8 from Feb 3 on. The minimum is 9.",
  ]
}

test "part-time tuition stops at the flat rate, and the printed terms say so" {
  var plan = dropping_on(spring(2, 3))
  plan.terms.tuition.per_credit_below = 1400
  tab = open_plan(plan)
  tab.set_printing(true)
  expect rows(tab, ".bill", 4)[0] == "Tuition | $14,400.00 | $0.00 | $14,400.00"
  expect tab.texts(css(".equation .final dd")) == ["$13,672.00"]
  expect tab.texts(css(".terms dd"))[2]
    == "$14,400 flat for 12–18 credits. "
      + "$1,400 a credit below that, up to the flat rate, and $800 for each one above."
}

// This is A4, less its margins.
const paper_width = 688

test "a bill of large amounts doesn't cover the adjustments on paper" {
  var plan = dropping_on(spring(2, 3))
  plan.terms.tuition.flat_rate = 10_000_000
  plan.terms.currency = :nzd
  tab = open_plan(plan)
  tab.resize(paper_width, 1000)
  tab.set_printing(true)
  expect not tab.bounding_box(css(".sheet .bill table"))
    .overlaps(tab.bounding_box(css(".sheet .ledger")))
}

test "a long basket loses no rows" {
  labs = List.filled_by(30, i => Course { code: "LAB {i}", credits: 0.5 })
  tab = open_plan(dropping_on(spring(2, 3), also: labs))
  tab.click("Comparison")
  expect rows(tab, ".course-table", 5).size == 37
}

test "the other dates say which of them would meet the minimums" {
  art = Course { code: "ART", credits: 1, added: spring(1, 20) }
  tab = open_plan(dropping_on(spring(2, 3), also: [art]))
  tab.click("Comparison")
  both_tables = rows(tab, ".dates-table", 4)
  expect both_tables[0] == "Jan 14 – Jan 19 | Not met | −$180.00 | $12,850.00"
  expect both_tables[1] == "Jan 20 – Jan 24 | Met | −$180.00 | $12,850.00"
  expect both_tables.last() == "Mar 1 – May 7 | Not met | +$1,785.00 | $13,747.00"
}

test "a form that's open isn't printed over the warnings" {
  tab = open_tab("/")
  tab.click("Edit terms")
  tab.type("Flat rate", "15000")
  expect tab.is_visible(css("dialog"))
  tab.set_printing(true)
  expect warnings(tab).size == 2
  expect not tab.is_visible(css("dialog"))

  tab.set_printing(false)
  tab.click("Save terms")
  expect equation(tab) == "$13,630.00 −$1,428.00 $12,202.00"
}

test "the paper has the comparison and nothing else, whatever is open" {
  tab = open_tab("/")

  // With no room to save, a change brings up a notice.
  tab.set_storage_full(true)
  (clicks, opened) = each(
    ("Edit terms", "dialog"),
    ("Add a course", "dialog"),
    ("File", "[role=menu]"),
    ("File, New student", "dialog"),
    ("Drop MATH 221", "#notices"),
  )
  click_each(tab, clicks.split_text(", ").list())
  expect tab.is_visible(css(opened))

  tab.set_printing(true)
  expect tab.texts(css("body")) == tab.texts(css(".sheet"))
}

test "a drop that's left over from last year's term is pointed out on paper" {
  tab = open_tab("/")
  tab.click("Edit terms")
  tab.type("First day of classes", "2028-01-17")
  tab.click("Move the other dates with the first day")
  tab.click("Save terms")
  tab.set_printing(true)
  expect rows(tab, ".course-table", 5)[1]
    == "CHEM 110 General Chemistry | In person | Drop Feb 3, 2027 | 4 | –"
  expect tab.texts(css(".outside")) == [
    "Drop CHEM 110 is dated Feb 3, 2027, which is outside the term. The bill goes by that date.",
  ]
}

test "a date has its year, unless it's the only one of that name in the term" {
  // The term's dates start on January 14, so the longest of these have some names twice.
  var plan = dropping_on(spring(2, 3))
  plan.terms.calendar.last_day = shifted(spring(1, 14), each(113, 364, 365, 370))
  in_term = spring(1, 14).through(plan.terms.calendar.last_day)
  days = [-365, -345, -1, 0, 5, 6, 20, 113, 114, 364, 365, 370, 371, 385].map(
    offset => shifted(spring(1, 14), offset)
  )
  plan.courses = days.map(day => Course { code: "ANY {day}", credits: 1, added: day, dropped: day })

  tab = open_plan(plan)
  tab.click("Comparison")
  notes = tab.texts(css(".course-table td:nth-child(3)"))
  for at, day in days {
    namesakes = in_term.filter(other => other.month == day.month and other.day == day.day)
    expect notes[at].ends_with(", {day.year}") == (namesakes != [day])
  }
}
