import test_tabs { BrowserTab, css, open_tab }
import ../example { basket, example_plan, spring }
import ../rules/courses { Course }
import ../rules/plan { Change }
import ../rules/samples { four_options }
import ../steps {
  add_course, click_each, enter_date, enter_home, equation, open_choices, open_file, open_in_rupees,
  open_plan, rename, rows, warnings, x_of,
}

with test_tabs

const equation_in_rupees = "$13,030.00 INR 1,082,793 −$1,068.00 −INR 88,751 $11,962.00 INR 994,042"
const sentence = "Home amounts are at 1 USD = 83.1 INR, as entered. The school bills in USD."

fn at_the_top(tab: BrowserTab) -> List<Text> { tab.texts(css(".masthead .home")) }

fn days(tab: BrowserTab) -> List<Text> { tab.texts(css(".ledger .home")) }

test "the totals and each day have a home amount, on both screens and on paper" {
  tab = open_in_rupees()
  expect equation(tab) == equation_in_rupees and days(tab) == ["−INR 88,751"]
  expect tab.screen().count("INR") == 4

  if each(true, false) { tab.click("Comparison") } else { tab.set_printing(true) }
  expect tab.texts(css(".sheet .equation dd")).join(" ") == equation_in_rupees
  expect tab.texts(css(".ledger .day .amount")) == ["−$1,068.00 −INR 88,751"]
  expect tab.texts(css(".sheet > header .home-rate")) == [sentence] and warnings(tab).size == 2
  expect tab.texts(css(".sheet"))[0].count("INR") == 5
}

test "home amounts follow the slider before it's let go" {
  tab = open_in_rupees()
  tab.point_at(css(".chart"), x_of(tab, 32.5), 50.0)
  tab.pointer_down()
  expect tab.value("Date of Drop CHEM 110") == "2027-02-15"
  expect at_the_top(tab) == ["INR 1,082,793", "+INR 62,325", "INR 1,145,118"]
  expect days(tab) == ["+INR 62,325"]
  tab.pointer_up()

  enter_date(tab, "Drop CHEM 110", "2027-02-03")
  tab.click("Drop MATH 221")
  enter_date(tab, "Drop MATH 221", "2027-01-20")
  expect days(tab) == ["INR 0", "−INR 183,485"] and at_the_top(tab)[2] == "INR 899,308"
}

test "a half rounds up, a large rate is grouped, and each change is one step to undo" {
  tab = open_in_rupees()
  enter_home(tab, "INR", "83.25")
  expect at_the_top(tab) == ["INR 1,084,748", "−INR 88,911", "INR 995,837"]
  enter_home(tab, "VND", "25400")
  tab.click("Comparison")
  expect at_the_top(tab)[2] == "VND 303,834,800"
  expect tab.texts(css(".home-rate")) == [sentence.replace("83.1 INR", "25,400 VND")]
  click_each(tab, ["Undo", "Undo"])
  expect equation(tab) == equation_in_rupees and tab.texts(css(".home-rate")) == [sentence]
}

test "home amounts add up where rounding each by itself wouldn't" {
  tab = open_in_rupees()
  enter_home(tab, "INR", "83.15")
  expect at_the_top(tab) == ["INR 1,083,445", "−INR 88,805", "INR 994,640"]
  expect days(tab) == ["−INR 88,805"]
  click_each(tab, ["New option", "Comparison"])
  expect rows(tab, ".options-table", 4)[8]
    == "Difference | $0.00 INR 0 | −$1,068.00 −INR 88,805 | $0.00 INR 0"
}

test "each column has a home bill and difference, and the mark goes by the school's figures" {
  tab = open_in_rupees()
  tab.click("Copy option")
  rename(tab, "Swap")
  add_course(tab, "BIO 120", "3", "2027-02-03")
  tab.click("Comparison")
  mark = "Lowest bill with no warning"
  expect rows(tab, ".options-table", 4).filter(row => row.contains("INR")) == [
    "Final bill | $13,030.00 INR 1,082,793 | $11,962.00 INR 994,042 | $12,997.00 INR 1,080,051 {mark}",
    "Difference | $0.00 INR 0 | −$1,068.00 −INR 88,751 | −$33.00 −INR 2,742",
  ]
  expect tab.texts(css(".home-rate")) == [sentence]
  expect tab.count(css(".home-rate + * .options-table, .home-rate + .options-table")) == 1

  enter_home(tab, "XAU", "0.0001")
  expect rows(tab, ".options-table", 4)[7..9] == [
    "Final bill | $13,030.00 XAU 1 | $11,962.00 XAU 1 | $12,997.00 XAU 1 {mark}",
    "Difference | $0.00 XAU 0 | −$1,068.00 XAU 0 | −$33.00 XAU 0",
  ]
  expect tab.has_text(css(".home-rate"), "1 USD = 0.0001 XAU,")
}

test "a negative bill's half goes away from zero, and its notice is in dollars alone" {
  tab = open_in_rupees()
  tab.click("Edit terms")
  tab.type("Census date", "2027-01-20")
  click_each(tab, ["Save terms", "Keep CHEM 110"])
  for course in basket() {
    tab.click("Drop {course.code}")
    enter_date(tab, "Drop {course.code}", "2027-01-22")
  }

  enter_home(tab, "KWD", "0.307")
  expect equation(tab) == "$13,030.00 KWD 4,000 −$16,530.00 −KWD 5,075 −$3,500.00 −KWD 1,075"
  expect tab.texts(css(".leaving")) == [
    "The student ends with no credits, and this bill still counts $3,500.00 of scholarships. "
      + "If the school takes them back, the bill is $0.00.",
  ]
}

test "once it's removed, both screens are as they were" {
  tab = open_choices(four_options())
  tab.click(each("Plan", "Comparison"))
  before = tab.texts(css(".headline, main"))
  enter_home(tab, "INR", "83.1")
  expect tab.texts(css(".headline, main")) != before
  enter_home(tab, "", "")
  expect tab.texts(css(".headline, main")) == before
}

test "a file, a reload and another tab have it, but a new student and the example don't" {
  tab = open_in_rupees()
  (item, figures) = each(
    ("New student", "$0.00 $0.00 $0.00"),
    ("Load the example", "$13,030.00 −$1,068.00 $11,962.00"),
  )
  click_each(tab, ["File", "Save to a file", "File", item, "Replace this plan"])
  expect equation(tab) == figures

  open_file(tab, tab.downloads()[0].body)
  tab.click("Replace this plan")
  expect equation(tab) == equation_in_rupees
  tab.reload()
  expect equation(tab) == equation_in_rupees and equation(open_tab("/")) == equation_in_rupees
}

test "home amounts fit a phone, and go under the school's figures" {
  set_time_limit(120s)
  tab = open_choices(four_options())
  enter_home(tab, "VND", each("25400", "100,000"))
  for width in [320, 360, 640, 768] {
    tab.resize(width, 800)
    for (screen, part) in [("Plan", ".workspace .ledger"), ("Comparison", ".options-table")] {
      tab.click(screen)
      for box in ["html", ".masthead", part] {
        expect (width, box, tab.overflows_horizontally(css(box))) == (width, box, false)
      }
    }
  }

  tab.resize(1280, 800)
  figures = tab.bounding_boxes(css(".equation dt + dd, .day .effect, .options-table strong"))
  amounts = tab.bounding_boxes(css(".equation .home, .day .home, .options-table strong + .home"))
  expect figures.size == 12 and amounts.size == 12
  for at, figure in figures { expect amounts[at].y >= figure.y + figure.height - 1.0 }
}

test "on a phone, a slider holds still as the home amounts change" {
  tab = open_tab("/")
  enter_home(tab, "VND", each("25400", "100000"))
  for width in [320, 360] {
    tab.resize(width, 800)
    var heights = Set<Text>()
    for day in ["2027-01-20", "2027-02-15", "2027-03-01"] {
      enter_date(tab, "Drop CHEM 110", day)
      _ = heights.add(tab.bounding_box(css(".masthead")).height.to_fixed(0))
    }

    expect (width, heights.size) == (width, 1)
  }
}

test "on a phone, home amounts don't squeeze a minus sign off the school's figure" {
  var plan = example_plan()
  plan.terms.tuition.flat_rate = 150_000
  plan.set_date(Change { code: "CHEM 110", kind: :drop }, spring(1, 20))
  tab = open_plan(plan)
  enter_home(tab, "VND", "25400")
  for width in [320, 360] {
    tab.resize(width, 800)
    expect tab.bounding_boxes(css(".masthead dt + dd")).all(figure => figure.height < 30.0)
    expect not tab.overflows_horizontally(css("html"))
  }
}

test "a home bill that's too large for a float has every digit" {
  var plan = example_plan()
  plan.terms.tuition.per_credit_above = 9_999_999
  for i in 0..10 { plan.courses.push(Course { code: "LAB {i}", credits: 999 }) }
  tab = open_plan(plan)
  enter_home(tab, "VND", "99,999")
  expect tab.texts(css(".masthead .equation dd"))[..2]
    == ["$99,870,003,043.00", "VND 9,986,900,434,296,957"]
}
