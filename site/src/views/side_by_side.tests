import test_tabs { BrowserTab, css, open_tab }
import ../example { basket }
import ../rules/samples { four_options }
import ../rules/terms { Terms }
import ../steps {
  add_course, click_each, enter_date, fill, open_choices, open_file, open_name, open_option, rename,
  rows, stored_choices,
}

with test_tabs

const mark = " Lowest bill with no warning"
const visa = "may put the student's visa status at risk. Ask the international office first."

// Returns the table's headings and rows as they print.
fn on_paper(tab: BrowserTab) -> List<Text> {
  tab.set_printing(true)
  headings = tab.texts(css(".options-table th"))
  lines = [headings.join(" | ")] + rows(tab, ".options-table", headings.size)
  tab.set_printing(false)
  lines
}

fn printed(tab: BrowserTab, selector: Str) -> List<Text> {
  tab.set_printing(true)
  texts = tab.texts(css(selector))
  tab.set_printing(false)
  texts
}

fn row(tab: BrowserTab, label: Str) -> List<Text> {
  line =
    on_paper(tab).first_where(it => it.starts_with("{label} | ")) else panic("there's no such row")
  line.split_text(" | ").list()[1..].map(cell => Text(cell))
}

fn column_warnings(tab: BrowserTab) -> List<Text> {
  printed(tab, ".column-warnings :is(h3, li, p)")
}

fn edit_course(tab: BrowserTab, code: Str, label: Str, text: Str) {
  tab.click("Edit {code}")
  tab.type(label, text)
  tab.click("Save course")
}

const four_columns: List<Text> = [
  "Item | No changes | Drop | Swap | Online | Leave",
  "Adds and drops | None | Drop CHEM 110 on Feb 3"
    + " | Drop CHEM 110 on Feb 3 Add BIO 120 on Feb 3 | Drop CHEM 110 on Feb 3 Add BIO 120 on Feb 3"
    + " | Drop CS 201 on Mar 1 Drop CHEM 110 on Mar 1 Drop MATH 221 on Mar 1"
    + " Drop ENGL 105 on Mar 1 Drop UNIV 101 on Mar 1",
  "Tuition | $14,400.00 | $12,690.00 | $14,400.00 | $14,400.00 | $14,400.00",
  "Course fees | $325.00 | $217.00 | $217.00 | $217.00 | $325.00",
  "Term fees | $425.00 | $425.00 | $425.00 | $425.00 | $425.00",
  "Late-add fees | $0.00 | $0.00 | $75.00 | $75.00 | $0.00",
  "Health insurance | $1,380.00 | $1,380.00 | $1,380.00 | $1,380.00 | $1,380.00",
  "Scholarships | −$3,500.00 | −$2,750.00 | −$3,500.00 | −$3,500.00 | −$3,500.00",
  "Final bill | $13,030.00 | $11,962.00 | $12,997.00{mark} | $12,997.00 | $13,030.00",
  "Difference | $0.00 | −$1,068.00 | −$33.00 | −$33.00 | $0.00",
  "Total credits | 15 | 11 | 14 | 15 | 0",
  "In-person credits | 12 | 8 | 11 | 8 | 0",
  "Credit minimums | Met | Not met | Met | Not met | Not met",
  "Same bill through | – | Feb 7, then +$606.00 | Feb 7, then +$36.00 | Feb 7, then +$36.00 | May 7",
]

test "four options are made from the example, and set side by side" {
  set_time_limit(120s)
  tab = open_tab("/")
  rename(tab, "Drop")
  for (name, credits, taught) in [("Swap", "3", "In person"), ("Online", "4", "Online")] {
    open_option(tab, "Drop")
    tab.click("Copy option")
    rename(tab, name)
    add_course(tab, "BIO 120", credits, "2027-02-03", taught: taught)
  }

  tab.click("New option")
  rename(tab, "Leave")
  for course in basket() {
    tab.click("Drop {course.code}")
    enter_date(tab, "Drop {course.code}", "2027-03-01")
  }

  expect on_paper(tab) == four_columns
  expect stored_choices(tab)?.with_ids_from(1) == four_options()
}

test "the table and every column's warnings print, above the sheet of whichever option is open" {
  (name, bill) = each(
    ("Drop", "$11,962.00"),
    ("Swap", "$12,997.00"),
    ("Online", "$12,997.00"),
    ("Leave", "$13,030.00"),
  )
  tab = open_choices(four_options())
  open_option(tab, name)
  expect on_paper(tab) == four_columns
  expect column_warnings(tab) == [
    "Drop",
    "Total credits: 11 from Feb 3 on. The minimum is 12.",
    "In-person credits: 8 from Feb 3 on. The minimum is 9.",
    "This plan saves $1,068.00, but it {visa}",
    "Online",
    "In-person credits: 8 from Feb 3 on. The minimum is 9.",
    "This plan saves $33.00, but it {visa}",
    "Leave",
    "Total credits: 0 from Mar 1 on. The minimum is 12.",
    "In-person credits: 0 from Mar 1 on. The minimum is 9.",
    "This plan {visa}",
    "The student ends with no credits, and this bill still counts $3,500.00 of scholarships. "
      + "If the school takes them back, the bill is $16,530.00.",
  ]

  expect printed(tab, "h2:not(.standing h2), .no-mark, .equation .final dd")
    == ["Options side by side", name, "Tuition comparison for Ananya Rao", bill]
}

test "with one option there's no table" {
  tab = open_tab("/")
  tab.click("New option")
  expect on_paper(tab)[0] == "Item | No changes | Option 1 | Option 2"
  tab.click("Delete option")
  expect printed(tab, "h2:not(.standing h2), .options-table")
    == ["Tuition comparison for Ananya Rao"]
}

test "a gap of one day loses the mark, and undoing it opens its option" {
  tab = open_choices(four_options())
  open_option(tab, "Swap")
  tab.type("Slide Add BIO 120", "21")
  var due = copy four_columns
  due[1] = due[1].replace("Add BIO 120 on Feb 3 | Drop CHEM", "Add BIO 120 on Feb 4 | Drop CHEM")
  due[8] = "Final bill | $13,030.00{mark} | $11,962.00 | $12,997.00 | $12,997.00 | $13,030.00"
  due[12] = "Credit minimums | Met | Not met | Not met | Not met | Not met"
  expect on_paper(tab) == due
  expect column_warnings(tab)[4..7] == [
    "Swap",
    "Total credits: 11 on Feb 3. The minimum is 12.",
    "In-person credits: 8 on Feb 3. The minimum is 9.",
  ]
  expect printed(tab, ".split") == [
    "As planned, it saves $108.00. That's −$1,068.00 on Feb 3, and +$960.00 through later adds and drops.",
  ]

  open_option(tab, "Leave")
  tab.click("Undo")
  expect open_name(tab) == "Swap" and on_paper(tab) == four_columns
}

test "columns that tie are both marked, and a swap's dates are put off together" {
  tab = open_choices(four_options())
  open_option(tab, "Swap")
  edit_course(tab, "BIO 120", "Course fee", "33")
  expect row(tab, "Final bill")
    == ["$13,030.00{mark}", "$11,962.00", "$13,030.00{mark}", "$12,997.00", "$13,030.00"]

  edit_course(tab, "BIO 120", "Course fee", "")
  enter_date(tab, "Add BIO 120", "2027-01-25")
  enter_date(tab, "Drop CHEM 110", "2027-01-29")
  expect row(tab, "Adds and drops")[2] == "Add BIO 120 on Jan 25 Drop CHEM 110 on Jan 29"
  expect row(tab, "Final bill")[2] == "$12,886.00{mark}"
  expect row(tab, "Same bill through")[2] == "Jan 27, then +$36.00"
}

test "editing a registered course moves every column" {
  tab = open_choices(four_options())
  open_option(tab, "Leave")
  edit_course(tab, "MATH 221", "Credits", "4")
  expect row(tab, "Final bill")
    == ["$13,030.00", "$12,922.00{mark}", "$12,997.00", "$12,997.00", "$13,030.00"]
  expect row(tab, "Credit minimums") == ["Met", "Met", "Met", "Met", "Not met"]
}

test "removing a registered course can leave every choice with a warning, and is one step to undo" {
  tab = open_choices(four_options())
  tab.click("Edit CHEM 110")
  tab.click("Remove from basket")
  expect not on_paper(tab).any(line => line.contains("CHEM") or line.contains(mark))
  expect row(tab, "Adds and drops")[1] == "None"
  expect row(tab, "Final bill")[..3] == ["$10,750.00", "$10,750.00", "$12,925.00"]
  expect row(tab, "Same bill through")[..3] == ["–", "–", "Feb 28, then +$750.00"]
  expect row(tab, "Credit minimums") == List.filled(5, Text("Not met"))
  expect printed(tab, ".no-mark, .column-warnings h3")
    == ["Every choice has a warning.", "No changes", "Drop", "Swap", "Online", "Leave"]

  tab.click("Undo")
  expect stored_choices(tab) == four_options()
}

test "the cheapest column isn't marked if it has the notice about scholarships" {
  tab = open_choices(four_options())
  tab.click("Edit terms")
  fill(tab, [("Total credits", "0"), ("In-person credits", "0"), ("Census date", "2027-01-20")])
  tab.click("Save terms")
  open_option(tab, "Leave")
  for course in basket() { enter_date(tab, "Drop {course.code}", "2027-01-22") }

  expect row(tab, "Credit minimums") == List.filled(5, Text("Met"))
  expect row(tab, "Final bill")
    == ["$13,030.00", "$11,212.00{mark}", "$12,997.00", "$12,997.00", "−$3,500.00"]
  expect row(tab, "Same bill through")[4] == "Jan 24, then +$3,370.00"
  expect column_warnings(tab) == [
    "Leave",
    "The student ends with no credits, and this bill still counts $3,500.00 of scholarships. "
      + "If the school takes them back, the bill is $0.00.",
  ]
}

test "the table is the same after a file is saved and opened for a new student" {
  tab = open_choices(four_options())
  click_each(tab, ["File", "Save to a file", "File", "New student", "Replace this plan"])
  open_file(tab, tab.downloads()[0].body)
  tab.click("Replace this plan")
  expect on_paper(tab) == four_columns
}

test "a second drop is in its option's column, sheet and chart" {
  tab = open_choices(four_options())
  tab.click("Drop MATH 221")
  enter_date(tab, "Drop MATH 221", "2027-01-20")
  expect row(tab, "Final bill")[1] == "$10,822.00"
  expect printed(tab, ".split") == [
    "As planned, it saves $1,140.00. That's $0.00 on Jan 20, and −$1,140.00 through later adds and drops.",
  ]
  expect tab.texts(css(".verdict small"))
    == ["The final bill holds through Sun, Feb 7. A day later, the bill is $630.00 higher."]
}

test "five columns fit a phone, and no bill is split over two lines" {
  var choices = four_options()
  choices.rename(2, "W".repeat(30))
  choices.set_terms(Terms { ..choices.terms, currency: :nzd })
  tab = open_choices(choices)
  tab.click("Comparison")
  for width in [320, 360, 640, 768] {
    tab.resize(width, 800)
    for part in ["html", ".options-table", ".option-bar"] {
      expect (width, part, tab.overflows_horizontally(css(part))) == (width, part, false)
    }

    expect tab.bounding_boxes(css(".options-table strong")).all(bill => bill.height < 20.0)
  }
}
