import test_tabs { BrowserTab, css, open_blank_tab, open_tab }
import ../example { spring }
import ../rules/courses { Course }
import ../steps { dropping_on, enter_date, equation, open_plan, stored_plan, warnings }

with test_tabs

const slider = "Slide Drop CHEM 110"
const field = "Date of Drop CHEM 110"

// Returns what each band of a strip says when it's pointed at.
fn tips(tab: BrowserTab, strip: Str) -> List<Text> {
  List.filled_by(
    tab.count(css("{strip} .band")),
    i => tab.attribute(css("{strip} .band:nth-child({i + 1}) .cell"), "data-tip") else "",
  )
}

test "sliding past a deadline changes the bill, and is saved" {
  tab = open_tab("/")
  tab.type(slider, "24")
  expect tab.value(field) == "2027-02-07"
  expect equation(tab) == "$13,030.00 −$1,068.00 $11,962.00"
  tab.type(slider, "25")
  tab.reload()
  expect equation(tab) == "$13,030.00 −$462.00 $12,568.00"
  expect tab.texts(css(".marked")) == ["40%"]
  expect warnings(tab)[0] == "Total credits: 11 from Feb 8 on. The minimum is 12."
}

test "the strips show the weeks, the refunds and the credits" {
  tab = open_tab("/")
  expect tab.texts(css(".week b")) == ["1", "2", "3", "4", "5", "6", "7"]
  expect tips(tab, ".refunds") == [
    "100%, Jan 14 – Jan 24",
    "80%, Jan 25 – Jan 31",
    "60%, Feb 1 – Feb 7",
    "40%, Feb 8 – Feb 14",
    "0%, Feb 15 – Mar 7",
  ]
  expect tips(tab, ".credits-total") == ["15 credits, Jan 14 – Feb 2", "11 credits, Feb 3 – Mar 7"]
  expect tips(tab, ".credits-in_person")
    == ["12 credits, Jan 14 – Feb 2", "8 credits, Feb 3 – Mar 7"]
  expect tab.count(css(".cell.short")) == 2

  // This leaves exactly 12 and 9.
  tab.click("Drop MATH 221")
  tab.click("Keep CHEM 110")
  expect tab.count(css(".cell.short")) == 0
}

test "a typed date moves the slider, and a late one shows the whole term" {
  tab = open_tab("/")
  enter_date(tab, "Drop CHEM 110", "2027-04-01")
  expect tab.is_checked("Whole term") and tab.value(slider) == "77"
  expect equation(tab) == "$13,030.00 $0.00 $13,030.00"
}

test "a late date holds the whole term on, and it then stays on until it's switched off" {
  tab = open_tab("/")
  for (day, is_late) in [("2027-04-01", true), ("2027-02-03", false)] {
    tab.type(field, day)
    tab.focus(slider)
    expect tab.is_checked("Whole term") and tab.is_disabled("Whole term") == is_late
    expect tab.texts(css(".week b")).last() == "16"
  }

  tab.click("Whole term")
  expect tab.texts(css(".week b")).last() == "7"
}

test "a date that's blank or outside the term goes back to what it was" {
  tab = open_tab("/")
  for wrong in ["", "0002-02-03", "2027-05-08"] {
    tab.type(field, wrong)
    tab.focus(slider)
    expect tab.value(field) == "2027-02-03"
    expect equation(tab) == "$13,030.00 −$1,068.00 $11,962.00"
  }

  expect tab.has_text(css(".toasts"), "Choose a date from Jan 14, 2027 to May 7, 2027.")
}

test "a drop's slider stops at the day that its course is added" {
  art = Course { code: "ART", credits: 1, added: spring(1, 20), dropped: spring(2, 9) }
  tab = open_plan(dropping_on(spring(2, 3), also: [art]))
  tab.type("Slide Drop ART", "0")
  expect tab.value("Date of Drop ART") == "2027-01-20" and tab.value("Slide Drop ART") == "6"
  tab.click("Cancel Add ART")
  expect tab.texts(css(".lane .name")) == ["Drop CHEM 110"] and tab.count(css(".course")) == 5
}

test "a drop that's typed before its add goes back to what it was, with the reason" {
  art = Course { code: "ART 1", credits: 1, added: spring(1, 20), dropped: spring(2, 9) }
  tab = open_plan(dropping_on(spring(2, 3), also: [art]))
  tab.type("Date of Drop ART 1", "2027-01-19")
  tab.focus(slider)
  expect tab.has_text(css(".toasts"), "A course can't be dropped before it's added.")
  expect tab.value("Date of Drop ART 1") == "2027-02-09"
  expect equation(tab).ends_with(" $12,532.00") and tab.is_disabled("Undo")
}

test "a saved date from another term is still billed, and is pointed out" {
  tab = open_plan(dropping_on(spring(1, 2)))
  expect tab.is_visible("This date is outside the term.")
  expect equation(tab) == "$13,030.00 −$2,280.00 $10,750.00"
}

test "a typed date that's on the bill is still there after a reload" {
  tab = open_tab("/")
  tab.type(field, "2027-01-20")
  expect equation(tab) == "$13,030.00 −$2,280.00 $10,750.00"
  tab.reload()
  expect equation(tab) == "$13,030.00 −$2,280.00 $10,750.00"
}

test "printing doesn't save the first digit of a date that's after the term" {
  tab = open_tab("/")
  tab.focus(field)
  for key in ["0", "5", "2", "0"] { tab.press(key) }
  tab.set_printing(true)
  tab.set_printing(false)
  expect tab.value(field) == "2027-02-03"
}

type Ending = enter | leave_field | print | hide | reload | close

test "however the typing ends, a date is saved just if all of it fits" {
  // Each of these passes through a date that fits.
  (keys, due) = each(("0120", spring(1, 20)), ("0520", spring(2, 3)), ("0431", spring(2, 3)))
  tab = open_plan(dropping_on(spring(2, 3)))
  tab.focus(field)
  for key in keys.chars { tab.press("{key}") }
  expect equation(tab) != "$13,030.00 −$1,068.00 $11,962.00"

  match each(Ending.all) {
    :enter => tab.press("enter")
    :leave_field => tab.focus(slider)
    :print => tab.set_printing(true)
    :hide => tab.hide()
    :reload => tab.reload()
    :close => tab.close()
  }

  expect stored_plan(open_blank_tab()) == dropping_on(due)
}
