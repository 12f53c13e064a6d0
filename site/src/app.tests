import test_tabs { css, open_tab }
import ./steps { click_each, equation, rows, warnings }

with test_tabs

test "the first visit shows the example's bill, and warns although the drop saves money" {
  tab = open_tab("/")
  expect tab.texts(css(".equation dd")) == ["$13,030.00", "−$1,068.00", "$11,962.00"]
  expect rows(tab, ".bill", 4) == [
    "Tuition | $14,400.00 | −$1,710.00 | $12,690.00",
    "Course fees | $325.00 | −$108.00 | $217.00",
    "Term fees | $425.00 | $0.00 | $425.00",
    "Health insurance | $1,380.00 | $0.00 | $1,380.00",
    "Scholarships | −$3,500.00 | +$750.00 | −$2,750.00",
    "Total | $13,030.00 | −$1,068.00 | $11,962.00",
  ]
  expect tab.texts(css(".footnote")) == [
    "The final tuition is $11,550.00 for the credits that remain, plus $1,140.00 that isn't refunded.",
  ]
  expect tab.texts(css(".standing li")) == [
    "Total credits: 11 from Feb 3 on. The minimum is 12.",
    "In-person credits: 8 from Feb 3 on. The minimum is 9.",
  ]
  expect tab.has_text(css(".workspace .standing"), "This plan saves $1,068.00, but it may put")
}

test "README.md's first comparison runs as it's shown" {
  tab = open_tab("/")
  tab.type("Slide Drop CHEM 110", "25")
  expect tab.value("Date of Drop CHEM 110") == "2027-02-08" and tab.texts(css(".marked")) == ["40%"]
  expect equation(tab).ends_with(" $12,568.00")
  click_each(tab, ["Undo", "Copy option", "Add a course"])
  tab.type("Code", "BIO 120")
  click_each(tab, ["Added after the original registration", "Save course"])
  expect equation(tab).ends_with(" $12,997.00") and warnings(tab).is_empty()

  tab.set_printing(true)
  expect tab.texts(css(".options-table th")) == ["Item", "No changes", "Option 1", "Option 2"]
  expect rows(tab, ".options-table", 4)[7..] == [
    "Final bill | $13,030.00 | $11,962.00 | $12,997.00 Lowest bill with no warning",
    "Difference | $0.00 | −$1,068.00 | −$33.00",
    "Total credits | 15 | 11 | 14",
    "In-person credits | 12 | 8 | 11",
    "Credit minimums | Met | Not met | Met",
    "Same bill through | – | Feb 7, then +$606.00 | Feb 7, then +$36.00",
  ]
}

test "scholarships that outweigh the charges show as a credit" {
  tab = open_tab("/")
  tab.click("Keep CHEM 110")
  tab.click("Edit terms")
  tab.type("Flat rate", "1000")
  tab.click("Save terms")
  expect equation(tab) == "−$370.00 $0.00 −$370.00"
  expect tab.has_text(css(".workspace .footnote"), "Ask the school whether it pays out the rest.")
}

test "both screens fit a phone" {
  tab = open_tab("/")
  tab.resize(360, 740)
  expect not tab.overflows_horizontally(css("html"))
  tab.click("Comparison")
  for part in ["html", ".course-table", ".sheet .bill", ".dates-table"] {
    expect not tab.overflows_horizontally(css(part))
  }
}

test "random use never breaks the page" {
  set_time_limit(120s)
  open_tab("/").run_random_steps(80)
}
