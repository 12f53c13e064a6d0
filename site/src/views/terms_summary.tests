import test_tabs { css, open_tab }
import ../steps { click_each, equation }

with test_tabs

test "the terms are given in words" {
  expect open_tab("/").texts(css(".terms dd")) == [
    "Jan 18, 2027 to May 7, 2027.",
    "12 credits, with 9 in person.",
    "$14,400 flat for 12–18 credits. $1,050 a credit below that, up to the flat rate, "
      + "and $800 for each one above.",
    "100% through Jan 24, 80% through Jan 31, 60% through Feb 7, 40% through Feb 14, "
      + "and then none. Course fees are included.",
    "$425 for the term, and $75 for each course added after Jan 31.",
    "$1,380 from 6 credits up, refundable through Jan 31.",
    "Global Merit Award: $3,000, prorated below 12 credits. "
      + "Dean's Grant: $500, lost below 12 credits. Fixed after Feb 28.",
  ]
}

test "the words say so when there's a waiver, or no late fee, scholarships or refunds" {
  tab = open_tab("/")
  tab.click("Edit terms")
  tab.type("Late-add fee", "0")
  click_each(tab, [
    "This student has a waiver",
    "Course fees are refunded at the same rate",
    "Remove scholarship 2",
    "Remove scholarship 1",
    "Save terms",
  ])
  topics = tab.texts(css(".terms dd"))
  expect topics[3].ends_with(" Course fees aren't included.")
  expect topics[4..] == ["$425 for the term.", "Waived.", "None."]
  expect equation(tab) == "$15,150.00 −$1,710.00 $13,440.00"

  tab.click("Edit terms")
  for step in reverse 1..=4 { tab.click("Remove refund step {step}") }
  tab.click("Save terms")
  expect tab.texts(css(".terms dd"))[3] == "None."
  expect equation(tab) == "$15,150.00 $0.00 $15,150.00"
}
