import test_tabs { css, open_tab }
import ../example { spring }
import ../rules/amounts { Credits }
import ../rules/courses { Course }
import ../steps { add_course, change_terms, click_each, dropping_on, equation, open_plan, warnings }

with test_tabs

test "each day's adjustment is listed in order, with its reasons" {
  art = Course { code: "ART 1", credits: 1, fee: 20, added: spring(2, 8) }
  tab = open_plan(dropping_on(spring(2, 7), also: [art]))
  expect tab.texts(css(".ledger .day")) == [
    "Drop CHEM 110 Sun, Feb 7 · week 3 · 15 → 11 credits −$1,068.00",
    "Add ART 1 Mon, Feb 8 · week 4 · 11 → 12 credits +$1,055.00",
  ]
  expect tab.texts(css(".reason")) == [
    "Tuition The price falls by $2,850.00, and 60% of that is refunded. −$1,710.00",
    "Course fees The $180.00 fee for CHEM 110 is refunded at 60%. −$108.00",
    "Scholarships Global Merit Award needs 12 credits, so it's cut to $2,750.00. "
      + "Dean's Grant needs 12 credits, so it's lost. +$750.00",
    "Tuition The price rises by $2,850.00, and the school had already kept $1,140.00 of that. "
      + "+$1,710.00",
    "Course fees The $20.00 fee for ART 1 is charged. +$20.00",
    "Late-add fees Adds are free only through Jan 31. +$75.00",
    "Scholarships Global Merit Award rises to $3,000.00. Dean's Grant rises to $500.00. −$750.00",
  ]
}

test "a rise says how much of it was already kept, unless it's charged in full" {
  (dropped, added, credits, reason, bill) = each(
    (
      spring(2, 3),
      spring(2, 4),
      4,
      "rises by $2,850.00, and the school had already kept $1,140.00 of that. +$1,710.00",
      "$12,997.00",
    ),
    (
      spring(2, 3),
      spring(2, 4),
      8,
      "rises by $3,650.00, and the school had already kept $1,140.00 of that. +$2,510.00",
      "$13,797.00",
    ),
    (
      spring(2, 15),
      spring(2, 16),
      4,
      "rises by $2,850.00, and the school had already kept $2,850.00 of that. $0.00",
      "$13,105.00",
    ),
    (
      spring(1, 20),
      spring(1, 21),
      4,
      "rises to $14,400.00 for 15 credits. +$2,850.00",
      "$12,850.00",
    ),
  )
  biology = Course { code: "BIO 120", credits: Credits(credits), added }
  tab = open_plan(dropping_on(dropped, also: [biology]))
  expect tab.texts(css(".ledger > li:last-child .reason"))[0] == "Tuition The price {reason}"
  expect equation(tab).ends_with(" {bill}")

  // Both minimums are still missed on the day of the drop.
  expect warnings(tab).size == 2
}

test "a drop within the flat rate says why nothing comes back" {
  tab = open_tab("/")
  tab.click("Drop MATH 221")
  tab.click("Keep CHEM 110")
  expect tab.texts(css(".reason")) == [
    "Tuition This stays in the flat-rate range of 12–18 credits, so no tuition is refunded. $0.00",
  ]
}

test "drops after every deadline say which deadlines they missed" {
  tab = open_plan(dropping_on(spring(3, 1)))
  tab.click("Drop MATH 221")
  tab.click("Drop ENGL 105")
  expect tab.texts(css(".ledger h3")) == ["Drop CHEM 110, Drop MATH 221, Drop ENGL 105"]
  expect tab.texts(css(".reason small")) == [
    "The price falls by $9,150.00, but refunds have ended.",
    "The $180.00 fee for CHEM 110 isn't refunded. The $60.00 fee for ENGL 105 isn't refunded.",
    "Too few credits are left, but it's refunded only through Jan 31.",
    "They're fixed after Feb 28.",
  ]
}

test "leaving in the first week and coming back says what's refunded and charged again" {
  art = Course { code: "ART", credits: 6, added: spring(1, 22) }
  var plan = dropping_on(spring(1, 20), also: [art])
  for at in 0..5 { plan.courses[at].dropped = spring(1, 20) }
  shown = open_plan(plan).texts(css(".reason"))
  expect shown.filter(it => it.starts_with("Term fees") or it.starts_with("Health")) == [
    "Term fees No credits are left, and the refund is still 100%. −$425.00",
    "Health insurance Too few credits are left, so it's refunded. "
      + "The student may need other cover. −$1,380.00",
    "Term fees These are charged once the student has credits. +$425.00",
    "Health insurance The student now has enough credits to be charged for it. +$1,380.00",
  ]
}

test "a swap of equal credits says that they stay the same" {
  tab = open_tab("/")
  add_course(tab, "BIO 120", "4", "2027-02-03")
  expect tab.texts(css(".reason"))[0] == "Tuition The number of credits stays the same. $0.00"
  expect equation(tab).ends_with(" $12,997.00")
}

test "an add before classes, within the flat rate, says why it costs nothing" {
  tab = open_tab("/")
  tab.click("Keep CHEM 110")
  add_course(tab, "BIO 120", "3", "2027-01-15")
  expect tab.texts(css(".ledger .day"))
    == ["Add BIO 120 Fri, Jan 15 · before classes · 15 → 18 credits $0.00"]
  expect tab.texts(css(".reason")) == [
    "Tuition This stays in the flat-rate range of 12–18 credits, so there's no extra tuition. $0.00",
  ]
  expect equation(tab).ends_with(" $13,030.00")
}

test "a drop to a price that's capped at the flat rate says that the price is the same" {
  tab = open_tab("/")
  change_terms(tab, "Per credit, below that", "1400")
  expect tab.texts(css(".reason"))[0] == "Tuition The price is the same for 11 credits. $0.00"
  expect tab.texts(css(".ledger .day .effect")) == ["+$642.00"]
  expect equation(tab).ends_with(" $13,672.00")
}

test "insurance that wasn't refunded isn't charged again" {
  tab = open_tab("/")
  click_each(tab, ["Drop CS 201", "Drop MATH 221"])
  add_course(tab, "ART 1", "3", "2027-02-09")
  expect tab.texts(css(".ledger .day .effect")) == ["−$3,779.00", "+$1,215.00"]
  expect tab.texts(css(".ledger > li:last-child .reason"))
    .has("Health insurance It's already on the bill. $0.00")
  expect equation(tab).ends_with(" $10,466.00")
}
