import ../example { example_plan, spring }
import ./plan { Change }

fn at(rate: Rate) -> Home { Home { code: "INR", rate } }

test "a bill is rounded to the nearest whole unit, and a half goes away from zero" {
  expect at(83.1).bill(11_962) == 994_042 and at(83.1).bill(12_997) == 1_080_051
  expect at(83.25).bill(11_962) == 995_837 and at(0.307).bill(-3500) == -1075
  expect at(0.0001).bill(4999.99) == 0 and at(0.0001).bill(-4999.99) == 0
}

test "no bill is too large for the highest rate" {
  expect at(100_000).bill(Money.units(Int.max_value())) == i128(Int.max_value()) * 1000
}

test "a change is the difference between the rounded bills" {
  // By itself, $1,068.00 would be 88,804.2.
  expect at(83.15).bill(13_030) == 1_083_445 and at(83.15).bill(11_962) == 994_640
  expect at(83.15).change(13_030, 11_962) == -88_805
  expect at(1).change(0.5, -0.5) == -2
}

test "each day goes on from the bill that the day before left" {
  var plan = example_plan()
  plan.set_date(Change { code: "MATH 221", kind: :drop }, spring(1, 20))
  plan.set_date(Change { code: "ENGL 105", kind: :drop }, spring(2, 9))
  statement = Statement(plan.terms, plan.courses)
  expect statement.adjustments.map(it => it.change.total()) == [0, -2208, -534]

  // The bills are 2.606, 2.606, 2.1644 and 2.0576.
  expect at(0.0002).adjustments(statement) == [0, -1, 0]
}

test "a code is three letters from A to Z, trimmed and in capitals" {
  expect read_code(each("INR", " inr ", "\u{a0}iNr\t")) == "INR"
  for typed in ["", "IN", "IN1", "INRS", "I R", "IÑ", "ınr", "ßp", "@[`"] {
    expect read_code(typed) is none
  }
}
