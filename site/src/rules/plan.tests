import ../example { example_plan, spring }

test "a course's add and drop can meet but not pass each other" {
  var plan = example_plan()
  (add, drop) = (Change { code: "CHEM 110", kind: :add }, Change { code: "CHEM 110", kind: :drop })
  plan.set_date(add, spring(3, 1))
  expect plan.date_of(add) == spring(2, 3)
  plan.set_date(add, spring(1, 20))
  plan.set_date(drop, spring(1, 1))
  expect plan.date_of(drop) == spring(1, 20)
  expect plan.changes() == [add, drop]

  plan.cancel(drop)
  expect plan.changes() == [add]
  plan.cancel(add)
  expect plan.course("CHEM 110") is none
}

test "a code can't be used twice, but a course can keep its own" {
  var plan = example_plan()
  expect not plan.put(Course { code: "cs 201", credits: 1 })
  expect not plan.put(Course { code: "CS 201", credits: 1 }, replacing: "MATH 221")
  expect plan == example_plan()
  expect plan.put(Course { code: "cs 201", credits: 1 }, replacing: "CS 201")
  expect plan.courses.size == 5 and plan.courses[0].code == "cs 201"
}

test "a plan reads back from JSON, unless it has been made to break a rule" {
  saved = json.encode(example_plan())
  expect json.try_decode<Plan>(saved) == example_plan()
  expect json.try_decode<Plan>(saved.replace("MATH 221", "CS 201")) is none
  expect json.try_decode<Plan>(saved.replace("2027-02-28", "9999-02-28")) is none
}

test "a term lasts up to a year, and its deadlines are in it or the 120 days before" {
  saved = json.encode(example_plan())
  (last_day, census) = ("2027-05-07", "2027-02-28")
  for (date, furthest, too_far) in [
    (last_day, "2028-01-19", "2028-01-20"),
    (census, "2026-09-20", "2026-09-19"),
    (census, "2027-05-07", "2027-05-08"),
  ] {
    expect json.try_decode<Plan>(saved.replace(date, furthest)) is not none
    expect json.try_decode<Plan>(saved.replace(date, too_far)) is none
  }
}
