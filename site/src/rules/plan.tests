import ../example { example_plan, spring }
import ./options { Choices }
import ./statement { Statement }

test "a course's add and drop can meet but not pass each other" {
  var plan = example_plan()
  (add, drop) = (Change { code: "CHEM 110", kind: :add }, Change { code: "CHEM 110", kind: :drop })
  plan.set_date(add, spring(3, 1))
  expect plan.date_of(add) == spring(2, 3)
  plan.set_date(add, spring(1, 20))
  plan.set_date(drop, spring(1, 1))
  expect plan.date_of(drop) == spring(1, 20)
  expect plan.changes() == [add, drop]

  plan.cancel(drop)
  expect plan.changes() == [add]
  plan.cancel(add)
  expect plan.course("CHEM 110") is none
}

test "a code can't be used twice, but a course can keep its own" {
  var plan = example_plan()
  expect not plan.put(Course { code: "cs 201", credits: 1 })
  expect not plan.put(Course { code: "CS 201", credits: 1 }, replacing: "MATH 221")
  expect plan == example_plan()
  expect plan.put(Course { code: "cs 201", credits: 1 }, replacing: "CS 201")
  expect plan.courses.size == 5 and plan.courses[0].code == "cs 201"
}

test "a plan reads back from JSON, unless it has been made to break a rule" {
  saved = json.encode(example_plan())
  expect json.try_decode<Plan>(saved) == example_plan()
  expect json.try_decode<Plan>(saved.replace("MATH 221", "CS 201")) is none
  expect json.try_decode<Plan>(saved.replace("2027-02-28", "9999-02-28")) is none
}

test "a term lasts up to a year, and its deadlines are in it or the 120 days before" {
  saved = json.encode(example_plan())
  (last_day, census) = ("2027-05-07", "2027-02-28")
  for (date, furthest, too_far) in [
    (last_day, "2028-01-19", "2028-01-20"),
    (census, "2026-09-20", "2026-09-19"),
    (census, "2027-05-07", "2027-05-08"),
  ] {
    expect json.try_decode<Plan>(saved.replace(date, furthest)) is not none
    expect json.try_decode<Plan>(saved.replace(date, too_far)) is none
  }
}

test "a file with every part of a plan opens, and is billed" {
  file = `{"student":"Wei Chen","terms":{"school":"Lakeside","term":"Spring 2027","currency":"cad",`
    + `"calendar":{"first_day":"2027-01-18","last_day":"2027-05-07"},`
    + `"tuition":{"flat_rate":14400.00,"flat_from":12.0,"flat_to":18.0,`
    + `"per_credit_below":1050.00,"per_credit_above":800.00},`
    + `"refunds":[{"id":1,"through":"2027-02-07","percent":60}],"refunds_course_fees":true,`
    + `"term_fees":425.00,"late_add":{"free_through":"2027-01-31","fee":75.00},`
    + `"insurance":{"premium":1380.00,"min_credits":6.0,"refund_through":"2027-01-31",`
    + `"is_waived":false},"scholarships":[{"id":1,"name":"Merit","amount":3000.00,`
    + `"min_credits":12.0,"when_short":"prorated"}],"census":"2027-02-28",`
    + `"minimums":{"total":12.0,"in_person":9.0}},"courses":[`
    + `{"code":"CHEM 110","title":"Chemistry","credits":12.0,"mode":"in_person","fee":180.00,`
    + `"dropped":"2027-02-03"},`
    + `{"code":"ART 1","title":"","credits":6.0,"mode":"online","fee":0.00,"added":"2027-02-01"}]}`
  plan = Choices.from_file(file)?.plan(1) else panic("it should open")

  // It starts at 13,385. The add costs 75, and the drop 1,500 less 60% of 8,100 + 180.
  expect Statement(plan.terms, plan.courses).final.total() == 9992
}
