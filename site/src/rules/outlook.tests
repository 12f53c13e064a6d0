import ../example { example_plan, lakeside, spring }
import ./span { first_weeks, whole_term }

const drop = Change { code: "CHEM 110", kind: :drop }

test "the first weeks end a week after the last deadline" {
  expect first_weeks(lakeside()) == Span { first: spring(1, 14), last: spring(3, 7) }
}

test "a drop saves less at each deadline, and then costs money until the census" {
  found = periods(example_plan(), drop, whole_term(lakeside()))
  expect found.map(it => it.span.last)
    == [spring(1, 24), spring(1, 31), spring(2, 7), spring(2, 14), spring(2, 28), spring(5, 7)]

  // Each is the 750 of lost scholarships, less a share of 2,850 in tuition and 180 in fees.
  expect found.map(it => it.effect) == [-2280, -1674, -1068, -462, 750, 0]
  expect found.all(it => it.falls_short)
}

test "a drop has no outcome before its course is added" {
  var plan = example_plan()
  plan.set_date(Change { ..drop, kind: :add }, spring(1, 27))
  expect periods(plan, drop, whole_term(lakeside()))[0].span.first == spring(1, 27)
}
