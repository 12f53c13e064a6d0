import time { Date }
import ../example { basket, lakeside, spring }

// Returns the example's fifteen credits with just these courses dropped.
fn dropping(codes: [Str], day: Date) -> List<Course> {
  basket()
    .map(course => Course { ..course, dropped: if codes.has(course.code) { day } else { none } })
}

fn changes(courses: [Course]) -> List<Bill> {
  Statement(lakeside(), courses).adjustments.map(it => it.change)
}

test "a third-week drop below the flat rate gets 60% back, and loses some scholarship" {
  statement = Statement(lakeside(), basket())
  expect statement.original.total() == 13_030  // 14,400 + 325 + 425 + 1,380 - 3,500
  expect changes(basket()) == [Bill { tuition: -1710, course_fees: -108, scholarships: 750 }]
  expect statement.kept_tuition == 1140
  expect statement.final.total() == 11_962
}

test "a drop to the bottom of the flat-rate range refunds only its fee" {
  expect changes(dropping(["ENGL 105"], spring(1, 19))) == [Bill { course_fees: -60 }]
}

test "a drop from above the range refunds only the extra credits" {
  extra = Course { code: "ART", credits: 5, dropped: spring(1, 25) }
  expect changes(dropping([], spring(1, 1)) + [extra]) == [Bill { tuition: -1280 }]
}

test "a swap on one day changes no tuition, but a day apart it does" {
  lab = Course { code: "BIO", credits: 4, fee: 50, added: spring(2, 3) }
  expect changes(basket() + [lab]) == [Bill { course_fees: -58, late_fees: 75 }]
  expect changes(basket() + [Course { ..lab, added: spring(2, 4) }])[1]
    == Bill { tuition: 2850, course_fees: 50, late_fees: 75, scholarships: -750 }
}

test "scholarships are fixed from the day after the census" {
  expect changes(dropping(["CHEM 110"], spring(2, 28))) == [Bill { scholarships: 750 }]
  expect changes(dropping(["CHEM 110"], spring(3, 1))) == [Bill {}]
}

test "insurance comes back through its deadline, and isn't charged twice after it" {
  most = ["CS 201", "CHEM 110", "MATH 221"]
  back = Course { code: "ART", credits: 3, added: spring(2, 9) }
  expect changes(dropping(most, spring(1, 31)) + [back]).map(it => it.insurance) == [-1380, 1380]
  expect changes(dropping(most, spring(2, 1)) + [back]).map(it => it.insurance) == [0, 0]
}

test "dropping everything at a full refund leaves nothing to pay" {
  all = basket().map(course => Course { ..course, dropped: spring(1, 24) })
  expect Statement(lakeside(), all).final == Bill {}
  expect Statement(lakeside(), []).final == Bill {}
}

test "a course that's added and dropped on one day costs nothing" {
  art = Course { code: "ART", credits: 6, fee: 40, added: spring(3, 1), dropped: spring(3, 1) }
  expect changes([art]) == [Bill {}]
}

test "an add is free through the deadline" {
  art = Course { code: "ART", credits: 1, added: spring(1, 31) }
  expect changes([art])[0].late_fees == 0
  expect changes([Course { ..art, added: spring(2, 1) }])[0].late_fees == 75
}

test "a school can keep its course fees" {
  terms = Terms { ..lakeside(), refunds_course_fees: false }
  expect Statement(terms, basket()).final.course_fees == 325
}
