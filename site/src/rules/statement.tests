import time { Date }
import ../example { basket, lakeside, spring }
import ./amounts { StatedCredits }

// Returns the example's fifteen credits with just these courses dropped.
fn dropping(codes: [Str], day: Date) -> List<Course> {
  basket()
    .map(course => Course { ..course, dropped: if codes.has(course.code) { day } else { none } })
}

fn changes(courses: [Course]) -> List<Bill> {
  Statement(lakeside(), courses).adjustments.map(it => it.change)
}

fn tuition_changes(courses: [Course]) -> List<Money> { changes(courses).map(it => it.tuition) }

fn final_tuition_and_bill(courses: [Course]) -> (Money, Money) {
  final = Statement(lakeside(), courses).final
  (final.tuition, final.total())
}

fn biology(credits: StatedCredits, added: Date) -> Course {
  Course { code: "BIO 120", credits, added }
}

test "a third-week drop below the flat rate gets 60% back, and loses some scholarship" {
  statement = Statement(lakeside(), basket())
  expect statement.original.total() == 13_030  // 14,400 + 325 + 425 + 1,380 - 3,500
  expect changes(basket()) == [Bill { tuition: -1710, course_fees: -108, scholarships: 750 }]
  expect statement.kept_tuition == 1140
  expect statement.final.total() == 11_962
}

test "a drop to the bottom of the flat-rate range refunds only its fee" {
  expect changes(dropping(["ENGL 105"], spring(1, 19))) == [Bill { course_fees: -60 }]
}

test "a drop from above the range refunds only the extra credits" {
  extra = Course { code: "ART", credits: 5, dropped: spring(1, 25) }
  expect changes(dropping([], spring(1, 1)) + [extra]) == [Bill { tuition: -1280 }]
}

test "a swap on one day changes no tuition, but a day apart it does" {
  lab = Course { code: "BIO", credits: 4, fee: 50, added: spring(2, 3) }
  expect changes(basket() + [lab]) == [Bill { course_fees: -58, late_fees: 75 }]
  expect changes(basket() + [Course { ..lab, added: spring(2, 4) }])[1]
    == Bill { tuition: 1710, course_fees: 50, late_fees: 75, scholarships: -750 }
}

test "credits that replace dropped ones are charged only what was refunded" {
  courses = basket() + [biology(4, spring(2, 4))]
  expect tuition_changes(courses) == [-1710, 1710]
  expect final_tuition_and_bill(courses) == (14_400, 12_997)
}

test "a price above the highest so far is charged in full" {
  courses = basket() + [biology(8, spring(2, 4))]
  expect tuition_changes(courses) == [-1710, 2510]
  expect final_tuition_and_bill(courses) == (15_200, 13_797)
}

test "credits that got no refund are replaced for no tuition" {
  courses = dropping(["CHEM 110"], spring(2, 15)) + [biology(4, spring(2, 16))]
  expect tuition_changes(courses) == [0, 0]
  expect final_tuition_and_bill(courses) == (14_400, 13_105)
}

test "a rise undoes the latest fall first, and then earlier ones" {
  var dropped = dropping(["CHEM 110"], spring(1, 27))
  dropped[2].dropped = spring(2, 10)

  in_part = dropped + [biology(2, spring(2, 16))]
  expect tuition_changes(in_part) == [-2280, -1260, 840]
  expect final_tuition_and_bill(in_part) == (11_700, 11_261)
  statement = Statement(lakeside(), in_part)
  expect statement.price_of_final_credits == 10_500 and statement.kept_tuition == 1200

  in_full = dropped + [biology(4, spring(2, 16))]
  expect tuition_changes(in_full) == [-2280, -1260, 3540]
  expect final_tuition_and_bill(in_full) == (14_400, 12_961)
}

test "adding credits and dropping them at the same rate leaves the tuition as it was" {
  dropped = dropping(["CHEM 110", "MATH 221"], spring(2, 3))
  expect Statement(lakeside(), dropped).final.tuition == 10_800

  courses = dropped + [Course { ..biology(2, spring(2, 4)), dropped: spring(2, 5) }]
  expect tuition_changes(courses) == [-3600, 1260, -1260]
  expect final_tuition_and_bill(courses) == (10_800, 10_897)
}

test "what's left of a fall has its refund rounded again" {
  var terms = lakeside()
  terms.tuition.per_credit_below = 0.01
  courses = [
    Course { code: "ART", credits: 3, dropped: spring(2, 3) },
    Course { code: "BIO", credits: 1, added: spring(2, 20) },
    Course { code: "GEO", credits: 1, added: spring(2, 21) },
    Course { code: "LAW", credits: 1, added: spring(2, 22) },
  ]

  // At 60%, falls of 3, 2 and 1 cents get back 2, 1 and 1.
  expect Statement(terms, courses).adjustments.map(it => it.change.tuition)
    == [-0.02, 0.01, 0, 0.01]
}

test "scholarships are fixed from the day after the census" {
  expect changes(dropping(["CHEM 110"], spring(2, 28))) == [Bill { scholarships: 750 }]
  expect changes(dropping(["CHEM 110"], spring(3, 1))) == [Bill {}]
}

test "insurance comes back through its deadline, and isn't charged twice after it" {
  most = ["CS 201", "CHEM 110", "MATH 221"]
  back = Course { code: "ART", credits: 3, added: spring(2, 9) }
  expect changes(dropping(most, spring(1, 31)) + [back]).map(it => it.insurance) == [-1380, 1380]
  expect changes(dropping(most, spring(2, 1)) + [back]).map(it => it.insurance) == [0, 0]
}

test "dropping everything at a full refund leaves nothing to pay" {
  all = basket().map(course => Course { ..course, dropped: spring(1, 24) })
  expect Statement(lakeside(), all).final == Bill {}
  expect Statement(lakeside(), []).final == Bill {}
}

test "a course that's added and dropped on one day costs nothing" {
  art = Course { code: "ART", credits: 6, fee: 40, added: spring(3, 1), dropped: spring(3, 1) }
  expect changes([art]) == [Bill {}]
}

test "an add is free through the deadline" {
  art = Course { code: "ART", credits: 1, added: spring(1, 31) }
  expect changes([art])[0].late_fees == 0
  expect changes([Course { ..art, added: spring(2, 1) }])[0].late_fees == 75
}

test "a school can keep its course fees" {
  terms = Terms { ..lakeside(), refunds_course_fees: false }
  expect Statement(terms, basket()).final.course_fees == 325
}
