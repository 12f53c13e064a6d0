import ../example { basket, lakeside, spring }
import ./model { bursars_same_bill }
import ./samples { Entry, School }

fn swapping(added: Date, dropped: Date) -> List<Course> {
  var courses = basket()
  courses[1].dropped = dropped
  courses + [Course { code: "BIO 120", credits: 3, added }]
}

test "the date is the first change's, whichever change moves the bill" {
  expect same_bill(lakeside(), basket()) == SameBill { through: spring(2, 7), then: 606 }
  expect same_bill(lakeside(), swapping(spring(1, 25), spring(1, 29)))
    == SameBill { through: spring(1, 27), then: 36 }
}

test "a bill that differs a day later holds through its own date, and may go down" {
  var courses = basket()
  courses[1].dropped = spring(2, 28)
  expect same_bill(lakeside(), courses) == SameBill { through: spring(2, 28), then: -750 }
  courses[1].dropped = none
  expect same_bill(lakeside(), courses) is none and same_bill(lakeside(), []) is none
}

test "no change is put off past the last day of classes" {
  expect same_bill(lakeside(), swapping(spring(3, 1), spring(3, 4)))
    == SameBill { through: spring(5, 4), then: none }

  // The add would cost 75 more on Feb 1.
  cases: List<(Date, Date, Money?)> = [
    (spring(5, 5), spring(1, 31), 75),
    (spring(5, 6), spring(1, 31), none),
    (spring(5, 7), spring(1, 30), none),
    (spring(6, 1), spring(1, 30), none),
  ]
  for (dropped, through, then) in cases {
    expect same_bill(lakeside(), swapping(spring(1, 30), dropped)) == SameBill { through, then }
  }
}

test "a drop from the first year of the calendar or the last has an answer at once" {
  var courses = basket()
  courses[1].dropped = Date.of(0, 1, 1)
  expect same_bill(lakeside(), courses) == SameBill { through: spring(1, 24), then: 606 }
  courses[1].dropped = Date.of(9999, 12, 31)
  expect same_bill(lakeside(), courses)?.through == courses[1].dropped
}

// With an early start, the changes are all before the term.
test "the bill holds as long as a slow bursar says, at any school" (
  school: School,
  entries: List<Entry>,
  starts_early: Bool,
) {
  back = if starts_early { -60 } else { 0 }
  courses = samples.courses(entries).map(course => put_off(course, back))
  expect same_bill(school.terms(), courses).map(it => (it.through, it.then?.units))
    == bursars_same_bill(school.terms(), courses)
}
