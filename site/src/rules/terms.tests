import ../example { lakeside, spring }

test "tuition is by the credit, then flat, then flat with extra credits on top" {
  tuition = lakeside().tuition
  expect tuition.price(0) == 0
  expect tuition.price(11.5) == 12_075
  expect tuition.price(12) == 14_400
  expect tuition.price(18) == 14_400
  expect tuition.price(20) == 16_000
}

test "a part-time load never costs more than the flat rate" {
  tuition = Tuition { ..lakeside().tuition, per_credit_below: 1400 }
  expect tuition.price(10) == 14_000
  expect tuition.price(11) == 14_400
}

test "a refund step includes its last day, whatever order the steps are in" {
  days = [spring(1, 1), spring(1, 24), spring(1, 25), spring(2, 14), spring(2, 15), spring(12, 31)]
  for steps in [lakeside().refunds, lakeside().refunds.reversed()] {
    expect days.map(day => refund_percent(steps, day)) == [100, 100, 80, 40, 0, 0]
  }

  expect refund_percent([], spring(1, 1)) == 0
}

test "refunds can't grow, or give one date two answers" {
  first = RefundStep { id: 1, through: spring(2, 1), percent: 50 }
  expect is_shrinking([first, RefundStep { id: 2, through: spring(1, 1), percent: 60 }])
  expect not is_shrinking([first, RefundStep { id: 2, through: spring(3, 1), percent: 60 }])
  expect not is_shrinking([first, RefundStep { id: 2, through: spring(2, 1), percent: 40 }])
}

test "a scholarship that's short of credits is prorated or lost" {
  scholarships = lakeside().scholarships
  expect scholarships.map(it => it.award(12)) == [3000, 500]
  expect scholarships.map(it => it.award(11)) == [2750, 0]
  expect Scholarship { ..scholarships[0], min_credits: 0 }.award(0) == 0
}
