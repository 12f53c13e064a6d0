import ../example { basket, spring }

const stated = Minimums { total: 12, in_person: 9 }

test "a drop can fall below both minimums" {
  expect shortfalls(stated, basket(), :total) == [Stretch { from: spring(2, 3), credits: 11 }]
  expect shortfalls(stated, basket(), :in_person) == [Stretch { from: spring(2, 3), credits: 8 }]
}

test "being exactly at a minimum is no shortfall" {
  expect not falls_short(Minimums { total: 11, in_person: 8 }, basket())
  expect falls_short(Minimums { total: 11.5, in_person: 8 }, basket())
  expect falls_short(Minimums { total: 11, in_person: 8.5 }, basket())
}

test "an online course added a day later ends only the total's shortfall" {
  courses = basket() + [Course { code: "ART", credits: 3, mode: :online, added: spring(2, 4) }]
  expect shortfalls(stated, courses, :total)
    == [Stretch { from: spring(2, 3), until: spring(2, 4), credits: 11 }]
  expect shortfalls(stated, courses, :in_person) == [Stretch { from: spring(2, 3), credits: 8 }]
}

test "a swap on one day leaves no gap" {
  expect not falls_short(
    stated,
    basket() + [Course { code: "ART", credits: 1, added: spring(2, 3) }],
  )
}

test "a registration can be short from the start" {
  expect shortfalls(stated, [], :total) == [Stretch { from: none, credits: 0 }]
}
