import ../example { basket, spring }

test "a drop counts from its own day" {
  before = Load { credits: 15, in_person: 12, fees: 325 }
  after = Load { credits: 11, in_person: 8, fees: 145 }
  expect load(basket(), :registration) == before
  expect load(basket(), :end_of(spring(2, 2))) == before
  expect load(basket(), :end_of(spring(2, 3))) == after
  expect load(basket(), :finish) == after
}

test "a course that's added and then dropped is held only in between" {
  art = Course { code: "ART", credits: 2, added: spring(1, 20), dropped: spring(1, 22) }
  expect [19, 20, 21, 22].map(day => art.is_held(:end_of(spring(1, day))))
    == [false, true, true, false]
  expect not art.is_held(:registration) and not art.is_held(:finish)
}

test "the days with changes come once each, in order" {
  art = Course { code: "ART", credits: 2, added: spring(1, 20), dropped: spring(2, 3) }
  expect change_days(basket() + [art]) == [spring(1, 20), spring(2, 3)]
  expect change_days([]).is_empty()
}
