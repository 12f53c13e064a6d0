import ../example { example_plan, spring }
import ./plan { Change }
import ./samples { four_options }
import ./terms { Minimums }

fn marked(choices: Choices) -> List<Text> {
  columns(choices).filter(column => column.is_marked).map(column => column.name)
}

fn drop(code: Str) -> Change { Change { code, kind: :drop } }

test "the registration comes first, and a cheaper column that has a warning isn't marked" {
  expect columns(four_options()).map(it => (it.name, it.summary.final.total(), it.is_marked)) == [
    ("No changes", 13_030, false),
    ("Drop", 11_962, false),
    ("Swap", 12_997, true),
    ("Online", 12_997, false),
    ("Leave", 13_030, false),
  ]
}

test "every column that ties is marked, and none is if they all have a warning" {
  var choices = Choices(example_plan())
  choices.add_unchanged(2)
  expect marked(choices) == ["No changes", "Option 2"]
  choices.set_terms(Terms { ..choices.terms, minimums: Minimums { total: 15.5, in_person: 9 } })
  expect marked(choices).is_empty()
}

test "a notice of either kind keeps the mark from a column" {
  var choices = four_options()
  minimums = Minimums { total: 0, in_person: 0 }
  choices.set_terms(Terms { ..choices.terms, minimums, census: spring(1, 20) })
  for course in example_plan().courses { choices.set_date(4, drop(course.code), spring(1, 22)) }
  expect columns(choices)[4].summary.final.total() == -3500 and marked(choices) == ["Drop"]

  // The term's dates start on January 14.
  choices.set_date(1, drop("CHEM 110"), spring(1, 14))
  expect marked(choices) == ["Drop"]
  choices.set_date(1, drop("CHEM 110"), spring(1, 13))
  expect marked(choices) == ["Swap", "Online"]
}

test "an empty basket costs nothing in any column" {
  var choices = Choices(example_plan().for_next_student())
  choices.add_unchanged(2)
  expect columns(choices).map(it => it.summary.final.total()) == [0, 0, 0]
  expect marked(choices).is_empty()
}

test "a negative bill doesn't keep the mark from a column" {
  var plan = example_plan()
  plan.terms.tuition.flat_rate = 1000
  var choices = Choices(plan)
  choices.add_unchanged(2)
  expect columns(choices)[2].summary.final.total() == -370
  expect marked(choices) == ["No changes", "Option 2"]
}
