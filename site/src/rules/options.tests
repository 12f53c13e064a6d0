import ../example { basket, example_plan, spring }

fn names(choices: Choices) -> List<Text> { choices.options.map(option => option.name) }

test "a new option has no changes, a copy has its original's, and both go last" {
  var choices = Choices(example_plan())
  choices.add_unchanged(2)
  choices.add_copy(3, 1)
  var kept = basket()
  kept[1].dropped = none
  expect choices.options.map(option => (option.id, option.courses))
    == [(1, basket()), (2, kept), (3, basket())]
}

test "a plan has one to four options, and a new one gets the first free name" {
  var choices = Choices(example_plan())
  choices.delete(1)
  for id in 2..=5 { choices.add_unchanged(id) }
  expect names(choices) == ["Option 1", "Option 2", "Option 3", "Option 4"]
  choices.delete(2)
  choices.delete(3)
  choices.rename(1, "OPTION 2")
  choices.add_copy(6, 1)
  choices.add_copy(7, 1)
  expect names(choices) == ["OPTION 2", "Option 4", "Option 1", "Option 3"]
}

test "a name is trimmed, has 1 to 30 characters, and is no other column's" {
  var choices = Choices(example_plan())
  choices.add_unchanged(2)
  choices.rename(1, "\u{a0}Été ")
  for (typed, refusal) in [
    (" \u{a0}", NameRefusal.wrong_size),
    ("0123456789012345678901234567890", :wrong_size),
    (" no CHANGES", :reserved),
    (" éTÉ ", :taken),
  ] {
    expect choices.rename(2, typed) fails refusal
  }

  expect choices.rename(3, "Swap") fails NameRefusal.option_is_gone
  expect names(choices) == ["Été", "Option 2"]
  choices.rename(1, "ÉTÉ")
  choices.rename(2, " {"換".repeat(30)} ")
  expect names(choices) == ["ÉTÉ", "換".repeat(30)]
}

test "a plan that was saved before there were options has just Option 1" {
  choices = json.try_decode<Choices>(json.encode(example_plan())) else panic("it should be read")
  expect names(choices) == ["Option 1"] and choices.plan(1) == example_plan()
}

test "options read back from JSON, unless they've been made to break a rule" {
  var choices = Choices(example_plan())
  choices.add_unchanged(20)
  saved = json.encode(choices)
  expect json.try_decode<Choices>(saved) == choices

  (first, rest) = saved.cut_text(`{"id":20,`)
  second = `{"id":20,` + (rest else "").replace("]}]}", "]}")
  with_more = List.filled_by(4, more => {
    extra =
      List.filled_by(more, at => second.replace("Option 2", "More {at}").replace(":20,", ":3{at},"))
    json.try_decode<Choices>(first + ([second] + extra).join(",") + "]}")
  })

  expect with_more.map(it => it?.options.size) == [2, 3, 4, none]
  for broken in [
    saved.cut_text(`"options":`).0 + `"options":[]}`,
    saved.replace(`"id":20`, `"id":1`),
    saved.replace("Option 2", "option 1"),
    saved.replace("Option 2", "No changes"),
    saved.replace("Option 2", " Swap"),
    saved.replace("MATH 221", "CS 201"),
    first + second.replace("Linear Algebra", "Calculus") + "]}",
  ] {
    expect json.try_decode<Choices>(broken) is none
  }
}

// Option 1 drops CHEM 110 on Feb 3. Option 2 drops it on Feb 9, and adds BIO 120.
fn dropping_or_swapping() -> Choices {
  var choices = Choices(example_plan())
  choices.add_copy(2, 1)
  choices.set_date(2, Change { code: "CHEM 110", kind: :drop }, spring(2, 9))
  _ = choices.put(2, biology) catch _ { panic("it's a new course") }
  choices
}

const biology = Course { code: "BIO 120", credits: 3, added: spring(2, 3) }

test "a registered course is edited in every option, and each keeps its own drop" {
  var choices = dropping_or_swapping()
  chemistry = Course { code: "CHEM 111", credits: 2 }
  choices.put(1, chemistry, replacing: "CHEM 110")
  expect choices.options.map(option => option.courses[1]) == [
    Course { ..chemistry, dropped: spring(2, 3) },
    Course { ..chemistry, dropped: spring(2, 9) },
  ]
  choices.remove(2, "CHEM 111")
  expect choices.options.map(option => option.courses.size) == [4, 5]
}

test "two options may add the same code, which then can't be registered" {
  var choices = dropping_or_swapping()
  registered = Course { code: "bio 120", credits: 1 }
  expect choices.put(1, registered) fails CourseRefusal.added_by("Option 2")
  expect choices.put(1, registered, replacing: "CS 201") fails CourseRefusal.added_by("Option 2")
  expect choices.put(1, Course { ..biology, code: "cs 201" }) fails CourseRefusal.taken
  expect choices == dropping_or_swapping()

  choices.put(1, Course { ..biology, credits: 4 })
  choices.remove(2, "BIO 120")
  expect choices.options.map(option => option.courses.get(5)?.credits) == [4, none]
}

test "a course can be switched between registered and added only while there's one option" {
  var choices = dropping_or_swapping()
  (registered, added) = (Course { ..biology, added: none }, Course { ..biology, code: "CS 201" })
  expect choices.put(2, registered, replacing: "BIO 120") fails CourseRefusal.switched
  expect choices.put(2, added, replacing: "CS 201") fails CourseRefusal.switched
  choices.set_date(2, Change { code: "CS 201", kind: :add }, spring(2, 3))
  choices.cancel(2, Change { code: "CS 201", kind: :add })
  expect choices == dropping_or_swapping()

  choices.delete(1)
  choices.put(2, registered, replacing: "BIO 120")
  choices.put(2, added, replacing: "CS 201")
  expect choices.options[0].courses.filter(course => course.added is not none) == [added]
}

const rupees = Home { code: "INR", rate: 83.1 }

test "a home currency can't be the school's, and goes when the school's changes" {
  var choices = dropping_or_swapping()
  choices.set_home(rupees)
  expect choices.set_home(Home { code: "USD", rate: 1 }) fails HomeRefusal.schools_own
  choices.set_terms(Terms { ..choices.terms, term_fees: 500 })
  expect choices.home == rupees

  choices.set_home(Home { code: each("INR", "CAD"), rate: 2 })
  choices.set_terms(Terms { ..choices.terms, currency: :cad })
  expect choices.home is none
  choices.set_home(Home { code: "USD", rate: 0.7 })
}

test "a home currency reads back from JSON, unless it has been made to break a rule" {
  var choices = dropping_or_swapping()
  expect not json.encode(choices).contains("home")
  choices.set_home(rupees)
  saved = json.encode(choices)
  expect Choices.from_file(saved) == choices
  for (right, wrong) in [
    ("INR", "USD"), ("INR", "inr"), ("INR", "IN"), ("INR", "IÑ"), ("INR", "INRS"),
    ("83.1000", "0"), ("83.1000", "100000.0001"), ("83.1000", "83.12345"),
  ] {
    expect Choices.from_file(saved.replace(right, wrong)) is none
  }
}
