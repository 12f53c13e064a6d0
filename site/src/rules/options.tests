import ../example { basket, example_plan }

fn names(choices: Choices) -> List<Text> { choices.options.map(option => option.name) }

test "a new option has no changes, a copy has its original's, and both go last" {
  var choices = Choices(example_plan())
  choices.add_unchanged(2)
  choices.add_copy(3, 1)
  var kept = basket()
  kept[1].dropped = none
  expect choices.options.map(option => (option.id, option.courses))
    == [(1, basket()), (2, kept), (3, basket())]
}

test "a plan has one to four options, and a new one gets the first free name" {
  var choices = Choices(example_plan())
  choices.delete(1)
  for id in 2..=5 { choices.add_unchanged(id) }
  expect names(choices) == ["Option 1", "Option 2", "Option 3", "Option 4"]
  choices.delete(2)
  choices.delete(3)
  choices.rename(1, "OPTION 2")
  choices.add_copy(6, 1)
  choices.add_copy(7, 1)
  expect names(choices) == ["OPTION 2", "Option 4", "Option 1", "Option 3"]
}

test "a name is trimmed, has 1 to 30 characters, and is no other column's" {
  var choices = Choices(example_plan())
  choices.add_unchanged(2)
  choices.rename(1, "\u{a0}Été ")
  for (typed, refusal) in [
    (" \u{a0}", NameRefusal.wrong_size),
    ("0123456789012345678901234567890", :wrong_size),
    (" no CHANGES", :reserved),
    (" éTÉ ", :taken),
  ] {
    expect choices.rename(2, typed) fails refusal
  }

  expect choices.rename(3, "Swap") fails NameRefusal.option_is_gone
  expect names(choices) == ["Été", "Option 2"]
  choices.rename(1, "ÉTÉ")
  choices.rename(2, " {"換".repeat(30)} ")
  expect names(choices) == ["ÉTÉ", "換".repeat(30)]
}

test "a plan that was saved before there were options has just Option 1" {
  choices = json.try_decode<Choices>(json.encode(example_plan())) else panic("it should be read")
  expect names(choices) == ["Option 1"] and choices.plan(1) == example_plan()
}

test "options read back from JSON, unless they've been made to break a rule" {
  var choices = Choices(example_plan())
  choices.add_unchanged(20)
  saved = json.encode(choices)
  expect json.try_decode<Choices>(saved) == choices

  (first, rest) = saved.cut_text(`{"id":20,`)
  second = `{"id":20,` + (rest else "").replace("]}]}", "]}")
  with_more = List.filled_by(4, more => {
    extra =
      List.filled_by(more, at => second.replace("Option 2", "More {at}").replace(":20,", ":3{at},"))
    json.try_decode<Choices>(first + ([second] + extra).join(",") + "]}")
  })

  expect with_more.map(it => it?.options.size) == [2, 3, 4, none]
  for broken in [
    saved.cut_text(`"options":`).0 + `"options":[]}`,
    saved.replace(`"id":20`, `"id":1`),
    saved.replace("Option 2", "option 1"),
    saved.replace("Option 2", "No changes"),
    saved.replace("Option 2", " Swap"),
    saved.replace("MATH 221", "CS 201"),
    first + second.replace("Linear Algebra", "Calculus") + "]}",
  ] {
    expect json.try_decode<Choices>(broken) is none
  }
}
