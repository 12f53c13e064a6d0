// How the options are saved, and which files may be opened.
part of options

pub Choices is Json {
  is_saved = true
  version = 2
  fn upgrade(take old: Plan) -> Choices { Choices(old) }
}

// This is stricter than Option's `where`, so that a plan that's already saved stays readable.
pub fn Choices.from_file(text: Str) -> Choices? {
  // A file can't bring in two courses that `put` would take for the same one.
  claim if result is some(choices) { has_no_course_twice(choices) }
  claim if json.try_decode<Choices>(text) is some(choices) and has_no_course_twice(choices) {
    result == choices
  }

  choices = try json.try_decode<Choices>(text)
  if choices.options.all(option => have_distinct_codes(option.courses)) { choices } else { none }
}

spec fn has_no_course_twice(choices: Choices) -> Bool {
  every option in choices.options { are_all_different(option.courses) }
}

spec fn are_all_different(courses: [Course]) -> Bool {
  every later in 0..courses.size {
    every earlier in 0..later {
      unicode.name_key(courses[earlier].code) != unicode.name_key(courses[later].code)
    }
  }
}

fn have_distinct_codes(courses: [Course]) -> Bool {
  claim result == are_all_different(courses)

  var keys = Set<Text>()
  for course in courses {
    if not keys.add(code_key(course.code)) { return false }
  }

  true
}
