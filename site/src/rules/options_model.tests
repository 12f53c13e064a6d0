// Compares the options with a slow adviser, who writes the registration down once, and keeps a
// page of adds and drops for each option.
import time { Date }
import ../example { lakeside, spring }
import ./courses { Course }
import ./options { Choices }
import ./plan { Change, Kind, Plan }
import ./amounts

// These are few, so that steps often meet. Two of the codes differ only in case.
table Code | text: Str {
  art      | "ART"
  small    | "art"
  bio      | "BIO"
  chem     | "CHEM"
}

type Id = Int where 1 <= it <= 5
type Day = Int where 1 <= it <= 3
type Hours = Int where 1 <= it <= 3

type Step =
  | add_unchanged(Id)
  | add_copy(Id, Id)
  | delete(Id)
  | put(Id, Code, Hours, Day?, Code?)
  | remove(Id, Code)
  | drop(Id, Code, Day)
  | keep(Id, Code)

data Page { added: List<Course> = [], drops: Map<Text, Date> = Map() }
data Notes { registered: List<Course>, pages: Map<Int, Page> }

fn Notes.basket(self, page: Page) -> List<Course> {
  (@registered + page.added).map(course => Course {
    ..course,
    dropped: page.drops.get(course.code),
  })
}

fn Notes.add(edit self, id: Int, page: Page) {
  if @pages.size < 4 and not @pages.has(id) { @pages[id] = page }
}

fn Notes.remove(edit self, id: Int, code: Str) {
  is_registered = @registered.any(course => course.code == code)
  @registered.retain(course => course.code != code)
  for other in @pages.keys() {
    if other != id and not is_registered { continue }
    @pages[other].added.retain(course => course.code != code)
    _ = @pages[other].drops.swap_remove(code)
  }
}

// Returns false if the course is refused.
fn Notes.put(edit self, id: Int, course: Course, replacing: Text?) -> Bool {
  page = copy (@pages.get(id) else return false)
  var rivals = @registered + page.added
  if replacing is some(code) {
    before = rivals.remove(rivals.find_where(it => it.code == code) else return false)
    if @pages.size > 1 and (before.added is none) != (course.added is none) { return false }
  }

  if course.added is none {
    rivals += @pages.filter((other, _) => other != id).values().flat_map(it => it.added)
  }

  if rivals.any(it => it.code.lower_ascii() == course.code.lower_ascii()) { return false }

  pages = copy @pages
  if replacing is some(code) { @remove(id, code) }
  if course.added is none { @registered.push(course) } else { @pages[id].added.push(course) }
  for other, was in pages {
    if other != id and course.added is not none { continue }
    if was.drops.get(replacing else "") is some(day) { @pages[other].drops[course.code] = day }
  }

  true
}

fn take_step(edit choices: Choices, edit notes: Notes, step: Step) {
  match step {
    :add_unchanged(id) => {
      choices.add_unchanged(id)
      notes.add(id, Page {})
    }
    :add_copy(id, original) => {
      choices.add_copy(id, original)
      if notes.pages.get(original) is some(page) { notes.add(id, page) }
    }
    :delete(id) => {
      choices.delete(id)
      if notes.pages.size > 1 { notes.pages.retain((other, _) => other != id) }
    }
    :put(id, code, hours, added, replaced) => {
      replacing = replaced.map(it => Text(it.text))
      course = Course {
        code: code.text,
        credits: amounts.Credits(hours),
        added: added.map(day => spring(1, day)),
      }

      dropped = choices.plan(id)?.course(replacing else "")?.dropped
      var is_put = true
      _ = choices.put(id, Course { ..course, dropped }, replacing: replacing) catch _ {
        is_put = false
      }

      expect is_put == notes.put(id, course, replacing)
    }
    :remove(id, code) => {
      choices.remove(id, code.text)
      if notes.pages.has(id) { notes.remove(id, code.text) }
    }
    :drop(id, code, day) => {
      choices.set_date(id, Change { code: code.text, kind: :drop }, spring(2, day))
      if notes.pages.get(id) is some(page) and notes.basket(page).any(it => it.code == code.text) {
        notes.pages[id].drops[code.text] = spring(2, day)
      }
    }
    :keep(id, code) => {
      choices.cancel(id, Change { code: code.text, kind: :drop })
      if notes.pages.has(id) { _ = notes.pages[id].drops.swap_remove(code.text) }
    }
  }
}

test "after any edits, each option has the courses that a slow adviser's notes give" (
  has_three: Bool,
  steps: List<Step>,
) {
  registered = [Course { code: "CHEM", credits: 4 }]
  var choices = Choices(Plan { terms: lakeside(), courses: registered })
  var notes = Notes { registered, pages: Map.of([1], id => (id, Page {})) }
  start: List<Step> = if has_three {
    [:put(1, :bio, 1, 1, none), :drop(1, :chem, 1), :add_copy(2, 1), :add_unchanged(3)]
  } else {
    []
  }

  for step in start + steps {
    take_step(edit choices, edit notes, step)
    expect choices.options.map(option => (option.id, option.courses.sorted_by(it => it.code[..])))
      == notes.pages.map((id, page) => (id, notes.basket(page).sorted_by(it => it.code[..])))
  }
}
