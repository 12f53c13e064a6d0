import json
import test_tabs { css, open_tab }
import ./dialog_edits { DialogEdit, example_after }
import ./example { spring }
import ./rules/plan { Plan }
import ./steps {
  dropping_on, enter_home, equation, open_plan, stored_choices, stored_plan, warnings,
}

with test_tabs

test "a whole drag is one step to undo, and so is a whole name" {
  tab = open_tab("/")
  tab.type("Student's name", "Wei Chen")
  tab.point_at(css(".chart"), 1.0, 50.0)
  tab.pointer_down()
  tab.point_at(css(".chart"), 200.0, 50.0)
  tab.point_at(css(".chart"), 2.0, 50.0)
  tab.pointer_up()

  tab.click("Undo")
  expect tab.value("Date of Drop CHEM 110") == "2027-02-03"
  tab.press("control+z")
  expect tab.value("Student's name") == "Ananya Rao" and tab.is_disabled("Undo")
  tab.click("Redo")
  tab.press("control+shift+z")
  expect tab.value("Date of Drop CHEM 110") == "2027-01-14" and tab.is_disabled("Redo")
}

test "a name that's typed after a home currency is refused is a new step to undo" {
  tab = open_tab("/")
  tab.type("Student's name", "Wei")
  enter_home(tab, "USD", "1")
  tab.click("Cancel")
  tab.type("Student's name", "Wei Chen")
  tab.click("Undo")
  expect tab.value("Student's name") == "Wei"
}

test "two tabs keep each other's changes, even with a form open, and can't undo them" {
  (first, second) = (open_tab("/"), open_tab("/"))
  first.click("Drop ENGL 105")
  first.click("Edit CHEM 110")
  first.type("Course fee", "200")
  second.click("Keep CHEM 110")
  first.click("Save course")
  expect equation(first) == "$13,050.00 −$36.00 $13,014.00"
  expect equation(second) == equation(first) and second.is_disabled("Undo")
}

test "the page goes on working when the browser can't save" {
  tab = open_tab("/")
  tab.set_storage_full(true)
  tab.click("Keep CHEM 110")
  expect equation(tab) == "$13,030.00 $0.00 $13,030.00"
  expect tab.has_text(css("#notices"), "save")
}

test "saving a course's title doesn't undo another tab's move of it online" {
  (first, second) = (open_tab("/"), open_tab("/"))
  first.click("Keep CHEM 110")
  first.click("Edit CS 201")
  first.type("Title", "Algorithms")
  second.click("Edit CS 201")
  second.type("Taught", "Online")
  second.click("Save course")
  first.click("Save course")
  expect second.texts(css(".course .name"))[0] == "CS 201 Algorithms"
  expect warnings(second) == ["In-person credits: 8 from registration on. The minimum is 9."]
}

test "saving a course that another tab has renamed doesn't count it twice" {
  (first, second) = (open_tab("/"), open_tab("/"))
  first.click("Edit CHEM 110")
  second.click("Edit CHEM 110")
  second.type("Code", "CHEM 111")
  second.click("Save course")
  first.click("Save course")
  expect second.texts(css(".load")) == ["15 → 11 credits"] and warnings(second).size == 2
  expect first.has_text(css("dialog"), "This course has been removed or renamed in another tab.")
}

test "a new student gets the terms that another tab saved while the question was open" {
  (first, second) = (open_tab("/"), open_tab("/"))
  first.click("File")
  first.click("New student")
  second.click("Edit terms")
  second.type("Total credits", "15")
  second.click("Save terms")
  first.click("Replace this plan")
  expect second.texts(css(".terms dd"))[1] == "15 credits, with 9 in person."
}

test "an edit in any dialog keeps every other that's made while it's open" {
  mine = each(DialogEdit.all)
  tab = open_tab("/")
  mine.begin(tab)

  // A new student would leave no course to edit.
  theirs = DialogEdit.all.filter(it => it != mine and it != :new_student)
  tab.store(:local, "plan", json.encode(example_after(theirs)))
  mine.finish(tab)
  expect stored_choices(tab)?.with_ids_from(1) == example_after(theirs + [mine])
}

test "a course's form keeps the date that another tab slides its add to" {
  art = Course { code: "ART", credits: 1, added: spring(2, 3) }
  (first, second) = (open_plan(dropping_on(spring(2, 3), also: [art])), open_tab("/"))
  first.click("Edit ART")
  second.type("Slide Add ART", "25")
  first.click("Save course")
  expect second.value("Date of Add ART") == "2027-02-08"
}

test "a name that's typed over after another tab's change can be undone" {
  (first, second) = (open_tab("/"), open_tab("/"))
  first.type("Student's name", "Wei Chen")
  second.click("Keep CHEM 110")
  first.type("Student's name", "x")
  expect first.is_enabled("Undo")
  first.click("Undo")
  expect first.value("Student's name") == "Wei Chen"
}

test "after another tab's change, Undo takes back just what has been done since" {
  tab = open_tab("/")
  tab.type("Student's name", "Wei Chen")
  theirs = Plan { ..example_plan(), student: "Amara Obi" }
  tab.store(:local, "plan", json.encode(theirs))

  match each(0..4) {
    0 => tab.type("Slide Drop CHEM 110", "25")
    1 => tab.click("Keep CHEM 110")
    2 => {
      DialogEdit.minimum.begin(tab)
      DialogEdit.minimum.finish(tab)
    }
    else => tab.type("Student's name", "x")
  }

  expect stored_plan(tab) != theirs and tab.is_enabled("Undo")
  tab.click("Undo")
  expect stored_plan(tab) == theirs and tab.is_disabled("Undo")
}
