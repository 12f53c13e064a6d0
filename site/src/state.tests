import test_tabs { css, open_tab }
import ./steps { equation }

with test_tabs

test "a whole drag is one step to undo, and so is a whole name" {
  tab = open_tab("/")
  tab.type("Student's name", "Wei Chen")
  tab.point_at(css(".chart"), 1.0, 50.0)
  tab.pointer_down()
  tab.point_at(css(".chart"), 200.0, 50.0)
  tab.point_at(css(".chart"), 2.0, 50.0)
  tab.pointer_up()

  tab.click("Undo")
  expect tab.value("Date of Drop CHEM 110") == "2027-02-03"
  tab.press("control+z")
  expect tab.value("Student's name") == "Ananya Rao" and tab.is_disabled("Undo")
  tab.click("Redo")
  tab.press("control+shift+z")
  expect tab.value("Date of Drop CHEM 110") == "2027-01-14" and tab.is_disabled("Redo")
}

test "two tabs keep each other's changes, even with a form open, and can't undo them" {
  (first, second) = (open_tab("/"), open_tab("/"))
  first.click("Drop ENGL 105")
  first.click("Edit CHEM 110")
  first.type("Course fee", "200")
  second.click("Keep CHEM 110")
  first.click("Save course")
  expect equation(first) == "$13,050.00 −$36.00 $13,014.00"
  expect equation(second) == equation(first) and second.is_disabled("Undo")
}

test "the page goes on working when the browser can't save" {
  tab = open_tab("/")
  tab.set_storage_full(true)
  tab.click("Keep CHEM 110")
  expect equation(tab) == "$13,030.00 $0.00 $13,030.00"
  expect tab.has_text(css("#notices"), "save")
}
