import test_tabs { css, open_tab }
import ../example { example_plan }
import ../steps { DialogEdit, saved_plan }

with test_tabs

const form_edits = DialogEdit.all.filter(it => it != :new_student)

test "whatever is entered in a form, Escape asks and can keep it" {
  entry = each(form_edits)
  tab = open_tab("/")
  entry.begin(tab)
  tab.press("escape")
  tab.click("Keep editing")
  entry.finish(tab)

  var due = example_plan()
  entry.apply(edit due)
  expect saved_plan(tab) == due
  tab.reload()
  expect tab.browser_messages().is_empty()
}

test "whatever is entered in a form, a reload asks first" {
  tab = open_tab("/")
  each(form_edits).begin(tab)
  tab.reload()
  expect tab.browser_messages() == ["Leave site?"]
}

test "a form that's untouched goes without a question" {
  button = each("Add a course", "Edit CHEM 110", "Edit terms")
  tab = open_tab("/")
  tab.click(button)
  tab.press("escape")
  expect tab.count(css("dialog")) == 0
  tab.click(button)
  tab.reload()
  expect tab.browser_messages().is_empty()
}
